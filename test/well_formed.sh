#!/bin/sh
# Has Python's XML parser read a chart from the built program, $PROGRAM, whose names hold every
# character there is. It runs in an empty folder.
set -eu

if ! command -v python3 > /dev/null; then
  echo "there's no python3" > "$SKIP_FILE"
  exit 0
fi

python3 - <<'END'
import csv, os, subprocess
from xml.etree import ElementTree

chars = "".join(chr(code) for code in range(0x110000) if not 0xD800 <= code <= 0xDFFF)
names = ["a" + chars[at:at + 4096] + "z" for at in range(0, len(chars), 4096)]
names += ["</title></g><script>", "<![CDATA[ ]]> <!-- &#27; '\""]
with open("level.csv", "w", encoding="utf-8", newline="") as file:
    rows = [[name, 1, 0, 0] for name in names]
    csv.writer(file).writerows([["name", "size", "unpack_ms", "needed_ms"]] + rows)

command = [os.environ["PROGRAM"], "level.csv", "-d", "1", "-b", "1", "-n", "1000"]
chart = ElementTree.fromstring(subprocess.run(command, check=True, stdout=subprocess.PIPE).stdout)
shown = [row[0].text for row in chart.iter() if row.get("class") == "late"]
assert len(shown) == len(names) and shown[-2:] == names[-2:]
for name, tooltip in zip(names, shown):
    assert len(name) == len(tooltip)
    assert all(new in (old, "\ufffd") for old, new in zip(name, tooltip))
END
