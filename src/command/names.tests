// No asset's name can break the chart or the terminal.
import server/scenarios { run_command }
import ../chart/strict_xml
import ../main { expect_summary, refusal, saved_chart, summary_of, with_tool }

with scenarios

type NamePiece = any_char(Char) | ascii(AsciiCode) | trouble(TroubleIndex) | long_run(Char)
type AsciiCode = u8 where it < 128
type TroubleIndex = Int where 0 <= it < 12

const troubles: List<Text> = [
  "</title>",
  "</text></g></svg>",
  "<script>",
  "<!--",
  "<![CDATA[",
  "]]>",
  "&#27;",
  "'\" onload='",
  "\u{1b}[2J",
  "\r\n",
  "\u{202e}\u{9b}",
  "\u{ffff}\u{301}\u{200d}",
]

// It has a letter at each end, since a name is trimmed and can't be blank.
fn name_of(pieces: [NamePiece]) -> Text {
  middle = pieces.map(piece => match piece {
    :any_char(char) => "{char}"
    :ascii(code) => "{Char(code)}"
    :trouble(index) => troubles[index]
    :long_run(char) => "{char}".repeat(100)
  })

  "a{middle.join("")}z"
}

// Fails unless the chart is well-formed XML with only the elements that it's drawn with.
fn tooltips(picture: Str) -> List<Text> {
  elements = strict_xml.elements(picture)
  expect elements.all(one => one.name is "svg" | "title" | "g" | "path" | "text")
  var titles = elements.filter(one => one.name == "title").map(one => one.text)
  titles.split_off(1)  // The first is the chart's own title.
}

test "no name breaks the chart, the summary or a refusal" (pieces: List<NamePiece>) {
  name = name_of(pieces)
  list = "name,size,unpack_ms,needed_ms\n\"{name.replace("\"", "\"\"")}\",2,0,0"
  shown = name.char_list()
    .map(char => {
      if char.is_unsafe_to_print() or char is '\u{fffe}' | '\u{ffff}' {
        "\u{fffd}"
      } else {
        "{char}"
      }
    })
    .join("")

  with_tool(() => {
    lines = summary_of(list, "-d 1 -b 2").lines()
    expect lines.size == 8 and lines[3].ends_with("  {shown}") and lines[7].ends_with("  {shown}")
    expect tooltips(saved_chart()) == [shown]
    expect run_command("- -d 1 -b 1", input: list)
      == refusal(1, "{shown} is too large: it's 2 B, and the buffer holds 1 B")
  })
}

test "a chart with every part is well-formed, and names each panel's late assets" {
  with_tool(() => {
    picture = run_command("level.csv -d 10MB/s -d 100MB/s -d 9GB/s -b 40MB -l 50 -n 2").stdout
    expect picture.contains("and 1 more late asset")
    expect tooltips(picture) == ["town", "boss", "menu", "boss"]
  })
}

test "a name is found under an untidy heading, and keeps its comma but not its escape" {
  list = "Needed_ms, Name ,owner,SIZE,unpack_ms\r\n"
    + "0,\"sky, day\",art,10MB,0\r\n"
    + "100,sea\u{1b}[2J,art,10MB,0\r\n"
  summary = """
    2 assets, 20 MB in all, through a buffer of 64 MB

    drive     head start  stalls  set by
    100 MB/s      100 ms       1  sky, day

    Late at 100 MB/s with no loading screen:
    needed at  late by   stall  asset
         0 ms   100 ms  100 ms  sky, day
       100 ms   100 ms       -  sea\u{fffd}[2J

    """
  expect_summary(list, "-d 100MB/s -b 64MB", summary)
}
