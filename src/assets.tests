const header = "name,size,unpack_ms,needed_ms\n"

fn complaint(rows: Str) -> Text {
  _ = parse(header + rows) catch e { return "{e}" }
  "none"
}

test "assets keep their order, and columns are found by name" {
  expect parse(
    "Needed_ms, Name ,owner,size,unpack_ms\r\n900,\"sky, day\",Ann, 2MB ,1.5\r\n0,ui,Bo,7,0"
  )
    == [
      Asset { name: "sky, day", size: 2_000_000, unpack: 1.5, needed: 900 },
      Asset { name: "ui", size: 7, unpack: 0, needed: 0 },
    ]
}

test "a mistake is reported with its place" {
  expect complaint("a,1,0,0\nb,big,0,0")
    == "size: must be a size, such as 4096, 12.5MB or 64MiB, on line 3"
  expect complaint("a,1,-1,0") == "unpack_ms: can't be negative, on line 2"
  expect complaint("a,1,0,soon") == "needed_ms: must be a number, such as 16.5 or 1e3, on line 2"
  expect complaint(" ,1,0,0") == "name: can't be blank, on line 2"
  expect complaint("a,1,0") == "a row has a different number of cells than the header, on line 2"
}

test "a list that's empty, or too large to count, is refused" {
  expect parse(each("", header)) fails ListError.empty
  expect parse(header + "a,5e18,0,0\nb,5e18,0,0") fails ListError.too_many_bytes
  expect parse(header + "a,1,5000000000000,0\nb,1,5000000000000,0") fails ListError.too_much_time
}

test "a name loses what can't be shown safely" {
  char = each("\u{1b}", "\n", "\t", "\u{0}", "\u{202e}", "\u{ffff}")
  expect parse(header + "\"é{char}b\",1,0,0")[0].name == "é\u{fffd}b"
}

test "of all characters, only the unsafe ones are replaced" {
  var replaced = List<(Int, Int)>()
  for code in 0..=0x10ffff {
    char = Char.of(u32(code)) else continue
    shown = printable("{char}")
    if shown == "{char}" { continue }
    expect shown == "\u{fffd}"
    if edit replaced.last() is some(run) and run.1 == code - 1 {
      run.1 = code
    } else {
      replaced.push((code, code))
    }
  }

  expect replaced.map(((first, last)) => "{first.hex(4)}-{last.hex(4)}") == [
    "0000-001f",  // controls
    "007f-009f",
    "061c-061c",  // direction marks, and line and paragraph separators
    "200e-200f",
    "2028-202e",
    "2066-2069",
    "fffe-ffff",      // forbidden in XML
    "10fe80-10feff",  // Stet's stand-ins for bytes that aren't UTF-8
  ]
}

test "an asset that just fills the buffer isn't too large" {
  list = parse(header + "a,11,0,0\nb,10,0,0\nc,12,0,0")
  expect too_large(list, 10).map(asset => asset.name) == ["a", "c"]
}
