import ./assets

test "the header and every cell keep their text" {
  header = " Name ,SIZE,,unpack_ms,needed_ms,,Owner\n"
  sky = " sky\t,64MiB,007,1.5E+03,16.666666666666668,,\"art, \"\"2D\"\"\"\n"
  hud = "h\u{1b}ud, 1.1kib ,=1+1,0.250,-0.0,x,\"two\r\nlines\"\n"
  expect in_order(header + sky + hud, [1, 0]) == header + hud + sky
}

test "blank lines aren't rows, and the last row needs no line end" {
  expect in_order("\r\na,b\r\n\r\n\"1\",2\r\n\n3,4", [1, 0]) == "a,b\n3,4\n1,2\n"
}

test "a byte-order mark stays at the start" {
  expect in_order("\u{feff}a,b\n1,2\n3,4\n", [1, 0]) == "\u{feff}a,b\n3,4\n1,2\n"
}

fn expect_cells_kept(heading: Str, notes: [Text]) {
  var lines: List<List<Text>> = [["{heading}!", "name", "size", "unpack_ms", "needed_ms"]]
  for note in notes { lines.push([note, "a{note}", "1", "2", "3"]) }
  list =
    lines.map(cells => cells.map(cell => "\"{cell.replace("\"", "\"\"")}\"").join(",")).join("\r\n")

  saved = in_order(list, List.filled_by(notes.size, row => row).reversed())
  expect csv.rows(saved, ',') == lines[..1] + lines[1..].reversed()
  expect assets.parse(saved) == assets.parse(list).reversed()
}

test "any text in a cell reads back the same" (heading: Text, notes: [Text; 3]) {
  expect_cells_kept(heading, notes)
}

test "text that means something in a CSV file reads back the same" {
  text = each("", " ", "\"", ",", "\r", "\n", "\r\n", "\n\n", "\u{feff}", "\u{0}")
  expect_cells_kept(text, [text, "plain"])
}
