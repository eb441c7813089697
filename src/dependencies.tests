// Each row is "name,needed_ms,after".
fn list_of(rows: [Str]) -> Text {
  "size,unpack_ms,name,needed_ms, After \n" + rows.map(row => "1,0,{row}\n").join("")
}

fn deadlines_of(rows: [Str]) -> List<Milliseconds> {
  text = list_of(rows)
  deadlines(assets.parse(text), parse(text))
}

fn complaint(rows: [Str]) -> Text {
  _ = parse(list_of(rows)) catch e { return "{e}" }
  "none"
}

test "the after column is optional" {
  expect parse("name,size,unpack_ms,needed_ms\na,1,0,0") == [Links { name: "a", after: [] }]
}

test "empty entries and the spaces around a name are ignored" {
  links = parse(list_of([" sea bed\t,0, ; ", "\"a, b\",0,", "c,0,\";\tsea bed ;; a, b;\""]))
  expect links.map(row => row.after.join("|")) == ["", "", "sea bed|a, b"]
}

test "but for its spaces, a name in after has to match as it's written" {
  (name, entry) = each(
    ("Rock", "rock"),
    ("a b", "a  b"),
    ("a", "a\n"),
    ("a", "a\u{a0}"),
    ("a\u{1}", "a\u{2}"),
    ("a\u{1}", "a\u{fffd}"),
  )
  expect parse(list_of(["{name},0,", "z,0,\"{entry}\""])) fails UnknownName { line: 3, .. }
  expect deadlines_of(["\"{entry}\",9,", "{name},8,", "z,1,\"{entry}\""]) == [1, 8, 1]
}

test "a name that no earlier row has is reported with its place" {
  expect complaint(["a,0,b", "b,0,"]) == "after: no earlier row is named \"b\", on line 2"
  expect complaint(["a,0,a"]) == "after: no earlier row is named \"a\", on line 2"
  expect complaint(["a;b,0,", "c,0,a;b"]) == "after: no earlier row is named \"a\", on line 3"
  expect complaint(["\"two\nlines\",0,\n", "c,0,\u{1b}[2J"])
    == "after: no earlier row is named \"\u{fffd}[2J\", on line 5"
}

test "a deadline passes back along a chain, and never forward" {
  expect deadlines_of(["a,9,", "b,8,a", "c,7,", "d,3,b", "e,20,d"]) == [3, 3, 7, 3, 20]
  expect deadlines_of(["a,9,", "b,5,a", "c,2,a", "d,4,a"]) == [2, 5, 2, 4]
}

test "a name means every earlier row that has it, and no later one" {
  expect deadlines_of(["a,9,", "a,8,", "b,1,a", "a,7,"]) == [1, 1, 1, 7]
  expect deadlines_of(["a,9,", "a,8,", "a,2,a", "a,1,"]) == [2, 2, 2, 1]
}
