// Which assets have to be read before which, and the deadlines that follow from that.
import csv
import ./assets { Asset }
import ./units { Milliseconds }

// One row's name, and the names that it's read after. They're as written, unlike an Asset's name,
// which has been made safe to show and so may look like another.
pub data Links { name: Text, after: List<Text> }

data Row { name: Text, after: Text = "" }
Row is csv.Csv

pub data UnknownName { name: Text, line: Int }

pub UnknownName is Shown {
  fn text(self) -> Text {
    "after: no earlier row is named \"{assets.printable(@name)}\", on line {@line}"
  }
}

// These are what `trim_cells` drops from around a row's own name.
const spaces = ascii_set(" \t")

// Returns each row's links, in read order.
pub fn parse(text: Str) -> List<Links> {
  var reader = assets.row_reader(text)
  var rows = List<Links>(), earlier = Set<Text>()
  while reader.next() {
    row = reader.decode<Row>(csv.RecordOptions { allow_missing: ["after"], trim_cells: true })
    var after = List<Text>()
    for entry in row.after.split(';') {
      name = entry.trim_chars(spaces)
      if name.is_empty() { continue }
      if not earlier.has(name) { fail UnknownName { name, line: reader.line } }
      after.push(name)
    }

    earlier.add(row.name)
    rows.push(Links { name: row.name, after })
  }

  rows
}

// Returns each asset's deadline: the earliest need of itself and all that depend on it.
pub fn deadlines(list: [Asset], links: [Links]) -> List<Milliseconds> {
  require links.size == list.size

  // This has the earliest deadline of the later rows that ask for each name. Going by names, and
  // not by pairs of rows, keeps a name that's often repeated from taking quadratic time.
  var wanted_by = Map<Text, Milliseconds>()
  var found = list.map(asset => asset.needed)
  for at, row in reverse links {
    if wanted_by.get(row.name) is some(wanted) { found[at] = min(found[at], wanted) }
    deadline = found[at]
    for name in row.after {
      wanted_by[name] = min(deadline, wanted_by.get(name) else deadline)
    }
  }

  found
}
