// Which assets have to be read before which, and the deadlines that follow from that.
import csv
import ./assets { Asset }
import ./units { Milliseconds }

// One row's name, and the names that it's read after. They're as written, unlike an Asset's name,
// which has been made safe to show and so may look like another.
pub data Links { name: Text, after: List<Text> }

data Row { name: Text, after: Text = "" }
Row is csv.Csv

pub data UnknownName { name: Text, line: Int }

pub UnknownName is Shown {
  fn text(self) -> Text {
    "after: no earlier row is named \"{assets.printable(@name)}\", on line {@line}"
  }
}

// These are what `trim_cells` drops from around a row's own name.
const spaces = ascii_set(" \t")

// Returns each row's links, in read order.
pub fn parse(text: Str) -> List<Links> {
  var reader = assets.row_reader(text)
  var rows = List<Links>(), earlier = Set<Text>()
  while reader.next() {
    row = reader.decode<Row>(csv.RecordOptions { allow_missing: ["after"], trim_cells: true })
    var after = List<Text>()
    for entry in row.after.split(';') {
      name = entry.trim_chars(spaces)
      if name.is_empty() { continue }
      if not earlier.has(name) { fail UnknownName { name, line: reader.line } }
      after.push(name)
    }

    earlier.add(row.name)
    rows.push(Links { name: row.name, after })
  }

  rows
}

// A name means every earlier row that has it.
pub spec fn depends(links: [Links], row: Int, on: Int) -> Bool {
  0 <= on < row < links.size and links[row].after.has(links[on].name)
}

// The order has every row once, and each after all that it depends on.
pub spec fn is_allowed(order: [Int], links: [Links]) -> Bool {
  is_permutation(order, range_list(0, links.size)) and every later in 0..order.size {
    every earlier in 0..later { not depends(links, order[earlier], order[later]) }
  }
}

// The row's deadline is its own need, or else the deadline of a row that depends on it.
pub spec fn has_reason(list: [Asset], links: [Links], due: [Milliseconds], at: Int) -> Bool {
  0 <= at < due.size
    and due.size == list.size
    and (due[at] == list[at].needed
      or any row in 0..due.size { depends(links, row, at) and due[at] == due[row] })
}

// Returns each asset's deadline: the earliest need of itself and all that depend on it.
pub fn deadlines(list: [Asset], links: [Links]) -> List<Milliseconds> {
  require links.size == list.size
  claim result.size == list.size
  claim every at, asset in list { result[at] <= asset.needed }
  claim every row in 0..list.size {
    every on in 0..row {
      if depends(links, row, on) { result[on] <= result[row] }
    }
  }

  claim every at in 0..list.size { has_reason(list, links, result, at) }

  // This has the earliest deadline of the later rows that ask for each name. Going by names, and
  // not by pairs of rows, keeps a name that's often repeated from taking quadratic time.
  var wanted_by = Map<Text, Milliseconds>()
  var found = list.map(asset => asset.needed)
  for at, row in reverse links {
    invariant every done in at..list.size {
      every on in at..done {
        if depends(links, done, on) { found[on] <= found[done] }
      }
    }

    // A name's entry is no later than any row that asks for it.
    invariant every done in at..list.size {
      every asked in links[done].after { wanted_by.get(asked) is some(due) and due <= found[done] }
    }

    // And it comes from one of them.
    invariant every asked, due in wanted_by {
      any done in at..list.size { links[done].after.has(asked) and found[done] == due }
    }

    if wanted_by.get(row.name) is some(wanted) { found[at] = min(found[at], wanted) }
    deadline = found[at]
    for next, name in row.after {
      invariant every done in at + 1..list.size {
        every asked in links[done].after {
          wanted_by.get(asked) is some(due) and due <= found[done]
        }
      }

      invariant every asked in row.after[..next] {
        wanted_by.get(asked) is some(due) and due <= deadline
      }

      invariant every asked, due in wanted_by {
        any done in at..list.size { links[done].after.has(asked) and found[done] == due }
      }

      wanted_by[name] = min(deadline, wanted_by.get(name) else deadline)
    }
  }

  found
}
