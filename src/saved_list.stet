// Writes the list again, with its rows in another order.
import csv

const byte_order_mark = "\u{feff}"

// `order` has the position of each of the list's rows. The cells are copied from the list's text,
// and not made from its assets, so that none is trimmed, rounded or left out.
pub fn in_order(list: Str, order: [Int]) -> Text {
  lines = csv.rows(list, ',') catch _ { panic("the list has been read once already") }
  rows = lines[1..]

  var writer = csv.Writer.for_programs(',', line_ending: :lf)
  writer.write_row(lines[0])
  for row in order { writer.write_row(rows[row]) }

  // A spreadsheet that wrote the mark needs it to read the names as UTF-8.
  mark = if list.starts_with(byte_order_mark) { byte_order_mark } else { "" }
  mark + writer.take_text()
}
