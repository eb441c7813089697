import ./widths

test "no character is drawn wider than it's estimated to be" {
  is_bold = each(false, true)
  font = Font { size: 100, is_bold }
  var too_wide = ""
  for char, drawn in widths.measured(is_bold) {
    if drawn > font.width_of("{char}") { too_wide.push_char(char) }
  }

  expect too_wide == ""
}

type Room = Int where 20 <= it <= 440

test "a name is shortened until it fits, and only if it has to be" (
  name: Text,
  room: Room,
  is_bold: Bool,
) {
  font = Font { is_bold }
  shown = font.shorten(name, room)
  expect font.width_of(shown) <= room
  expect shown == name or font.width_of(name) > room
}
