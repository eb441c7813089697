// Calls `check` with every text that begins with `start`, and has up to `more` other characters.
fn for_each_text(start: Str, more: Int, check: fn(Str)) {
  check(start)
  if more == 0 { return }
  for char in "05.eE+-x".chars { for_each_text("{start}{char}", more - 1, check) }
}

type Millionths = Decimal(6)

test "a short text is a number just when it has a float's form" {
  for_each_text("", 6, text => {
    expect (Numeral.read(text) is not none) == has_float_form(text)
  })
}

fn has_float_form(text: Str) -> Bool {
  _ = text.parse_float() catch e { return e is :too_large }
  true
}

test "a short number that needs no rounding is read as a Decimal is" {
  for_each_text("", 6, text => {
    exact = Millionths.read(text) else return
    numeral = Numeral.read(text) else panic("{text} is a number")
    expect numeral.is_negative() == (exact < 0) and numeral.millionths() == exact.units.abs()
    expect Numeral.read("{numeral}") == numeral
  })
}
