// A decimal number, exactly as it's written. `Decimal.read` refuses what it would have to round,
// and a float would round it twice.

// Its magnitude is digits × 10^exponent.
pub data Numeral { has_minus: Bool, digits: Text, exponent: Int }

pub Numeral is Shown {
  fn text(self) -> Text { "{if @has_minus { "-" } else { "" }}{@digits}e{@exponent}" }
}

const exponent_marks = ascii_set("eE")

pub Numeral is FromText {
  misfit = "must be a number, such as 16.5 or 1e3"

  fn read(text: Str) -> Numeral? {
    (has_minus, unsigned) = split_sign(text)
    (mantissa, power) = unsigned.cut_in(exponent_marks)
    (whole, after_point) = mantissa.cut('.')
    fraction = after_point else ""
    digits = whole + fraction
    if digits.is_empty() or not digits.bytes.all(byte => byte.is_digit()) { return none }

    exponent = if power is some(written) { try read_exponent(written) } else { 0 }
    Numeral { has_minus, digits, exponent: exponent - fraction.size }
  }
}

// An exponent stops at 2^56. No text has enough digits to make up for that, so a larger one would
// round the same way.
fn read_exponent(text: Str) -> Int? {
  (has_minus, digits) = split_sign(text)
  size = try digits.bytes.parse_size_clamped()
  if has_minus { -size } else { size }
}

// Returns whether there's a minus, and what follows any sign.
fn split_sign(text: Str) -> (Bool, Str) {
  if text.strip_prefix("-") is some(rest) { (true, rest) } else { (false, text.trim_prefix("+")) }
}

fn Numeral.is_zero(self) -> Bool { @digits.bytes.all(digit => digit == '0') }

pub fn Numeral.is_negative(self) -> Bool { @has_minus and not @is_zero() }

// Returns its magnitude in millionths, rounded to the nearest with a half going up, or none if that
// doesn't fit in an Int.
pub fn Numeral.millionths(self) -> Int? {
  shift = @exponent + 6
  whole_size = @digits.size + shift
  if @is_zero() or whole_size < 0 { return 0 }
  if shift >= 0 {
    return (try @digits.bytes.parse_digits(10)).checked_mul(try 10.checked_pow(shift))
  }

  whole = if whole_size == 0 { 0 } else { try @digits.bytes[..whole_size].parse_digits(10) }
  whole.checked_add(if @digits[whole_size] >= '5' { 1 } else { 0 })
}
