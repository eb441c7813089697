// A decimal number, exactly as it's written. `Decimal.read` refuses what it would have to round,
// and a float would round it twice.
part proofs/numeral

// Its magnitude is digits × 10^exponent.
pub data Numeral { has_minus: Bool, digits: Digits, exponent: Int }

type Digits = Text where it.size > 0, it.bytes.all(byte => byte.is_digit())

pub Numeral is Shown {
  fn text(self) -> Text { "{if @has_minus { "-" } else { "" }}{@digits}e{@exponent}" }
}

const exponent_marks = ascii_set("eE")

pub Numeral is FromText {
  misfit = "must be a number, such as 16.5 or 1e3"

  fn read(text: Str) -> Numeral? {
    (has_minus, unsigned) = split_sign(text)
    (mantissa, power) = unsigned.cut_in(exponent_marks)
    (whole, after_point) = mantissa.cut('.')
    fraction = after_point else ""
    digits = try Digits.of(whole + fraction)
    exponent = if power is some(written) { try read_exponent(written) } else { 0 }
    Numeral { has_minus, digits, exponent: exponent - fraction.size }
  }
}

// An exponent stops at 2^56. No text has enough digits to make up for that, so a larger one would
// round the same way.
fn read_exponent(text: Str) -> Int? {
  (has_minus, digits) = split_sign(text)
  size = try digits.bytes.parse_size_clamped()
  if has_minus { -size } else { size }
}

// Returns whether there's a minus, and what follows any sign.
fn split_sign(text: Str) -> (Bool, Str) {
  if text.strip_prefix("-") is some(rest) { (true, rest) } else { (false, text.trim_prefix("+")) }
}

fn Numeral.is_zero(self) -> Bool { @digits.bytes.all(digit => digit == '0') }

pub fn Numeral.is_negative(self) -> Bool { @has_minus and not @is_zero() }

// Its magnitude is `above` / `below` millionths.
spec fn Numeral.above(self) -> Int {
  value_of_digits(@digits, 10) * 10.power(max(@exponent + 6, 0))
}

spec fn Numeral.below(self) -> Int { 10.power(max(-@exponent - 6, 0)) }

// Returns its magnitude in millionths, rounded to the nearest with a half going up, or none if that
// doesn't fit in an Int.
pub fn Numeral.millionths(self) -> Int? {
  claim match result {
    some(nearest) => (2 * nearest - 1) * @below() <= 2 * @above() < (2 * nearest + 1) * @below()
    none => 2 * @above() >= (2 * Int.max_value() + 1) * @below()
  }

  shift = @exponent + 6
  whole_size = @digits.size + shift
  if @is_zero() {
    proof zeros_are_zero(@digits)
    return 0
  }

  if whole_size < 0 {
    proof first_digits_bound_the_value(@digits, 0)
    proof power_grows_with_exponent(10, @digits.size + 1, -shift)
    return 0
  }

  if shift >= 0 {
    return (try @digits.bytes.parse_digits(10)).checked_mul(try 10.checked_pow(shift))
  }

  // Nothing after the first digit that's dropped can change which way it rounds.
  proof first_digits_bound_the_value(@digits, whole_size + 1)
  whole = if whole_size == 0 { 0 } else { try @digits.bytes[..whole_size].parse_digits(10) }
  whole.checked_add(if @digits[whole_size] >= '5' { 1 } else { 0 })
}
