// Times in every spelling, and what each means in exact arithmetic. It shares no code with the
// program.
import big { Nat }
import random

pub data Spelling { text: Text, meaning: Meaning }
pub type Meaning = nanoseconds(Int) | negative | too_long

// Draws the digits before and after the nanosecond's place, so that halves and the longest time
// come up often. It then puts the point anywhere, and has the exponent make up for that.
pub fn varied(seed: u64) -> Spelling {
  var rng = random.new(seed)
  kept = padding(edit rng) + match rng.below(4) {
    0 => one_of(edit rng, ["0", "999999", "9223372036854775806", "9223372036854775807"])
    1 => "922337203685477580{rng.below(10)}"
    else => "{rng.below(10)}{some_digits(edit rng, 21)}"
  }

  dropped = one_of(edit rng, ["", "5", "4{"9".repeat(30)}", "{"0".repeat(30)}1", "9"])
  digits = kept + dropped + one_of(edit rng, [padding(edit rng), some_digits(edit rng, 40)])
  point = if rng.below(3) == 0 { max(kept.size - 6, 0) } else { rng.below(digits.size + 1) }
  exponent = kept.size - 6 - point + if rng.below(4) == 0 { rng.below(81) - 40 } else { 0 }

  sign = one_of(edit rng, ["", "", "", "+", "-"])
  var text = sign + digits[..point]
  if point < digits.size or rng.below(2) == 0 { text.add(".{digits[point..]}") }
  if exponent != 0 or rng.below(2) == 0 {
    text.add(one_of(edit rng, ["e", "E"]))
    text.add(if exponent < 0 { "-" } else { one_of(edit rng, ["", "+"]) })
    text.add("{padding(edit rng)}{exponent.abs()}")
  }

  Spelling { text, meaning: meaning_of(sign, digits, digits.size - point, exponent) }
}

fn meaning_of(sign: Str, digits: Str, places: Int, exponent: Int) -> Meaning {
  written = Nat.parse_decimal(digits) else panic("they're digits")
  if sign == "-" and not written.is_zero() { return :negative }

  // The time is above / below nanoseconds. Add a half, and round down.
  above = written.mul(ten_to(6 + max(exponent, 0)))
  below = ten_to(places + max(-exponent, 0))
  nearest = above.shl(1).add(below).div_rem(below.shl(1)) else panic("a power isn't zero")
  :nanoseconds(nearest.quotient.to_integer().to_int() else return :too_long)
}

fn ten_to(power: Size) -> Nat { Nat.from_u64(10).pow(power) }

fn padding(edit rng: random.Rng) -> Text { one_of(edit rng, ["", "", "0", "0".repeat(1100)]) }

fn some_digits(edit rng: random.Rng, most: Int) -> Text {
  var digits = ""
  for _ in 0..rng.below(most + 1) { digits.add_int(rng.below(10)) }
  digits
}

fn one_of(edit rng: random.Rng, choices: [Text]) -> Text { choices[rng.below(choices.size)] }
