// The quantities that the user writes: sizes, speeds and times.
import settings
import ./numeral { Numeral }

pub type ByteCount = Int where it >= 0
pub type BytesPerSecond = Int where it >= 1

// With six places, a value's `units` are nanoseconds.
pub type Milliseconds = Decimal(6) where it >= 0

// Sizes and speeds are only read from this, so neither can be given in bits.
type ByteText = Text
  where not looks_like_bits(it), "looks like bits, but bytes are wanted, as in MB or MiB"

const letters = ascii_set_where(byte => byte.is_letter())

// The unit is the letters after the number, so that of 1E3b is just b.
fn looks_like_bits(text: Str) -> Bool {
  amount = without_per_second(text)
  number = amount.trim_end_chars(letters)
  not number.is_empty() and amount.bytes[number.size..] is ['A'..='Z', .., 'b']
}

fn without_per_second(text: Str) -> Str { text.strip_suffix("/S") else text.trim_suffix("/s") }

fn parse_bytes(text: Str) -> ByteCount? {
  // In lower case, `parse_size` would refuse a bare m.
  settings.SizeBase.decimal.parse_size(text.upper_ascii())
}

// A size as it's written, such as 4096, 12.5MB or 64MiB.
pub data WrittenSize { bytes: ByteCount }

pub WrittenSize is StandIn {
  rejection = "must be a size, such as 4096, 12.5MB or 64MiB"

  fn stand_in(self) -> ByteText { size_text(@bytes) }

  fn from_stand_in(take text: ByteText) -> WrittenSize? {
    WrittenSize { bytes: try parse_bytes(text) }
  }
}

// A speed as it's written, such as 100MB/s. The "/s" may be left out.
pub data WrittenSpeed { bytes_per_second: BytesPerSecond }

pub WrittenSpeed is StandIn {
  rejection = "must be a speed above zero, such as 100MB/s"

  fn stand_in(self) -> ByteText { speed_text(@bytes_per_second) }

  fn from_stand_in(take text: ByteText) -> WrittenSpeed? {
    bytes = try parse_bytes(without_per_second(text))
    WrittenSpeed { bytes_per_second: try BytesPerSecond.of(bytes) }
  }
}

// A time as it's written, such as 16.5 or 1e3, rounded to a nanosecond.
pub data WrittenTime { ms: Milliseconds }

type TimeNumeral = Numeral where not it.is_negative(), "can't be negative"

pub WrittenTime is StandIn {
  rejection = "can't be over 9223372036854.775807 ms"

  fn stand_in(self) -> TimeNumeral { Numeral.read("{@ms}") else panic("a time is a number") }

  fn from_stand_in(take number: TimeNumeral) -> WrittenTime? {
    WrittenTime { ms: Milliseconds.units(try number.millionths()) }
  }
}

table Unit | symbol: Str | digits: Int {
  terabyte | "TB"        | 12
  gigabyte | "GB"        | 9
  megabyte | "MB"        | 6
  kilobyte | "kB"        | 3
}

table BinaryUnit | symbol: Str | bytes: Int {
  gibibyte       | "GiB"       | 1 << 30
  mebibyte       | "MiB"       | 1 << 20
  kibibyte       | "KiB"       | 1 << 10
}

// This doesn't round, so an asset that's one byte too large doesn't look as if it fits. It uses a
// binary unit where that's shorter.
pub fn size_text(bytes: ByteCount) -> Text {
  decimal = decimal_size_text(bytes)
  unit = BinaryUnit.all.first_where(one => bytes % one.bytes == 0) else return decimal
  binary = "{bytes / unit.bytes} {unit.symbol}"
  if binary.size < decimal.size { binary } else { decimal }
}

// Keeps the first four digits.
pub fn rough_size_text(bytes: ByteCount) -> Text {
  var place = 1
  while bytes / place >= 10_000 { place *= 10 }
  decimal_size_text(bytes - bytes % place)
}

fn decimal_size_text(bytes: ByteCount) -> Text {
  for unit in Unit.all {
    scale = 10.pow(unit.digits)
    if bytes < scale { continue }
    number = "{bytes / scale}.{(bytes % scale).zero_pad(unit.digits)}"
    return "{number.without_trailing_zeros()} {unit.symbol}"
  }

  "{bytes} B"
}

pub fn speed_text(speed: BytesPerSecond) -> Text { "{size_text(speed)}/s" }

pub fn ms_text<T: Shown>(ms: T) -> Text { "{"{ms}".without_trailing_zeros().with_commas()} ms" }
