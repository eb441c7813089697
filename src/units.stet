// The quantities that the user writes: sizes, speeds and times.
import settings

pub type ByteCount = Int where it >= 0
pub type BytesPerSecond = Int where it >= 1

// With six places, a value's `units` are nanoseconds.
pub type Milliseconds = Decimal(6) where it >= 0, "can't be negative"

// A size as it's written, such as 4096, 12.5MB or 64MiB.
pub data WrittenSize { bytes: ByteCount }

pub WrittenSize is Shown {
  fn text(self) -> Text { size_text(@bytes) }
}

pub WrittenSize is FromText {
  misfit = "must be a size, such as 4096, 12.5MB or 64MiB"

  fn read(text: Str) -> WrittenSize? {
    // In lower case, `parse_size` would refuse a bare m.
    WrittenSize { bytes: try settings.SizeBase.decimal.parse_size(text.upper_ascii()) }
  }
}

// A speed as it's written, such as 100MB/s. The "/s" may be left out.
pub data WrittenSpeed { bytes_per_second: BytesPerSecond }

pub WrittenSpeed is Shown {
  fn text(self) -> Text { speed_text(@bytes_per_second) }
}

pub WrittenSpeed is FromText {
  misfit = "must be a speed above zero, such as 100MB/s"

  fn read(text: Str) -> WrittenSpeed? {
    size = try WrittenSize.read(text.lower_ascii().trim_suffix("/s"))
    WrittenSpeed { bytes_per_second: try BytesPerSecond.of(size.bytes) }
  }
}

table Unit | symbol: Str | digits: Int {
  terabyte | "TB"        | 12
  gigabyte | "GB"        | 9
  megabyte | "MB"        | 6
  kilobyte | "kB"        | 3
}

table BinaryUnit | symbol: Str | bytes: Int {
  gibibyte       | "GiB"       | 1 << 30
  mebibyte       | "MiB"       | 1 << 20
  kibibyte       | "KiB"       | 1 << 10
}

// This doesn't round, so an asset that's one byte too large doesn't look as if it fits. It uses a
// binary unit where that's shorter.
pub fn size_text(bytes: ByteCount) -> Text {
  decimal = decimal_size_text(bytes)
  unit = BinaryUnit.all.first_where(one => bytes % one.bytes == 0) else return decimal
  binary = "{bytes / unit.bytes} {unit.symbol}"
  if binary.size < decimal.size { binary } else { decimal }
}

// Keeps the first four digits.
pub fn rough_size_text(bytes: ByteCount) -> Text {
  var place = 1
  while bytes / place >= 10_000 { place *= 10 }
  decimal_size_text(bytes - bytes % place)
}

fn decimal_size_text(bytes: ByteCount) -> Text {
  for unit in Unit.all {
    scale = 10.pow(unit.digits)
    if bytes < scale { continue }
    number = "{bytes / scale}.{(bytes % scale).zero_pad(unit.digits)}"
    return "{number.without_trailing_zeros()} {unit.symbol}"
  }

  "{bytes} B"
}

pub fn speed_text(speed: BytesPerSecond) -> Text { "{size_text(speed)}/s" }

pub fn ms_text<T: Shown>(ms: T) -> Text { "{"{ms}".without_trailing_zeros().with_commas()} ms" }
