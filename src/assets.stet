// The list of assets, and how it's read from CSV.
import csv
import ./units { ByteCount, Milliseconds, WrittenSize, WrittenTime }

pub data Asset {
  name: Text,
  size: ByteCount,
  unpack: Milliseconds,  // how long it takes to unpack
  needed: Milliseconds,  // when it's first needed, from the start of play
}

type Name = Text where not it.is_blank(), "can't be blank"

data Row { name: Name, size: WrittenSize, unpack_ms: WrittenTime, needed_ms: WrittenTime }
Row is csv.Csv

pub table ListError | message: LogLine {
  not_utf8          | "the list isn't UTF-8 text"
  empty             | "the list has no assets"
  too_many_bytes    | "the sizes add up to more than can be counted"
  too_much_time     | "the unpacking times add up to more than can be counted"
}

pub ListError is Shown {
  fn text(self) -> LogLine { @message }
}

// It has no control character, line break or mark that reorders text, and nothing that XML forbids.
spec fn is_harmless(name: [u8]) -> Bool {
  every code in utf8_chars(name) {
    code >= 0x20
      and not (0x7f <= code <= 0x9f or 0x2028 <= code <= 0x202e or 0x2066 <= code <= 0x2069)
      and code is not 0x61c | 0x200e | 0x200f | 0xfffe | 0xffff
  }
}

// The total size and total unpacking time each fit in 64 bits, which is what keeps the later
// arithmetic from overflowing.
pub spec fn is_countable(assets: [Asset]) -> Bool {
  assets.sum(asset => asset.size) < 1 << 63 and assets.sum(asset => asset.unpack.units) < 1 << 63
}

// Finds a column whatever the case of its heading, and the spaces around it.
pub fn row_reader(text: Str) -> csv.Reader {
  var reader = csv.named_reader(text, ',')
  reader.rename_columns(name => name.trim().lower_ascii())
  reader
}

// Returns the assets in read order.
pub fn parse(text: Str) -> List<Asset> {
  claim if succeeds { is_countable(result) }
  claim if succeeds {
    every asset in result { is_harmless(asset.name) }
  }

  var reader = row_reader(text)
  var assets = List<Asset>(), total_size = 0, total_unpack = 0
  while reader.next() {
    row = reader.decode<Row>(csv.RecordOptions { trim_cells: true })
    total_size = total_size.checked_add(row.size.bytes) else fail ListError.too_many_bytes
    total_unpack =
      total_unpack.checked_add(row.unpack_ms.ms.units) else fail ListError.too_much_time
    assets.push(Asset {
      name: printable(row.name),
      size: row.size.bytes,
      unpack: row.unpack_ms.ms,
      needed: row.needed_ms.ms,
    })
  }

  if assets.is_empty() { fail ListError.empty }
  assets
}

// Replaces the characters that a terminal would obey, or that XML forbids.
pub fn printable(name: Str) -> Text {
  claim is_harmless(result)

  var safe = ""
  for char in name.chars {
    is_unsafe = char.is_unsafe_to_print() or char is '\u{fffe}' | '\u{ffff}'
    safe.push_char(if is_unsafe { '\u{fffd}' } else { char })
  }

  safe
}

pub fn too_large(assets: [Asset], buffer: ByteCount) -> List<Asset> {
  claim every asset in assets { result.has(asset) == (asset.size > buffer) }
  claim every asset in result { assets.has(asset) }

  // They stay in read order, and one that's listed twice is picked twice.
  claim result.size == assets.count(asset => asset.size > buffer)
  claim every at, asset in assets {
    if asset.size > buffer {
      result.get(assets[..at].count(one => one.size > buffer)) == asset
    }
  }

  assets.filter(asset => asset.size > buffer)
}
