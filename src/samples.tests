// Small levels for tests. A byte takes a millisecond to read, so they can be followed by hand.
import ./assets { Asset }
import ./ticks { Drive }

pub const slow_drive = Drive { speed: 1000 }

pub type Small = Int where 0 <= it <= 12
pub type PlayTime = Int where 0 <= it <= 80
pub data Sketch { size: Small, unpack_ms: Small, needed_ms: PlayTime }
pub data Level { sketches: List<Sketch>, spare_room: Small } where 1 <= sketches.size <= 12

pub fn Level.buffer(self) -> Int {
  largest = @sketches.map(sketch => sketch.size).max() else panic("a level has assets")
  largest + @spare_room
}

pub fn Level.assets(self) -> List<Asset> {
  var rows = List<Text>()
  for index, sketch in @sketches {
    rows.push("asset{index},{sketch.size},{sketch.unpack_ms},{sketch.needed_ms}")
  }

  listed(rows.join(" "))
}

// Reads rows of "name,size,unpack_ms,needed_ms", with spaces between them.
pub fn listed(rows: Str) -> List<Asset> {
  assets.parse("name,size,unpack_ms,needed_ms\n{rows.replace(" ", "\n")}") catch _ {
    panic("a test's rows are valid")
  }
}
