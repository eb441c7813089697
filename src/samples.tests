// Lists for tests. In a Level, a byte takes a millisecond to read, so it can be followed by hand.
// A Trial has odd speeds, fractions of a millisecond and numbers up to the largest.
import random
import ./assets { Asset }
import ./ticks { Drive }

pub const slow_drive = Drive { speed: 1000 }

pub type Small = Int where 0 <= it <= 12
pub type PlayTime = Int where 0 <= it <= 80
pub data Sketch { size: Small, unpack_ms: Small, needed_ms: PlayTime }
pub data Level { sketches: List<Sketch>, spare_room: Small } where 1 <= sketches.size <= 12

pub fn Level.buffer(self) -> Int {
  largest = @sketches.map(sketch => sketch.size).max() else panic("a level has assets")
  largest + @spare_room
}

pub fn Level.assets(self) -> List<Asset> {
  var rows = List<Text>()
  for index, sketch in @sketches {
    rows.push("asset{index},{sketch.size},{sketch.unpack_ms},{sketch.needed_ms}")
  }

  listed(rows.join(" "))
}

// Takes rows of "name,size,unpack_ms,needed_ms", with spaces between them. A fifth cell is `after`.
pub fn csv_of(rows: Str) -> Text {
  after = if rows.cut(' ').0.count(",") == 4 { ",after" } else { "" }
  "name,size,unpack_ms,needed_ms{after}\n{rows.replace(" ", "\n")}"
}

pub fn listed(rows: Str) -> List<Asset> {
  assets.parse(csv_of(rows)) catch _ { panic("a test's rows are valid") }
}

// Everything that a user gives for one drive. Times are in nanoseconds.
pub data Trial { rows: List<TrialRow>, speed: Int, buffer: Int, screen: Int }
pub data TrialRow { size: Int, unpack: Int, needed: Int }

// A level's round numbers often fall just on the edge or the middle of a column of pixels.
pub fn Level.trial(self, screen_ms: Int = 0) -> Trial {
  rows = @sketches.map(one => TrialRow {
    size: one.size,
    unpack: one.unpack_ms * 1_000_000,
    needed: one.needed_ms * 1_000_000,
  })

  Trial { rows, speed: slow_drive.speed, buffer: @buffer(), screen: screen_ms * 1_000_000 }
}

// Draws a trial at any scale that's allowed. Most often the reads, the unpacking and the needs take
// about as long as each other, so that any of them can decide the outcome.
pub fn varied(seed: u64) -> Trial {
  var rng = random.new(seed)
  count = 1 + rng.below(if rng.below(2) == 0 { 4 } else { 60 })
  speed = max(up_to(edit rng, any_scale(edit rng)), 1)
  most_size = any_scale(edit rng)
  most_unpack = scale_near(edit rng, i128(most_size) * 1_000_000_000 / speed)
  most_needed = scale_near(edit rng, i128(most_unpack) * count)

  var rows = List<TrialRow>(), size_left = Int.max_value(), unpack_left = Int.max_value()
  for _ in 0..count {
    size = up_to(edit rng, min(most_size, size_left))
    unpack = up_to(edit rng, min(most_unpack, unpack_left))
    rows.push(TrialRow { size, unpack, needed: up_to(edit rng, most_needed) })
    size_left -= size
    unpack_left -= unpack
  }

  largest = rows.map(row => row.size).max() else panic("a trial has rows")
  buffer = capped(i128(largest) + i128(up_to(edit rng, largest)) * rng.below(4))
  Trial { rows, speed, buffer, screen: up_to(edit rng, most_needed) * rng.below(2) }
}

fn any_scale(edit rng: random.Rng) -> Int {
  Int.max_value() >> if rng.below(4) == 0 { 0 } else { rng.below(63) }
}

fn scale_near(edit rng: random.Rng, time: i128) -> Int {
  if rng.below(4) == 0 { any_scale(edit rng) } else { capped(time * (1 + rng.below(8)) / 4) }
}

// The two ends come up often, which also makes ties.
fn up_to(edit rng: random.Rng, most: Int) -> Int {
  match rng.below(6) {
    0 => 0
    1 => most
    else => rng.below(max(most, 1))
  }
}

fn capped(number: i128) -> Int { Int(min(number, i128(Int.max_value()))) }

// Tries every pair of assets whose numbers, or their totals, are at a limit. Drawing seldom gets
// there.
pub fn each_extreme() -> Trial {
  most = Int.max_value()
  sizes = each((0, 0), (most, 0), (0, most))
  unpacks = each((0, 0), (most, 0), (0, most))
  rows: List<TrialRow> = [
    TrialRow { size: sizes.0, unpack: unpacks.0, needed: each(0, most) },
    TrialRow { size: sizes.1, unpack: unpacks.1, needed: each(0, most) },
  ]
  Trial { rows, speed: each(1, most), buffer: most, screen: each(0, most) }
}

pub fn written_ms(nanoseconds: Int) -> Text {
  "{nanoseconds / 1_000_000}.{(nanoseconds % 1_000_000).zero_pad(6)}"
}

pub fn Trial.in_order(self, order: [Int]) -> Trial {
  Trial { ..self, rows: order.map(row => @rows[row]) }
}

pub fn Trial.csv(self) -> Text {
  var text = "name,size,unpack_ms,needed_ms\n"
  for index, row in @rows {
    text.add("asset{index},{row.size},{written_ms(row.unpack)},{written_ms(row.needed)}\n")
  }

  text
}

// A trial whose rows have numbers for names, which may repeat, and names to be read after.
pub data LinkedTrial { trial: Trial, names: List<Int>, after: List<List<Int>> }

pub fn Trial.with_links(self, seed: u64) -> LinkedTrial {
  var rng = random.new(~seed)
  name_count = 1 + rng.below(2 * @rows.size)
  most_links = rng.below(4)
  names = List.filled_by(@rows.size, _ => rng.below(name_count))
  after = List.filled_by(@rows.size, row => {
    List.filled_by(min(row, rng.below(most_links + 1)), _ => names[rng.below(row)])
  })

  LinkedTrial { trial: self, names, after }
}

// Each row has a name of its own, and depends on no other.
pub fn Trial.without_links(self) -> LinkedTrial {
  LinkedTrial {
    trial: self,
    names: List.filled_by(@rows.size, row => row),
    after: @rows.map(_ => List<Int>()),
  }
}

pub fn LinkedTrial.depends(self, row: Int, on: Int) -> Bool {
  on < row and @after[row].has(@names[on])
}

// The last column, which the program ignores, has the row's number.
pub fn LinkedTrial.csv(self) -> Text {
  var text = "name,size,unpack_ms,needed_ms,after,row\n"
  for index, row in @trial.rows {
    figures = "{row.size},{written_ms(row.unpack)},{written_ms(row.needed)}"
    after = @after[index].map(name => "asset{name}").join(";")
    text.add("asset{@names[index]},{figures},{after},{index}\n")
  }

  text
}
