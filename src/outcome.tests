import ./samples { Level, PlayTime, listed, slow_drive }

fn outcome_of(rows: Str, speed: Int = 1000) -> Outcome {
  Setup { assets: listed(rows), buffer: Int.max_value() }.run_on(Drive { speed })
}

fn with_loading_screen(level: Level, drive: Drive, ms: i128) -> Outcome {
  loading_screen = Milliseconds.units(Int(ms) * 1_000_000)
  Setup { assets: level.assets(), buffer: level.buffer(), loading_screen }.run_on(drive)
}

test "an asset that arrives just as it's needed is on time" {
  outcome = outcome_of("a,10,5,15")
  expect outcome.head_start_ms == 0
  expect outcome.deciding_asset is none
  expect outcome.stalls.is_empty()
}

test "a nanosecond of lateness costs a whole millisecond" {
  expect outcome_of("a,10,5.000001,15").head_start_ms == 1
}

test "thirds of a millisecond add up exactly" {
  expect outcome_of("a,1,0,0 b,1,0,0 c,1,0,0", speed: 3000).head_start_ms == 1
}

test "the read order is kept, even if it's a poor one" {
  outcome = outcome_of("credits,100,0,9000 menu,1,0,0")
  expect outcome.head_start_ms == 101
  expect outcome.deciding_asset == 1
}

test "a stall puts off what comes after it" {
  late = outcome_of("a,5,0,0 b,5,0,0 c,10,0,15 d,10,0,16").late_assets()
  expect late.map(one => "{one.asset}: {one.late_ms} late, stalls {one.stall_ms}") == [
    "0: 5 late, stalls 0",
    "1: 10 late, stalls 10",
    "2: 5 late, stalls 0",
    "3: 14 late, stalls 4",
  ]
}

test "the largest numbers don't overflow" {
  longest = "9223372036854.775807"
  rows = "a,9e18,{longest},0 b,0,0,{longest}"
  expect "{outcome_of(rows, speed: 1).head_start_ms}" == "9000000009223372036855"
  expect outcome_of(rows, speed: Int.max_value()).head_start_ms == 9_223_372_037_831
}

test "the longest stall can come before the furthest need" {
  longest = "9223372036854.775807"
  outcome = outcome_of("a,0,0,{longest} b,9e18,{longest},0", speed: Int.max_value())
  expect outcome.stalls.map(stall => stall.asset) == [1]
  expect outcome.stalled_ms() == 9_223_372_037_831
}

type OddSpeed = Int where 1 <= it <= 5000

test "the head start is enough, and a millisecond less isn't" (level: Level, speed: OddSpeed) {
  drive = Drive { speed }
  head_start = with_loading_screen(level, drive, 0).head_start_ms
  enough = with_loading_screen(level, drive, head_start)
  expect enough.stalls.is_empty() and enough.late_assets().is_empty()
  if head_start > 0 {
    short = with_loading_screen(level, drive, head_start - 1)
    expect short.late_assets().any(late => late.asset == short.deciding_asset)
  }
}

test "stalls make up what the loading screen lacks" (level: Level, screen_ms: PlayTime) {
  outcome = with_loading_screen(level, slow_drive, screen_ms)
  expect outcome.stalled_ms() == max(outcome.head_start_ms - screen_ms, 0)
}

test "stalls match a game that's stepped through time" (level: Level, screen_ms: PlayTime) {
  outcome = with_loading_screen(level, slow_drive, screen_ms)
  ms = slow_drive.ticks_per_ms()
  var now = outcome.play_start, played: Ticks = 0
  while now <= outcome.last_delivery() {
    is_waiting = outcome.deliveries.any(one => one.needed <= played and one.delivered > now)
    expect outcome.stalls.any(stall => stall.from <= now < stall.to) == is_waiting
    if not is_waiting { played += ms }
    now += ms
  }
}
