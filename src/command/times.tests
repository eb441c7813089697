// How the command reads times, in the list and in --loading-screen.
import server/scenarios { CommandResult, run_command }
import ../assets
import ../main { expect_summary, refusal, with_tool }
import ../samples { written_ms }
import ../spellings { Meaning }
import ./lists { header }

with scenarios

test "a time may have an exponent" {
  list = header + "terrain,100MB,1e3,1.5E+03\nmusic,10MB,2.5e1,1e-999999999\n"
  summary = """
    2 assets, 110 MB in all, through a buffer of 1 GB

    drive     head start  stalls  set by
    100 MB/s    2,025 ms       1  music

    Late at 100 MB/s with a loading screen of 250 ms:
    needed at   late by     stall  asset
         0 ms  1,775 ms  1,775 ms  music
     1,500 ms    250 ms         -  terrain

    """
  expect_summary(list, "-d 100MB/s -b 1GB -l 2.5e2", summary)
}

test "a time may have any number of decimal places" {
  list = """
    name,size,unpack_ms,needed_ms
    hud,2MB,0.30000000000000004,16.666666666666668
    sky,2MB,0.7000000000000001,33.333333333333336
    """
  summary = """
    2 assets, 4 MB in all, through a buffer of 64 MB

    drive     head start  stalls  set by
    100 MB/s        8 ms       2  sky

    Late at 100 MB/s with no loading screen:
       needed at  late by  stall  asset
    16.666667 ms     4 ms   4 ms  hud
    33.333333 ms     8 ms   4 ms  sky

    """
  expect_summary(list, "-d 100MB/s -b 64MB", summary)
}

test "the rounded time is the one that decides what's late" {
  list = header + "a,0,5.00000049999999999999,5\nb,0,0.0000005,5\nc,0,0,5.0000005\n"
  summary = """
    3 assets, 0 B in all, through a buffer of 64 MB

    drive     head start  stalls  set by
    100 MB/s        1 ms       1  b

    Late at 100 MB/s with no loading screen:
    needed at  late by  stall  asset
         5 ms     1 ms   1 ms  b

    """
  expect_summary(list, "-d 100MB/s -b 64MB", summary)
}

test "a time below zero is refused, even if it would round to zero" {
  with_tool(() => {
    expect run_command("- -d 100MB/s -b 1GB", input: header + "terrain,100MB,-0.0000001,0\n")
      == refusal(2, "unpack_ms: can't be negative, on line 2")
  })
}

const too_long = "can't be over 9223372036854.775807 ms"

test "a time that's too long is told the limit" {
  with_tool(() => {
    expect run_command("level.csv -d 100MB/s -b 1GB -l 999999999999999")
      == refusal(2, "--loading-screen {too_long} (see --help)")
    expect run_command("- -d 100MB/s -b 1GB", input: header + "terrain,100MB,0,1e999999999\n")
      == refusal(2, "needed_ms: {too_long}, on line 2")
  })
}

// The list's one asset takes so long to read that it's always late, so its time is printed.
fn run_with_time(place: Str, time: Str) -> CommandResult {
  unpack = if place == "unpack_ms" { time } else { "0" }
  needed = if place == "needed_ms" { time } else { "0" }
  screen = if place == "--loading-screen" { time } else { "0" }
  list = header + "a,1TB,{unpack},{needed}"
  run_command("- -d 1 -b 1TB '--loading-screen={screen}' -o c.svg", input: list)
}

fn expect_read_as(time: Str, meaning: Meaning) {
  with_tool(() => match meaning {
    :nanoseconds(nanoseconds) => {
      shown = "{written_ms(nanoseconds).without_trailing_zeros().with_commas()} ms"
      screen = if nanoseconds == 0 { "no loading screen" } else { "a loading screen of {shown}" }
      expect run_with_time("--loading-screen", time).stdout.contains(" with {screen}:\n")
      expect run_with_time("needed_ms", time).stdout.lines()[7].trim().starts_with(shown)

      // An unpacking time is never printed by itself.
      expect assets.parse(header + "a,0,{time},0")[0].unpack.units == nanoseconds
    }
    :negative => expect_time_refused(time, "can't be negative", joint: ": ")
    :too_long => expect_time_refused(time, too_long)
  })
}

// `joint` comes between the option's name and the reason.
fn expect_time_refused(time: Str, reason: Str, joint: Str = " ") {
  for column in ["unpack_ms", "needed_ms"] {
    expect run_with_time(column, time) == refusal(2, "{column}: {reason}, on line 2")
  }

  expect run_with_time("--loading-screen", time)
    == refusal(2, "--loading-screen{joint}{reason} (see --help)")
}

test "a time in any spelling is rounded, or refused for its own reason" (seed: u64) {
  spelling = spellings.varied(seed)
  expect_read_as(spelling.text, spelling.meaning)
}

test "a time at an edge, or with a huge exponent, gets its exact answer" {
  huge = each("999999999", "9223372036854775807", "9".repeat(40))
  expect_read_as("1e{huge}", :too_long)
  expect_read_as("1.5e-{huge}", :nanoseconds(0))
  expect_read_as("-0.0e{huge}", :nanoseconds(0))
  expect_read_as("-1e{huge}", :negative)
  expect_read_as("-1e-{huge}", :negative)
  expect_read_as("-0.0", :nanoseconds(0))
  expect_read_as("5e-7", :nanoseconds(1))
  expect_read_as("9e-8", :nanoseconds(0))
  expect_read_as("9223372036854.77580749", :nanoseconds(Int.max_value()))
  expect_read_as("9223372036854.7758075", :too_long)
}

test "a time that isn't a number is told so" {
  time = each("", "nan", "inf", "-inf", ".", "-", "e3", "1e", "1e+", "1e1.5", "1.2.3", "5ms", "１")
  with_tool(() => expect_time_refused(time, "must be a number, such as 16.5 or 1e3"))
}
