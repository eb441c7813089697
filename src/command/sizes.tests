// How the command reads sizes and speeds, in the list and in the options.
import server/scenarios { CommandResult, read_file, run_command }
import ../main { expect_summary, refusal, with_tool }
import ./lists { header }

with scenarios

const bits = "looks like bits, but bytes are wanted, as in MB or MiB"

test "a speed or a size in bits is refused, and makes no chart" {
  with_tool(() => {
    list = header + "terrain,100MB,0,0\n"
    expect run_command("- -d 750MB/s -d 6Gb/s -b 1GB -o c.svg", input: list)
      == refusal(2, "--drive: {bits} (see --help)")
    expect run_command("- -d 100MB/s -b 1GB -o c.svg", input: list + "music,8 Mib,0,500\n")
      == refusal(2, "size: {bits}, on line 3")
    expect read_file("c.svg") is none
  })
}

test "other spellings of a unit mean bytes" {
  list = header + "terrain,100mb,0,0\nmusic,50000kB,0,1200\n"
  summary = """
    2 assets, 150 MB in all, through a buffer of 1 GiB

    drive     head start  stalls  set by
    100 MB/s    1,000 ms       1  terrain
    200 MB/s      500 ms       1  terrain

    Late at 100 MB/s with no loading screen:
    needed at   late by     stall  asset
         0 ms  1,000 ms  1,000 ms  terrain
     1,200 ms    300 ms         -  music

    Late at 200 MB/s with no loading screen:
    needed at  late by   stall  asset
         0 ms   500 ms  500 ms  terrain

    """
  expect_summary(list, "-d 100mb/s -d 200MB/S -b 1gib", summary)
}

// Runs the tool with this amount in one place, and amounts that always work in the others.
fn run_with_amount(place: Str, amount: Str) -> CommandResult {
  size = if place == "size" { amount } else { "1" }
  drive = if place == "--drive" { amount } else { "1" }
  buffer = if place == "--buffer" { amount } else { "{Int.max_value()}" }
  run_command("- -d '{drive}' -b '{buffer}'", input: header + "a,{size},0,0")
}

test "in every place and mix of cases, a unit is bytes or is refused as bits" {
  (power, prefix) = each((0, ""), (1, "k"), (2, "m"), (3, "g"), (4, "t"), (5, "p"))
  (base, infix) = if power == 0 { (1, "") } else { each((1000, ""), (1024, "i"), (1024, "I")) }
  first = each(prefix.lower_ascii(), prefix.upper_ascii())
  last = each("", "b", "B")
  (place, rate) =
    each(("size", ""), ("--buffer", ""), ("--drive", ""), ("--drive", "/s"), ("--drive", "/S"))

  // An exponent's E is no part of the unit.
  amount = "{each("3", "3. ", "0.3E1")}{first}{infix}{last}{rate}"
  with_tool(() => {
    expected = if first == prefix or last != "b" {
      plain = run_with_amount(place, "{3 * base.pow(power)}")
      expect plain.exit_code == 0
      plain
    } else if place == "size" {
      refusal(2, "size: {bits}, on line 2")
    } else {
      refusal(2, "{place}: {bits} (see --help)")
    }

    expect run_with_amount(place, amount) == expected
  })
}

test "a fraction of a byte is dropped from a size in kB" {
  summary = """
    1 asset, 1.536 kB in all, through a buffer of 1.536 kB

    drive   head start  stalls  set by
    1 kB/s    1,536 ms       1  font

    Late at 1 kB/s with a loading screen of 1,535 ms:
    needed at  late by  stall  asset
         0 ms     1 ms   1 ms  font

    """
  expect_summary(header + "font,1.5365kB,0,0\n", "-d 1kB/s -b 1536 -l 1535", summary)
}

test "a fraction is refused in bytes, if it leaves nothing, or with too many digits" {
  size = each("1536.5", "1536.5B", "0.0001kB", "1.17737483978271484375MiB")
  with_tool(() => {
    expect run_command("- -d 1kB/s -b 64MB -o c.svg", input: header + "font,{size},0,0\n")
      == refusal(2, "size: must be a size, such as 4096, 12.5MB or 64MiB, on line 2")
    expect read_file("c.svg") is none
  })
}

test "a speed in bytes can't have a fraction" {
  with_tool(() => {
    expect run_command("level.csv -d 83333333.33 -b 64MB")
      == refusal(2, "--drive must be a speed above zero, such as 100MB/s (see --help)")
  })
}
