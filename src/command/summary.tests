// Worked examples of the summary.
import server/scenarios { CommandResult, run_command }
import ../main { expect_summary, saved_chart, summary_of, with_tool }
import ./lists { header, level }

with scenarios

test "drives are compared, and late assets are named" {
  summary = """
    3 assets, 80 MB in all, through a buffer of 80 MB

    drive     head start  stalls  set by
    100 MB/s      201 ms       2  boss
    1 GB/s         30 ms       1  menu

    Late at 100 MB/s with no loading screen:
    needed at  late by   stall  asset
         0 ms   120 ms  120 ms  menu
       650 ms   201 ms   81 ms  boss

    Late at 1 GB/s with no loading screen:
    needed at  late by  stall  asset
         0 ms    30 ms  30 ms  menu

    """
  with_tool(() => {
    expect run_command("level.csv -d 100MB/s -d 1GB/s -b 80MB -o c.svg")
      == CommandResult { stdout: summary }
  })
}

test "a loading screen as long as the head start leaves nothing late" {
  with_tool(() => {
    options = "-d 100MB/s -b 80MB --loading-screen"
    expect summary_of(level, "{options} 200").ends_with("1 ms   1 ms  boss\n")
    expect summary_of(level, "{options} 201").lines().size == 4
  })
}

test "the chart gives the buffer's cost, and the summary doesn't" {
  list = header + "grass,1MB,8,0\nrock,1MB,8,0\nsand,1MB,8,0\n"
  summary = """
    3 assets, 3 MB in all, through a buffer of 1 MB

    drive     head start  stalls  set by
    100 MB/s       54 ms       1  sand

    Late at 100 MB/s with no loading screen:
    needed at  late by  stall  asset
         0 ms    18 ms      -  grass
         0 ms    36 ms      -  rock
         0 ms    54 ms  54 ms  sand

    """
  with_tool(() => {
    expect summary_of(list, "-d 100MB/s -b 1MB") == summary
    expect saved_chart().contains(">The buffer adds 16 ms to the load<")
  })
}

test "assets that just fill the buffer, and arrive just as they're needed, need no head start" {
  list = header + "terrain,64MB,60,700\nmusic,64MB,0,1340\n"
  summary = """
    2 assets, 128 MB in all, through a buffer of 64 MB

    drive     head start  stalls  set by
    100 MB/s        0 ms       0  -

    """
  expect_summary(list, "-d 100MB/s -b 64MB", summary)
}

test "each listed stall is rounded up, so together they can pass the head start" {
  list = header + "grass,101kB,0,0\nrock,101kB,0,1\nsand,101kB,0,2\nmoss,101kB,0,3\n"
  summary = """
    4 assets, 404 kB in all, through a buffer of 64 MB

    drive     head start  stalls  set by
    100 MB/s        2 ms       4  moss

    Late at 100 MB/s with no loading screen:
    needed at  late by  stall  asset
         0 ms     2 ms   2 ms  grass
         1 ms     2 ms   1 ms  rock
         2 ms     2 ms   1 ms  sand
         3 ms     2 ms   1 ms  moss

    """
  expect_summary(list, "-d 100MB/s -b 64MB", summary)
}
