// Worked examples of --top.
import server/scenarios { CommandResult, read_file, run_command }
import ../main { expect_summary, summary_of, with_tool }
import ./lists { better_order, header, mostly_late, poor_order, rows_in_order }

with scenarios

test "--top keeps the asset that sets the head start, and then the longest stall" {
  summary = """
    7 assets, 170 MB in all, through a buffer of 64 MB

    drive     head start  stalls  set by
    100 MB/s      650 ms       3  storm

    Late at 100 MB/s with no loading screen:
    needed at  late by   stall  asset
         0 ms   500 ms  500 ms  hero
       950 ms   650 ms   50 ms  storm
    and 4 more late assets

    """
  expect_summary(mostly_late, "-d 100MB/s -b 64MB --top 2", summary)
}

test "--top cuts each drive's table by itself" {
  summary = """
    7 assets, 170 MB in all, through a buffer of 64 MB

    drive     head start  stalls  set by
    100 MB/s      650 ms       3  storm
    400 MB/s      125 ms       1  hero
    1 GB/s         50 ms       0  hero

    Late at 100 MB/s with a loading screen of 50 ms:
    needed at  late by   stall  asset
         0 ms   450 ms  450 ms  hero
       700 ms   550 ms  100 ms  crowd
       950 ms   600 ms   50 ms  storm
     1,000 ms   350 ms       -  market
    and 2 more late assets

    Late at 400 MB/s with a loading screen of 50 ms:
    needed at  late by  stall  asset
         0 ms    75 ms  75 ms  hero

    """
  expect_summary(mostly_late, "-d 100MB/s -d 400MB/s -d 1000MB/s -b 64MB -l 50 --top 4", summary)
}

test "a table that just fits in --top has no line for the rest" {
  summary = """
    7 assets, 170 MB in all, through a buffer of 64 MB

    drive     head start  stalls  set by
    100 MB/s      650 ms       3  storm

    Late at 100 MB/s with no loading screen:
    needed at  late by   stall  asset
         0 ms   100 ms       -  hud
         0 ms   500 ms  500 ms  hero
       600 ms   200 ms       -  docks
       700 ms   600 ms  100 ms  crowd
       950 ms   650 ms   50 ms  storm
     1,000 ms   400 ms       -  market

    """
  expect_summary(mostly_late, "-d 100MB/s -b 64MB --top 6", summary)
}

test "--top gives a tie to the row that's higher in the full table" {
  list = """
    name,size,unpack_ms,needed_ms
    sky,10MB,0,0
    sea,10MB,0,100
    sand,10MB,0,0
    ship,10MB,0,300
    """
  summary = """
    4 assets, 40 MB in all, through a buffer of 64 MB

    drive     head start  stalls  set by
    100 MB/s      300 ms       1  sand

    Late at 100 MB/s with no loading screen:
    needed at  late by   stall  asset
         0 ms   100 ms       -  sky
         0 ms   300 ms  300 ms  sand
    and 2 more late assets

    """
  expect_summary(list, "-d 100MB/s -b 64MB --top 2", summary)
}

test "the columns fit the rows that --top keeps, and the tables of drives stay whole" {
  list = """
    name,size,unpack_ms,needed_ms
    boss music,100MB,50,5000
    shaders,10MB,100,0
    terrain,50MB,100,500
    hero,30MB,60,16.5
    """
  summary = """
    4 assets, 190 MB in all, through a buffer of 128 MB

    drive     head start  stalls  set by
    100 MB/s    1,944 ms       2  hero

    drive     as given  by need   floor
    100 MB/s  1,944 ms   500 ms  460 ms
    Saved the order by need.

    Late at 100 MB/s with no loading screen:
    needed at   late by   stall  asset
      16.5 ms  1,944 ms  744 ms  hero
    and 2 more late assets

    """
  saved = rows_in_order(list, [1, 3, 2, 0])
  expect_summary(list, "-d 100MB/s -b 128MB --reorder new.csv --top 1", summary, saved)
}

test "one asset that's left out is singular, and a large count has commas" {
  (top, last_line) = each((1483, "and 1 more late asset"), (1, "and 1,483 more late assets"))
  with_tool(() => {
    summary = summary_of(header + "a,1,0,0\n".repeat(1484), "-d 1 -b 1 --top {top}")
    expect summary.lines()[7 + top..] == [last_line]
  })
}

// Before rounding, a's stall is longer than b's, and d is later than c.
test "--top compares the figures as they're printed" {
  list = header + "a,0,1.9,0\nb,0,2.2,1\nc,0,0,2.9\nd,0,0.8,3\ne,0,99,4"
  (top, kept) = each((1, "e"), (2, "b e"), (3, "a b e"), (4, "a b c e"))
  with_tool(() => {
    lines = summary_of(list, "-d 1 -b 1 --top {top}").lines()
    expect lines[7..lines.size - 1].map(row => row.last_bytes(1)).join(" ") == kept
  })
}

test "--top changes neither the chart nor the saved list, nor --names the summary" {
  command = "- -d 100MB/s -d 500MB/s -b 128MB --reorder new.csv"
  with_tool(() => {
    picture = run_command(command, input: poor_order).stdout
    expect run_command("{command} --top 1", input: poor_order) == CommandResult { stdout: picture }

    cut = run_command("{command} -o c.svg --top 1", input: poor_order)
    expect cut.stdout.contains("\nand 1 more late asset\n")
    expect read_file("c.svg") == picture and read_file("new.csv") == better_order

    expect run_command("{command} -o c.svg --top 2 -n 1", input: poor_order)
      == run_command("{command} -o c.svg", input: poor_order)
  })
}
