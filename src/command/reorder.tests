// Worked examples of --reorder.
import server/scenarios { CommandResult, read_file, run_command }
import ../main { expect_summary, refusal, summary_of, with_tool }
import ./lists { better_order, poor_order, rows_in_order }

with scenarios

test "a better order is saved, with or without --out" {
  out = each("", "-o c.svg")
  with_tool(() => {
    run = run_command("- -d 100MB/s -b 128MB {out} --reorder new.csv", input: poor_order)
    expect run.exit_code == 0 and run.stderr == ""
    expect run.stdout.ends_with("</svg>\n") == (out == "")
    expect read_file("new.csv") == better_order
  })
}

test "the summary compares the orders, and the saved list can be run" {
  summary = """
    5 assets, 210 MB in all, through a buffer of 128 MB

    drive     head start  stalls  set by
    100 MB/s    2,160 ms       1  hero
    500 MB/s      550 ms       1  hero

    drive     as given  by need   floor
    100 MB/s  2,160 ms   700 ms  640 ms
    500 MB/s    550 ms   220 ms  220 ms
    Saved the order by need.

    Late at 100 MB/s with no loading screen:
    needed at   late by     stall  asset
         0 ms  2,160 ms  2,160 ms  hero
       500 ms  1,400 ms         -  terrain

    Late at 500 MB/s with no loading screen:
    needed at  late by   stall  asset
         0 ms   550 ms  550 ms  hero

    """
  next_summary = """
    5 assets, 210 MB in all, through a buffer of 128 MB

    drive    head start  stalls  set by
    10 MB/s   16,150 ms       3  boss music

    Late at 10 MB/s with no loading screen:
    needed at    late by     stall  asset
         0 ms   6,060 ms  6,060 ms  hero
       500 ms  10,600 ms  4,540 ms  terrain
     3,000 ms      40 ms         -  skin
     5,000 ms  16,150 ms  5,550 ms  boss music

    """
  with_tool(() => {
    expect summary_of(poor_order, "-d 100MB/s -d 500MB/s -b 128MB --reorder new.csv") == summary
    expect run_command("new.csv -d 10MB/s -b 128MB -o c.svg")
      == CommandResult { stdout: next_summary }
  })
}

test "an order that harms one drive isn't saved" {
  list = """
    name,size,unpack_ms,needed_ms
    navigation,10MB,1000,200
    terrain,100MB,10,0

    """
  summary = """
    2 assets, 110 MB in all, through a buffer of 128 MB

    drive     head start  stalls  set by
    100 MB/s    1,110 ms       1  terrain
    900 MB/s    1,022 ms       1  terrain

    drive     as given   by need     floor
    100 MB/s  1,110 ms  1,900 ms  1,010 ms
    900 MB/s  1,022 ms    923 ms    822 ms
    Saved the order as given.

    Late at 100 MB/s with no loading screen:
    needed at   late by     stall  asset
         0 ms  1,110 ms  1,110 ms  terrain
       200 ms    900 ms         -  navigation

    Late at 900 MB/s with no loading screen:
    needed at   late by     stall  asset
         0 ms  1,022 ms  1,022 ms  terrain
       200 ms    812 ms         -  navigation

    """
  expect_summary(list, "-d 100MB/s -d 900MB/s -b 128MB --reorder new.csv", summary, saved: list)
}

test "an order that gains nothing isn't saved" {
  list = """
    name,size,unpack_ms,needed_ms
    sky,1MB,0,1000
    hud,1MB,0.25,16.666666666666668

    """
  summary = """
    2 assets, 2 MB in all, through a buffer of 64 MB

    drive     head start  stalls  set by
    300 MB/s        0 ms       0  -

    drive     as given  by need  floor
    300 MB/s      0 ms     0 ms   0 ms
    Saved the order as given.

    """
  expect_summary(list, "-d 300MB/s -b 64MB --reorder new.csv", summary, saved: list)
}

test "a repeated name brings forward only the earlier rows that have it" {
  list = """
    name,size,unpack_ms,needed_ms,after
    rock,10MB,0,9000,
    music,60MB,0,8000,
    rock,20MB,300,7000,
    moss,10MB,0,6000,
    cliff,50MB,0.5,100, rock ; moss;
    rock,40MB,0,5000,

    """
  summary = """
    6 assets, 190 MB in all, through a buffer of 64 MB

    drive     head start  stalls  set by
    100 MB/s    1,601 ms       1  cliff

    drive     as given   by need   floor
    100 MB/s  1,601 ms  1,001 ms  800 ms
    Saved the order by need.

    Late at 100 MB/s with a loading screen of 1,000 ms:
    needed at  late by   stall  asset
       100 ms   601 ms  601 ms  cliff

    """
  expect_summary(
    list,
    "-d 100MB/s -b 64MB -l 1000 --reorder new.csv",
    summary,
    saved: rows_in_order(list, [0, 2, 3, 4, 5, 1]),
  )
}

test "the chart says that the floor is for orders that keep the dependencies" {
  list = "name,size,unpack_ms,needed_ms,after\nc,50MB,0,9000,\nb,100MB,0,5000,\na,1MB,0,0,b\n"
  with_tool(() => {
    picture = run_command("- -d 100MB/s -b 1GB --reorder new.csv", input: list).stdout
    expect picture.contains(">Floor 1,010 ms, which no order that keeps the dependencies can beat<")

    beaten = run_command("- -d 100MB/s -b 1GB", input: rows_in_order(list, [2, 1, 0])).stdout
    expect beaten.contains(">Head start 10 ms<")
  })
}

const depends_on_later_row = """
  name,size,unpack_ms,needed_ms,after
  sky,10MB,0,0,
  hero,30MB,0,0,skin
  skin,20MB,0,900,
  """

test "a list that's refused leaves neither file" {
  with_tool(() => {
    command = "- -d 100MB/s -b 64MB -o c.svg --reorder new.csv"
    expect run_command(command, input: depends_on_later_row)
      == refusal(2, "after: no earlier row is named \"skin\", on line 3")
    expect run_command(command, input: poor_order)
      == refusal(1, "boss music is too large: it's 100 MB, and the buffer holds 64 MB")
    expect read_file("c.svg") is none and read_file("new.csv") is none
  })
}

test "without --reorder, the after column is ignored" {
  summary = """
    3 assets, 60 MB in all, through a buffer of 64 MB

    drive     head start  stalls  set by
    100 MB/s      400 ms       0  hero

    """
  expect_summary(depends_on_later_row, "-d 100MB/s -b 64MB -l 400", summary)
}

test "a misspelled after column is ignored, so its dependencies aren't kept" {
  list = "name,size,unpack_ms,needed_ms,aftr\nb,100MB,0,5000,\na,1MB,0,0,b\n"
  summary = """
    2 assets, 101 MB in all, through a buffer of 1 GB

    drive     head start  stalls  set by
    100 MB/s    1,010 ms       1  a

    drive     as given  by need  floor
    100 MB/s  1,010 ms    10 ms  10 ms
    Saved the order by need.

    Late at 100 MB/s with no loading screen:
    needed at   late by     stall  asset
         0 ms  1,010 ms  1,010 ms  a

    """
  expect_summary(list, "-d 100MB/s -b 1GB --reorder new.csv", summary, rows_in_order(list, [1, 0]))
}

test "x;y in after means two names, even if a row is named x;y" {
  list = """
    name,size,unpack_ms,needed_ms,after
    x,1MB,0,9000,
    y,1MB,0,9000,
    x;y,100MB,0,9000,
    z,1MB,0,0,x;y
    """
  with_tool(() => {
    _ = summary_of(list, "-d 100MB/s -b 1GB --reorder new.csv")
    expect read_file("new.csv") == rows_in_order(list, [0, 1, 3, 2])
  })
}
