// Where the chart and the saved list may go, and what's left when they can't be written. Pipes,
// descriptors and links are tried by the scripts in test/.
import server/scenarios { CommandResult, read_file, run_command, start_command, write_file }
import ../main { refusal, with_tool }
import ./lists { better_order, level, poor_order, rows_in_order, two_rows }

with scenarios

test "the chart is printed, or saved if there's a file for it" {
  with_tool(() => {
    printed = run_command("level.csv -d 100MB/s -b 80MB")
    expect printed.exit_code == 0 and printed.stderr == ""
    expect printed.stdout.starts_with("<svg ") and printed.stdout.contains(">Head start 201 ms<")
    expect run_command("level.csv -d 100MB/s -b 80MB -o c.svg").exit_code == 0
    expect read_file("c.svg") == printed.stdout
    expect run_command("level.csv -d 100MB/s -b 80MB -n 1").stdout.contains("and 1 more late asset")
  })
}

test "a chart that can't be saved is reported, and never replaces the list" {
  with_tool(() => {
    command = "level.csv -d 1GB/s -b 1GB -o"
    expect run_command("{command} no/c.svg") == refusal(3, "\"no/c.svg\": no such file or folder")
    expect run_command("{command} ./level.csv")
      == refusal(2, "--out would overwrite the list of assets")
    expect read_file("level.csv") == level
  })
}

// Nothing should be written here, so stet notes that no write was interrupted.
test "the list survives, however it's given and whatever fails" {
  list = each("level.csv", "./level.csv", "-")
  out = each("level.csv", "./level.csv")
  with_tool(() => simulate(() => {
    expect run_command("{list} -d 1GB/s -b 1GB -o {out}", input: level).exit_code != 0
    expect read_file("level.csv") == level
  }))
}

test "the saved list never replaces the list, however it's given" {
  list = each("level.csv", "./level.csv", "-")
  with_tool(() => {
    expect run_command("{list} -d 1GB/s -b 1GB -o c.svg --reorder level.csv", input: level)
      == refusal(2, "--reorder would overwrite the list of assets")
    expect read_file("level.csv") == level and read_file("c.svg") is none
  })
}

test "a list on standard input doesn't keep another file from being replaced" {
  with_tool(() => {
    write_file("c.svg", "x".repeat(each(0, level.size)))
    expect run_command("- -d 1GB/s -b 1GB -o c.svg", input: level).exit_code == 0
    expect read_file("c.svg") == run_command("level.csv -d 1GB/s -b 1GB").stdout
  })
}

test "a list that's named as an ordinary file may be saved over a copy of it" {
  summary = """
    2 assets, 101 MB in all, through a buffer of 1 GB

    drive     head start  stalls  set by
    100 MB/s    1,010 ms       1  a

    drive     as given  by need  floor
    100 MB/s  1,010 ms    10 ms  10 ms
    Saved the order by need.

    Late at 100 MB/s with no loading screen:
    needed at   late by     stall  asset
         0 ms  1,010 ms  1,010 ms  a

    """
  with_tool(() => {
    write_file("list.csv", two_rows)
    write_file("copy.csv", two_rows)
    expect run_command("list.csv -d 100MB/s -b 1GB -o chart.svg --reorder copy.csv")
      == CommandResult { stdout: summary }
    expect read_file("list.csv") == two_rows
    expect read_file("copy.csv") == rows_in_order(two_rows, [1, 0])
  })
}

test "the saved list doesn't share the chart's file, whether or not that exists" {
  saved = each("c.svg", "./c.svg")
  with_tool(() => {
    if each(false, true) { write_file("c.svg", "an earlier chart") }
    before = read_file("c.svg")
    expect run_command("level.csv -d 100MB/s -b 64MB -o c.svg --reorder {saved}")
      == refusal(2, "--reorder and --out can't be the same file")
    expect read_file("c.svg") == before
  })
}

test "a list that can't be saved is reported, and no chart is made" {
  out = each("", "-o c.svg")
  with_tool(() => {
    expect run_command("level.csv -d 1GB/s -b 1GB {out} --reorder no/new.csv")
      == refusal(3, "\"no/new.csv\": no such file or folder")
    expect read_file("c.svg") is none
  })
}

test "an earlier chart is replaced whole, or not at all" {
  with_tool(() => {
    write_file("c.svg", "an earlier chart")
    scenarios.check_all_or_nothing("level.csv -d 1GB/s -b 1GB -o c.svg")
  })
}

test "an earlier saved list is replaced whole, or not at all" {
  command = "- -d 100MB/s -b 128MB {each("", "-o c.svg")} --reorder new.csv"
  with_tool(() => {
    write_file("new.csv", "an earlier list")
    scenarios.check_all_or_nothing(command, input: poor_order, ignored_files: ["c.svg"])
  })
}

test "a reader that goes away ends the tool with 141" {
  with_tool(() => {
    process = start_command("level.csv -d 1GB/s -b 1GB")
    process.close_output()
    expect process.wait_for_exit(1m) == 141
  })
}

test "the list is saved even if the chart's reader goes away" {
  with_tool(() => {
    write_file("level.csv", poor_order)
    process = start_command("level.csv -d 100MB/s -b 128MB --reorder new.csv")
    process.close_output()
    expect process.wait_for_exit(1m) == 141
    expect read_file("new.csv") == better_order
  })
}
