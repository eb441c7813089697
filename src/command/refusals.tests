// Options and lists that the command refuses, and what it says about them.
import server/scenarios { CommandResult, read_file, run_command, write_file }
import ../main { refusal, with_tool }
import ./lists { header, level, mostly_late, two_rows }

with scenarios

test "a wrong option is refused by name" {
  (options, name) = each(
    ("-b 1GB", "--drive"),
    ("-b 1GB -d 0", "--drive"),
    ("-d 1GB/s", "--buffer"),
    ("-d 1GB/s -b 1GB -n 0", "--names"),
    ("-d 1GB/s -b 1GB -l -1", "--loading-screen"),
  )
  with_tool(() => {
    run = run_command("level.csv {options}")
    expect run.exit_code == 2 and run.stdout == ""
    expect run.stderr.lines()[0].contains(name)
  })
}

test "the help gives the least value that --names takes" {
  with_tool(() => {
    expect run_command("--help").stdout.contains("in each panel (at least 1) (16 by default)")
  })
}

test "--top has to be a whole number, at least 1" {
  top = each("0", "-1", "1.5", "all", "''", "")
  with_tool(() => {
    run = run_command("- -d 100MB/s -b 64MB -o c.svg --top {top}", input: mostly_late)
    expect run.exit_code == 2 and run.stdout == "" and run.stderr.contains("--top")
    expect read_file("c.svg") is none
  })
}

test "a second buffer or loading screen is refused" {
  (options, name) = each(
    ("-d 80MB/s -b 192MB -d 150MB/s --buffer 1GB", "--buffer"),
    ("-d 100MB/s -b 1GB --loading-screen 500 --loading-screen 500", "--loading-screen"),
  )
  with_tool(() => {
    write_file("list.csv", two_rows)
    expect run_command("list.csv {options} -o chart.svg")
      == refusal(2, "{name} was given twice (see --help)")
    expect read_file("chart.svg") is none
  })
}

test "only --drive may be repeated, in any spelling and with any value" {
  (short, long) = each(
    ("-d", "--drive"),
    ("-b", "--buffer"),
    ("-l", "--loading-screen"),
    ("-n", "--names"),
    ("-o", "--out"),
    ("--reorder", "--reorder"),
    ("--top", "--top"),
  )

  // These values suit every option, as a number or as a file's name.
  repeats = "{each(short, long)} 7 {each("{short} ", "{long} ", "{long}=")}{each(7, 8)}"
  others = [("--drive", "1"), ("--buffer", "1"), ("--out", "c.svg"), ("--reorder", "new.csv")]
    .filter(((name, _)) => name != long)
    .map(((name, value)) => "{name} {value}")
  with_tool(() => {
    run = run_command("- {repeats} {others.join(" ")}", input: header + "a,1,0,0")
    if long == "--drive" {
      expect run.exit_code == 0 and run.stdout.count("\nLate at ") == 2
    } else {
      expect run == refusal(2, "{long} was given twice (see --help)")
      expect ["7", "8", "c.svg", "new.csv"].all(file => read_file(file) is none)
    }
  })
}

test "a list that can't be read is refused" {
  with_tool(() => {
    command = "x -d 1GB/s -b 1GB"
    expect run_command(command) == refusal(2, "\"x\": no such file or folder")
    write_file("x", [0xff, 0xfe])
    expect run_command(command) == refusal(2, "the list isn't UTF-8 text")
    write_file("x", "{level}\nend,1,1,-1")
    expect run_command(command) == refusal(2, "needed_ms: can't be negative, on line 5")
  })
}

test "every asset that's too large for the buffer is named" {
  stderr = """
    loadchart: town is too large: it's 40 MB, and the buffer holds 29.999999 MB
    loadchart: boss is too large: it's 30 MB, and the buffer holds 29.999999 MB

    """
  with_tool(() => {
    expect run_command("level.csv -d 1GB/s -b 29999999") == CommandResult { exit_code: 1, stderr }
    expect run_command("level.csv -d 1GB/s -b 40MB").exit_code == 0
  })
}

test "too-large assets are named in order, with repeats, and no chart is made" {
  list = "name,size,unpack_ms,needed_ms\nz,11,0,0\nfits,10,0,0\na,12,0,0\nz,11,0,0"
  stderr = """
    loadchart: z is too large: it's 11 B, and the buffer holds 10 B
    loadchart: a is too large: it's 12 B, and the buffer holds 10 B
    loadchart: z is too large: it's 11 B, and the buffer holds 10 B

    """
  with_tool(() => {
    expect run_command("- -d 1 -b 10 -o c.svg", input: list)
      == CommandResult { exit_code: 1, stderr }
    expect read_file("c.svg") is none
  })
}

test "every asset that's too large is named, even with --top" {
  with_tool(() => {
    run = run_command("level.csv -d 1GB/s -b 1MB -o c.svg --top 1")
    expect run.exit_code == 1 and run.stderr.lines().size == 3
    expect run == run_command("level.csv -d 1GB/s -b 1MB -o c.svg")
  })
}

test "an asset that's one byte too large is named though --top is 1, and no chart is made" {
  list = header + "hud,1MB,0,0\nterrain,80MB,0,0\nmusic,64MB,0,900\nboss,64000001,0,5000\n"
  stderr = """
    loadchart: terrain is too large: it's 80 MB, and the buffer holds 64 MB
    loadchart: boss is too large: it's 64.000001 MB, and the buffer holds 64 MB

    """
  with_tool(() => {
    expect run_command("- -d 100MB/s -b 64MB -o c.svg --top 1", input: list)
      == CommandResult { exit_code: 1, stderr }
    expect read_file("c.svg") is none
  })
}
