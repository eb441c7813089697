// These tests run the real main on a simulated machine.
import server/scenarios { CommandResult, read_file, run_command, start_command, write_file }
import ./chart/reading { between }
import ./chart/strict_xml
import ./command/lists {
  better_order, header, level, mostly_late, poor_order, rows_in_order, two_rows,
}
import ./model
import ./samples { LinkedTrial, Trial, written_ms }

const harbor: [u8] = embed "../examples/harbor.csv"

pub fn with_tool(scene: fn()) {
  scenarios.run(main, autostart: false, files: [("level.csv", level)], scene)
}

pub fn refusal(exit_code: u8, message: Str) -> CommandResult {
  CommandResult { exit_code, stderr: "loadchart: {message}\n" }
}

test "drives are compared, and late assets are named" with scenarios {
  summary = """
    3 assets, 80 MB in all, through a buffer of 80 MB

    drive     head start  stalls  set by
    100 MB/s      201 ms       2  boss
    1 GB/s         30 ms       1  menu

    Late at 100 MB/s with no loading screen:
    needed at  late by   stall  asset
         0 ms   120 ms  120 ms  menu
       650 ms   201 ms   81 ms  boss

    Late at 1 GB/s with no loading screen:
    needed at  late by  stall  asset
         0 ms    30 ms  30 ms  menu

    """
  with_tool(() => {
    expect run_command("level.csv -d 100MB/s -d 1GB/s -b 80MB -o c.svg")
      == CommandResult { stdout: summary }
  })
}

// Returns the summary's lines as the model words them, without commas or padding.
fn plain_lines(summary: Str) -> List<Text> {
  summary.replace(",", "").lines().map(line => line.words().list().join(" "))
}

// There's a trial for each of the chart's panels.
fn expect_buffer_costs(picture: Str, trials: [Trial]) {
  panels = between(picture.replace(",", ""), "<g class='panel'", "<g class='row-title'")
  expect panels.size == trials.size
  for at, panel in panels {
    said = between(panel, ">The buffer adds ", " to the load<")
    expect said.size <= 1 and said.first() == model.buffer_cost(trials[at])
  }
}

fn expect_as_predicted(trial: Trial) {
  expected = model.predict(trial)
  options = "-d {trial.speed} -b {trial.buffer} -l {written_ms(trial.screen)}"
  with_tool(() => {
    run = run_command("- {options} -o c.svg", input: trial.csv())
    expect run.exit_code == 0 and run.stderr == ""
    lines = plain_lines(run.stdout)
    expect lines[3].ends_with("/s {expected.head_start} {expected.stall_count} {expected.set_by}")
    expect lines[min(7, lines.size)..] == expected.late_rows

    picture = (read_file("c.svg") else panic("it was saved")).replace(",", "")
    expect picture.contains(">Head start {expected.head_start}<")
    expect picture.contains(" {expected.stalled} in all<") == (expected.stall_count > 0)
    expect_buffer_costs(picture, [trial])
  })
}

test "the summary and the chart's figures match an exact model" (seed: u64) with scenarios {
  expect_as_predicted(samples.varied(seed))
}

test "they match it with every number at either of its limits" with scenarios {
  expect_as_predicted(samples.each_extreme())
}

test "the README's example gives the figures that it shows" with scenarios {
  with_tool(() => {
    run = run_command("- -d 80MB/s -d 150MB/s -d 500MB/s -b 192MB -o c.svg", input: harbor)
    expect run.stdout.lines()[3..6] == [
      "80 MB/s     5,230 ms       7  ocean simulation",
      "150 MB/s    1,824 ms       3  ocean simulation",
      "500 MB/s      716 ms       1  docks terrain",
    ]
  })
}

test "a loading screen as long as the head start leaves nothing late" with scenarios {
  with_tool(() => {
    command = "- -d 100MB/s -b 80MB -o c.svg --loading-screen"
    expect run_command("{command} 200", input: level).stdout.ends_with("1 ms   1 ms  boss\n")
    expect run_command("{command} 201", input: level).stdout.lines().size == 4
  })
}

test "the chart gives the buffer's cost, and the summary doesn't" with scenarios {
  list = header + "grass,1MB,8,0\nrock,1MB,8,0\nsand,1MB,8,0\n"
  summary = """
    3 assets, 3 MB in all, through a buffer of 1 MB

    drive     head start  stalls  set by
    100 MB/s       54 ms       1  sand

    Late at 100 MB/s with no loading screen:
    needed at  late by  stall  asset
         0 ms    18 ms      -  grass
         0 ms    36 ms      -  rock
         0 ms    54 ms  54 ms  sand

    """
  with_tool(() => {
    expect run_command("- -d 100MB/s -b 1MB -o c.svg", input: list)
      == CommandResult { stdout: summary }
    picture = read_file("c.svg") else panic("it was saved")
    expect picture.contains(">The buffer adds 16 ms to the load<")
  })
}

// Returns the times on one line of the summary, as the model words them.
fn times_on_line(summary: Str, line: Int) -> List<Text> {
  cells = summary.lines()[line].split_text("  ").map(cell => cell.trim().replace(",", ""))
  cells.filter(cell => cell.ends_with(" ms"))
}

// It compares them as text, since a head start may not fit in an Int.
fn is_shorter(time: Str, other: Str) -> Bool { (time.size, time) < (other.size, other) }

fn expect_reordered_as_predicted(linked: LinkedTrial, speeds: [Int]) {
  trial = linked.trial
  order = model.order_by_need(linked)
  rows = order.map(row => trial.rows[row])
  head_starts = speeds.map(
    speed => (
      model.predict(Trial { ..trial, speed }).head_start,
      model.predict(Trial { ..trial, speed, rows }).head_start,
    )
  )
  is_taken = head_starts.any(((given, by_need)) => is_shorter(by_need, given))
    and not head_starts.any(((given, by_need)) => is_shorter(given, by_need))

  drives = speeds.map(speed => "-d {speed}").join(" ")
  options = "{drives} -b {trial.buffer} -l {written_ms(trial.screen)} -o c.svg"
  list = linked.csv()
  with_tool(() => {
    summary = run_command("- {options} --reorder new.csv", input: list).stdout
    expect summary.contains("\nSaved the order by need.\n") == is_taken
    expect read_file("new.csv") == if is_taken { rows_in_order(list, order) } else { list }

    picture = read_file("c.svg") else panic("it was saved")
    expect strict_xml.elements(picture).any(one => one.text == "By need") == is_taken
    orders: List<Trial> = if is_taken { [trial, Trial { ..trial, rows }] } else { [trial] }
    expect_buffer_costs(picture, orders.flat_map(one => speeds.map(speed => Trial {
      ..one,
      speed,
    })))

    expect run_command("- {options}", input: list).exit_code == 0
    expect (read_file("c.svg") == picture) != is_taken

    // The saved list's dependencies can be read again, and it's left as it is.
    again = run_command("new.csv {options} --reorder again.csv").stdout
    expect read_file("again.csv") == read_file("new.csv")

    for at, (given, by_need) in head_starts {
      floor = model.floor(LinkedTrial { ..linked, trial: Trial { ..trial, speed: speeds[at] } })
      expect times_on_line(summary, 3 + at) == [given]
      expect times_on_line(summary, 5 + speeds.size + at) == [given, by_need, floor]
      expect times_on_line(again, 3 + at) == [if is_taken { by_need } else { given }]
      expect not is_shorter(given, floor) and not is_shorter(by_need, floor)
      if is_taken {
        expect between(picture.replace(",", ""), ">Floor ", "<")[at]
          == "{floor} which no order that keeps the dependencies can beat"
      }
    }
  })
}

test "the saved list and its figures match the model, and hold when it's run" (
  seed: u64,
  slowdown: u8,
) with scenarios {
  trial = samples.varied(seed)
  slower = trial.speed.ceil_div(Int(slowdown) + 1)
  expect_reordered_as_predicted(trial.with_links(seed), [trial.speed, slower])
}

test "they do so with every number at either of its limits" with scenarios {
  trial = samples.each_extreme()
  expect_reordered_as_predicted(LinkedTrial { trial, names: [0, 1], after: [[], []] }, [
    trial.speed,
  ])
}

fn expect_cut_as_predicted(trial: Trial, top: Int) {
  expected = model.predict(trial)
  options = "-d {trial.speed} -b {trial.buffer} -l {written_ms(trial.screen)} --top {top}"
  with_tool(() => {
    run = run_command("- {options} -o c.svg", input: trial.csv())
    expect run.exit_code == 0 and run.stderr == ""
    lines = plain_lines(run.stdout)
    expect lines[3].ends_with("/s {expected.head_start} {expected.stall_count} {expected.set_by}")

    rows = lines[min(7, lines.size)..]
    expect rows == expected.top_rows(top)
    expect rows.is_empty() or rows.any(row => row.ends_with(" {expected.set_by}"))
  })
}

test "a table that's cut matches the model" (seed: u64, pick: u8) with scenarios {
  trial = samples.varied(seed)
  expect_cut_as_predicted(trial, 1 + Int(pick) % trial.rows.size)
}

test "it does so with every number at either of its limits" with scenarios {
  expect_cut_as_predicted(samples.each_extreme(), each(1, Int.max_value()))
}
