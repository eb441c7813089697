// Compares the whole command with the slow model.
import server/scenarios { read_file, run_command }
import ../chart/reading { between }
import ../chart/strict_xml
import ../main { saved_chart, summary_of, with_tool }
import ../model
import ../samples { LinkedTrial, Trial, written_ms }
import ./lists { rows_in_order }

with scenarios

// Returns the summary's lines as the model words them, without commas or padding.
fn plain_lines(summary: Str) -> List<Text> {
  summary.replace(",", "").lines().map(line => line.words().list().join(" "))
}

// There's a trial for each of the chart's panels.
fn expect_buffer_costs(picture: Str, trials: [Trial]) {
  panels = between(picture.replace(",", ""), "<g class='panel'", "<g class='row-title'")
  expect panels.size == trials.size
  for at, panel in panels {
    said = between(panel, ">The buffer adds ", " to the load<")
    expect said.size <= 1 and said.first() == model.buffer_cost(trials[at])
  }
}

fn expect_as_predicted(trial: Trial, top: Int? = none) {
  expected = model.predict(trial)
  var options = "-d {trial.speed} -b {trial.buffer} -l {written_ms(trial.screen)}"
  if top is some(most) { options.add(" --top {most}") }
  with_tool(() => {
    lines = plain_lines(summary_of(trial.csv(), options))
    expect lines[3].ends_with("/s {expected.head_start} {expected.stall_count} {expected.set_by}")

    rows = lines[min(7, lines.size)..]
    expect rows == if top is some(most) { expected.top_rows(most) } else { expected.late_rows }
    expect rows.is_empty() or rows.any(row => row.ends_with(" {expected.set_by}"))

    picture = saved_chart().replace(",", "")
    expect picture.contains(">Head start {expected.head_start}<")
    expect picture.contains(" {expected.stalled} in all<") == (expected.stall_count > 0)
    expect_buffer_costs(picture, [trial])
  })
}

test "the summary and the chart's figures match the model" (seed: u64) {
  expect_as_predicted(samples.varied(seed))
}

test "the summary and the chart's figures match the model, with every number at a limit" {
  expect_as_predicted(samples.each_extreme())
}

test "a table that --top cuts matches the model" (seed: u64, pick: u8) {
  trial = samples.varied(seed)
  expect_as_predicted(trial, top: 1 + Int(pick) % trial.rows.size)
}

test "a table that --top cuts matches the model, with every number at a limit" {
  expect_as_predicted(samples.each_extreme(), top: each(1, Int.max_value()))
}

// Returns the times on one line of the summary, as the model words them.
fn times_on_line(summary: Str, line: Int) -> List<Text> {
  cells = summary.lines()[line].split_text("  ").map(cell => cell.trim().replace(",", ""))
  cells.filter(cell => cell.ends_with(" ms"))
}

// It compares them as text, since a head start may not fit in an Int.
fn is_shorter(time: Str, other: Str) -> Bool { (time.size, time) < (other.size, other) }

fn expect_reordered_as_predicted(linked: LinkedTrial, speeds: [Int]) {
  trial = linked.trial
  order = model.order_by_need(linked)
  rows = order.map(row => trial.rows[row])
  head_starts = speeds.map(
    speed => (
      model.predict(Trial { ..trial, speed }).head_start,
      model.predict(Trial { ..trial, speed, rows }).head_start,
    )
  )
  is_taken = head_starts.any(((given, by_need)) => is_shorter(by_need, given))
    and not head_starts.any(((given, by_need)) => is_shorter(given, by_need))

  drives = speeds.map(speed => "-d {speed}").join(" ")
  options = "{drives} -b {trial.buffer} -l {written_ms(trial.screen)} -o c.svg"
  list = linked.csv()
  with_tool(() => {
    summary = run_command("- {options} --reorder new.csv", input: list).stdout
    expect summary.contains("\nSaved the order by need.\n") == is_taken
    expect read_file("new.csv") == if is_taken { rows_in_order(list, order) } else { list }

    picture = saved_chart()
    expect strict_xml.elements(picture).any(one => one.text == "By need") == is_taken
    orders: List<Trial> = if is_taken { [trial, Trial { ..trial, rows }] } else { [trial] }
    expect_buffer_costs(picture, orders.flat_map(one => speeds.map(speed => Trial {
      ..one,
      speed,
    })))

    expect run_command("- {options}", input: list).exit_code == 0
    expect (read_file("c.svg") == picture) != is_taken

    // The saved list's dependencies can be read again, and it's left as it is.
    again = run_command("new.csv {options} --reorder again.csv").stdout
    expect read_file("again.csv") == read_file("new.csv")

    for at, (given, by_need) in head_starts {
      floor = model.floor(LinkedTrial { ..linked, trial: Trial { ..trial, speed: speeds[at] } })
      expect times_on_line(summary, 3 + at) == [given]
      expect times_on_line(summary, 5 + speeds.size + at) == [given, by_need, floor]
      expect times_on_line(again, 3 + at) == [if is_taken { by_need } else { given }]
      expect not is_shorter(given, floor) and not is_shorter(by_need, floor)
      if is_taken {
        expect between(picture.replace(",", ""), ">Floor ", "<")[at]
          == "{floor} which no order that keeps the dependencies can beat"
      }
    }
  })
}

test "the saved list and its figures match the model, and hold when it's run" (
  seed: u64,
  slowdown: u8,
) {
  trial = samples.varied(seed)
  slower = trial.speed.ceil_div(Int(slowdown) + 1)
  expect_reordered_as_predicted(trial.with_links(seed), [trial.speed, slower])
}

test "they do so with every number at either of its limits" {
  trial = samples.each_extreme()
  expect_reordered_as_predicted(LinkedTrial { trial, names: [0, 1], after: [[], []] }, [
    trial.speed,
  ])
}
