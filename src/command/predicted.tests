// Compares the whole command with the slow model.
import server/scenarios { read_file, run_command }
import ../chart/reading { between, panel_texts }
import ../chart/strict_xml
import ../main { saved_chart, summary_of, with_tool }
import ../model { is_shorter }
import ../samples { LinkedTrial, Trial, written_ms }
import ./lists { rows_in_order }

with scenarios

// Returns the summary's lines as the model words them, without commas or padding.
fn plain_lines(summary: Str) -> List<Text> {
  summary.replace(",", "").lines().map(line => line.words().list().join(" "))
}

// There's a trial for each of the chart's panels.
fn expect_buffer_costs(picture: Str, trials: [Trial]) {
  panels = panel_texts(picture.replace(",", ""))
  expect panels.size == trials.size
  for at, panel in panels {
    said = between(panel, ">The buffer adds ", " to the load<")
    expect said.size <= 1 and said.first() == model.buffer_cost(trials[at])
  }
}

fn options_for(trial: Trial, speeds: [Int]) -> Text {
  drives = speeds.map(speed => "-d {speed}").join(" ")
  "{drives} -b {trial.buffer} -l {written_ms(trial.screen)}"
}

fn expect_as_predicted(trial: Trial, top: Int? = none) {
  expected = model.predict(trial)
  var options = options_for(trial, [trial.speed])
  if top is some(most) { options.add(" --top {most}") }
  with_tool(() => {
    lines = plain_lines(summary_of(trial.csv(), options))
    expect lines[3].ends_with("/s {expected.head_start} {expected.stall_count} {expected.set_by}")

    rows = lines[min(7, lines.size)..]
    expect rows == if top is some(most) { expected.top_rows(most) } else { expected.late_rows }
    expect rows.is_empty() or rows.any(row => row.ends_with(" {expected.set_by}"))

    picture = saved_chart().replace(",", "")
    expect picture.contains(">Head start {expected.head_start}<")
    expect picture.contains(" {expected.stalled} in all<") == (expected.stall_count > 0)
    expect_buffer_costs(picture, [trial])
  })
}

test "the summary and the chart's figures match the model" (seed: u64) {
  expect_as_predicted(samples.varied(seed))
}

test "the summary and the chart's figures match the model, with every number at a limit" {
  expect_as_predicted(samples.each_extreme())
}

test "a table that --top cuts matches the model" (seed: u64, pick: u8) {
  trial = samples.varied(seed)
  expect_as_predicted(trial, top: 1 + Int(pick) % trial.rows.size)
}

test "a table that --top cuts matches the model, with every number at a limit" {
  expect_as_predicted(samples.each_extreme(), top: each(1, Int.max_value()))
}

// A run with --reorder, and what the model expects of it. The options don't include --reorder.
data Case { linked: LinkedTrial, speeds: List<Int>, options: Text, expected: model.Reordering }

fn Case.new(linked: LinkedTrial, speeds: [Int]) -> Case {
  options = options_for(linked.trial, speeds)
  Case { linked, speeds, options, expected: model.predict_reordering(linked, speeds) }
}

fn varied_case(seed: u64, slowdown: u8) -> Case {
  trial = samples.varied(seed)
  Case(trial.with_links(seed), [trial.speed, trial.speed.ceil_div(Int(slowdown) + 1)])
}

fn each_extreme_case() -> Case {
  trial = samples.each_extreme()
  Case(trial.without_links(), [trial.speed])
}

// Saves the list as new.csv, and returns the summary.
fn Case.reorder(self) -> Text { summary_of(@linked.csv(), "{@options} --reorder new.csv") }

fn expect_order_saved(case: Case) {
  list = case.linked.csv()
  is_taken = case.expected.is_taken
  with_tool(() => {
    expect case.reorder().contains("\nSaved the order by need.\n") == is_taken
    expect read_file("new.csv")
      == if is_taken { rows_in_order(list, case.expected.order) } else { list }
  })
}

test "the saved order matches the model" (seed: u64, slowdown: u8) {
  expect_order_saved(varied_case(seed, slowdown))
}

test "the saved order matches the model, with every number at a limit" {
  expect_order_saved(each_extreme_case())
}

// Returns the times on one line of the summary, as the model words them.
fn times_on_line(summary: Str, line: Int) -> List<Text> {
  cells = summary.lines()[line].split_text("  ").map(cell => cell.trim().replace(",", ""))
  cells.filter(cell => cell.ends_with(" ms"))
}

fn expect_orders_compared(case: Case) {
  with_tool(() => {
    summary = case.reorder()
    for at, drive in case.expected.drives {
      expect times_on_line(summary, 3 + at) == [drive.given]
      expect times_on_line(summary, 5 + case.speeds.size + at)
        == [drive.given, drive.by_need, drive.floor]
      expect not is_shorter(drive.given, drive.floor) and not is_shorter(drive.by_need, drive.floor)
    }
  })
}

test "both orders' head starts and floor match the model" (seed: u64, slowdown: u8) {
  expect_orders_compared(varied_case(seed, slowdown))
}

test "both orders' head starts and floor match the model, with every number at a limit" {
  expect_orders_compared(each_extreme_case())
}

fn expect_orders_charted(case: Case) {
  given = case.linked.trial
  is_taken = case.expected.is_taken
  rows: List<Trial> = if is_taken { [given, given.in_order(case.expected.order)] } else { [given] }
  panels = rows.flat_map(trial => case.speeds.map(speed => Trial { ..trial, speed }))
  floors = case.expected.drives.map(drive => {
    "{drive.floor} which no order that keeps the dependencies can beat"
  })

  with_tool(() => {
    _ = case.reorder()
    picture = saved_chart()
    expect strict_xml.elements(picture).any(one => one.text == "By need") == is_taken
    expect_buffer_costs(picture, panels)
    if is_taken {
      expect between(picture.replace(",", ""), ">Floor ", "<") == floors
    }

    // An order that isn't taken leaves no trace on the chart.
    _ = summary_of(case.linked.csv(), case.options)
    expect (saved_chart() == picture) != is_taken
  })
}

test "the chart of both orders matches the model" (seed: u64, slowdown: u8) {
  expect_orders_charted(varied_case(seed, slowdown))
}

test "the chart of both orders matches the model, with every number at a limit" {
  expect_orders_charted(each_extreme_case())
}

// The saved list's dependencies can be read again, and a second --reorder leaves it as it is.
fn expect_saved_list_to_hold(case: Case) {
  with_tool(() => {
    _ = case.reorder()
    again = run_command("new.csv {case.options} -o c.svg --reorder again.csv").stdout
    expect read_file("again.csv") == read_file("new.csv")
    for at, drive in case.expected.drives {
      reported = if case.expected.is_taken { drive.by_need } else { drive.given }
      expect times_on_line(again, 3 + at) == [reported]
    }
  })
}

test "the saved list gets its head starts when it's run" (seed: u64, slowdown: u8) {
  expect_saved_list_to_hold(varied_case(seed, slowdown))
}

test "the saved list gets its head starts when it's run, with every number at a limit" {
  expect_saved_list_to_hold(each_extreme_case())
}
