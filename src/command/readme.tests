// The README's examples run as they're shown.
import server/scenarios { read_file, run_command, write_file }
import ../main { with_tool }
import ./lists { rows_in_order }

with scenarios

const readme: Str = embed "../../README.md"
const harbor: Str = embed "../../examples/harbor.csv"
const market: Str = embed "../../examples/market.csv"
const arena: Str = embed "../../examples/arena.csv"

// Whether the README has these lines as a whole example.
fn shows(lines: [Str]) -> Bool {
  indented = lines.map(line => if line.is_empty() { "\n" } else { "    {line}\n" })
  readme.contains("\n\n{indented.join("")}\n")
}

// Runs the README's own command for this file, and returns the summary.
fn run_example(file: Str, list: Str) -> Text {
  command = readme.lines().first_where(line => line.starts_with("    tmp/loadchart {file} "))
    else panic("the README has a command for it")
  write_file(file, list)
  write_file("tmp/loadchart", "")
  run = run_command(command.trim_prefix("    tmp/loadchart "))
  expect run.exit_code == 0 and run.stderr == ""
  run.stdout
}

test "the README's first example gives the figures that it shows" {
  with_tool(() => {
    summary = run_example("examples/harbor.csv", harbor)
    expect shows(summary.lines()[..6])
    expect summary.lines()[3..6] == [
      "80 MB/s     5,230 ms       7  ocean simulation",
      "150 MB/s    1,824 ms       3  ocean simulation",
      "500 MB/s      716 ms       1  docks terrain",
    ]
  })
}

test "the README's example of --top shows its list, and the whole summary" {
  expect shows(market.lines())
  with_tool(() => {
    summary = run_example("examples/market.csv", market)
    expect shows(summary.lines())
  })
}

test "the README's example of --reorder shows its list, and how the orders compare" {
  expect shows(arena.lines())
  with_tool(() => {
    summary = run_example("examples/arena.csv", arena)
    expect shows(summary.lines()[..10])
    expect read_file("tmp/a.csv") == rows_in_order(arena, [1, 2, 4, 3, 0])
  })
}
