// Runs a test's list on some drives, as the command would.
import ./assets
import ./chart/page
import ./dependencies
import ./outcome { Setup }
import ./proposal { Proposal }
import ./results { Results }
import ./samples { LinkedTrial, Trial }
import ./ticks { Drive }
import ./units { Milliseconds }

pub data Run { list: Text, given: Results, proposed: Proposal? = none }

// The loading screen is in nanoseconds.
fn Run.new(list: Str, speeds: [Int], buffer: Int, screen: Int) -> Run {
  setup = Setup { assets: assets.parse(list), buffer, loading_screen: Milliseconds.units(screen) }
  Run { list, given: Results(setup, speeds.map(speed => Drive { speed })) }
}

// The rows are written as for `samples.csv_of`.
pub fn run_rows(
  rows: Str,
  speeds: [Int] = [1000],
  buffer: Int = Int.max_value(),
  screen_ms: Int = 0,
) -> Run {
  Run(samples.csv_of(rows), speeds, buffer, screen_ms * 1_000_000)
}

pub fn run_linked(linked: LinkedTrial, speeds: [Int]) -> Run {
  Run(linked.csv(), speeds, linked.trial.buffer, linked.trial.screen)
}

// It runs on the trial's own drive, unless it's given others.
pub fn run_trial(trial: Trial, speeds: List<Int>? = none) -> Run {
  run_linked(trial.without_links(), speeds else [trial.speed])
}

pub fn Run.proposal(self) -> Proposal { Proposal(@given, dependencies.parse(@list)) }

// The same run with --reorder.
pub fn Run.reordered(self) -> Run { Run { ..self, proposed: @proposal() } }

pub fn Run.chart(self, most_names: Int = 16) -> Text { page.draw(@given, @proposed, most_names) }
