import ../runs { run_linked, run_trial }
import ../samples
import ./reading { Drawn, levels_by_column, paths, slack }

// Each rise is a position on the time axis, and the bytes that are added there.
fn expect_staircase(chart: Drawn, group: Str, rises: [(F64, Int)]) {
  for x, levels in levels_by_column(paths(chart.picture, group)) {
    middle = F64(x) + 0.5
    least = rises.sum(((at, bytes)) => if at < middle - slack { bytes } else { 0 })
    most = rises.sum(((at, bytes)) => if at <= middle + slack { bytes } else { 0 })
    expect levels.size == 1
    expect chart.y(most) - 0.5 - slack <= F64(levels[0]) <= chart.y(least) + 0.5 + slack
  }
}

fn expect_staircases(chart: Drawn) {
  outcome = chart.outcome
  expect chart.x(outcome.last_delivery()) <= 440.0 + slack
  expect_staircase(
    chart,
    "delivery",
    outcome.deliveries.map(one => (chart.x(one.delivered), Int(one.size))),
  )

  head_start = outcome.head_start_ms * outcome.drive.speed * 1_000_000
  for (group, start) in [("demand", outcome.play_start), ("shifted-demand", head_start)] {
    rises = outcome.deliveries.map(one => (chart.x(start) + chart.x(one.needed), Int(one.size)))
    expect_staircase(chart, group, rises)
  }
}

test "each staircase is within half a pixel of its running total" (seed: u64) {
  expect_staircases(reading.drawn(samples.varied(seed)))
}

test "drives side by side have true staircases, on the same axes" (seed: u64, slowdowns: [u8; 3]) {
  trial = samples.varied(seed)
  speeds = slowdowns.map(factor => trial.speed.ceil_div(Int(factor) + 1))
  charts = reading.panels(run_trial(trial, speeds))
  for chart in charts {
    expect_staircases(chart)
    expect chart.last_ms == charts[0].last_ms and chart.top_bytes == charts[0].top_bytes
  }
}

test "both orders have true staircases, on the same axes" (seed: u64) {
  trial = samples.varied(seed)
  speeds = [trial.speed, trial.speed.ceil_div(2)]
  charts = reading.panels(run_linked(trial.with_links(seed), speeds).reordered())
  for chart in charts {
    expect_staircases(chart)
    expect chart.last_ms == charts[0].last_ms and chart.top_bytes == charts[0].top_bytes
  }
}
