import ../samples
import ./reading { Drawn, levels_by_column, paths, slack }

// Each rise is a position on the time axis, and the bytes that are added there.
fn expect_staircase(chart: Drawn, group: Str, rises: [(F64, Int)]) {
  for x, levels in levels_by_column(paths(chart.picture, group)) {
    middle = F64(x) + 0.5
    least = rises.sum(((at, bytes)) => if at < middle - slack { bytes } else { 0 })
    most = rises.sum(((at, bytes)) => if at <= middle + slack { bytes } else { 0 })
    expect levels.size == 1
    expect chart.y(most) - 0.5 - slack <= F64(levels[0]) <= chart.y(least) + 0.5 + slack
  }
}

test "each staircase is within half a pixel of its running total" (seed: u64) {
  chart = reading.drawn(samples.varied(seed))
  outcome = chart.outcome
  expect chart.x(outcome.last_delivery()) <= 440.0 + slack
  expect_staircase(
    chart,
    "delivery",
    outcome.deliveries.map(one => (chart.x(one.delivered), Int(one.size))),
  )

  head_start = outcome.head_start_ms * outcome.drive.speed * 1_000_000
  for (group, start) in [("demand", outcome.play_start), ("shifted-demand", head_start)] {
    rises = outcome.deliveries.map(one => (chart.x(start) + chart.x(one.needed), Int(one.size)))
    expect_staircase(chart, group, rises)
  }
}
