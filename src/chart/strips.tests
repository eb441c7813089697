import ../bottlenecks { Bottleneck }
import ../runs { run_trial }
import ../samples { Level, PlayTime }
import ./reading { Drawn, colors_by_column, pixels_by_column, slack, staircase_colors }

fn expect_play_shown(chart: Drawn) {
  stalls = chart.outcome.stalls.map(stall => (stall.from, stall.to))
  play = colors_by_column(chart.picture, "play")
  with_head_start = colors_by_column(chart.picture, "with-head-start")
  expect play.size == 440 and with_head_start.size == 440
  for x in 0..440 {
    stalled = chart.time_in(x, stalls)
    if stalled.is_zero() {
      expect shows_screen_until(chart.x(chart.outcome.play_start), x, play[x])
    } else {
      is_half = stalled.mul_int(2).compare(chart.column_time()) >= 0
      expect play[x].name == if is_half { "red" } else { "pink" }
    }

    head_start = chart.outcome.head_start_ms * chart.outcome.drive.speed * 1_000_000
    expect shows_screen_until(chart.x(head_start), x, with_head_start[x])
  }
}

test "the play strips show the loading screen, and how much of each column is stalled" (seed: u64) {
  expect_play_shown(reading.drawn(samples.varied(seed)))
}

test "the play strips show how much of each column is stalled, with round numbers" (
  level: Level,
  screen_ms: PlayTime,
) {
  expect_play_shown(reading.drawn(level.trial(screen_ms)))
}

test "the play strips show how much of each column is stalled, with every number at a limit" {
  trial = samples.each_extreme()
  for chart in reading.panels(run_trial(trial, [trial.speed, 1])) { expect_play_shown(chart) }
}

fn shows_screen_until(end: F64, x: Int, color: svg.Color) -> Bool {
  middle = F64(x) + 0.5
  (color is :ink and middle <= end + slack) or (color is :light_gray and middle >= end - slack)
}

const top_to_bottom: [(Bottleneck, svg.Color); 3] = [
  (:drive, :blue),
  (:unpacking, :green),
  (:buffer, :amber),
]

fn expect_bottlenecks_shown(chart: Drawn) {
  columns = pixels_by_column(chart.picture, "bottleneck")
  staircase = staircase_colors(chart.picture)
  end = chart.outcome.last_delivery()
  expect columns.is_empty() == (end == 0) and staircase.size == columns.size
  if end > 0 {
    expect (F64(columns.size) - max(chart.x(end), 1.0)).abs() <= 0.5 + slack
  }

  spans = top_to_bottom.map(((kind, _)) => {
    chart.outcome.stretches.filter(one => one.bottleneck == kind).map(one => (one.from, one.to))
  })

  for x, pixels in columns {
    loading = chart.time_in(x, [(0, end)])
    shares = spans.map(blamed => {
      chart.time_in(x, blamed).divide_to_float(loading) else panic("the column has some loading")
    })

    var in_order = List<svg.Color>()
    for at, (_, color) in top_to_bottom {
      height = pixels.count(pixel => pixel == color)
      expect (F64(height) - 12.0 * shares[at]).abs() <= 1.0
      expect height == 0 or shares[at] > 0.0
      in_order.grow_by(height, color)
    }

    expect pixels == in_order

    main = top_to_bottom.find_where(((_, color)) => color == staircase[x])
      else panic("a bottleneck has one of three colors")
    expect shares.all(share => share <= shares[main] + slack)
  }
}

test "the strip splits each column by its bottlenecks, and the staircase has the main one" (
  seed: u64,
) {
  expect_bottlenecks_shown(reading.drawn(samples.varied(seed)))
}

test "the strip and the staircase show each column's bottlenecks, with round numbers" (
  level: Level,
) {
  expect_bottlenecks_shown(reading.drawn(level.trial()))
}

test "the strip and the staircase show each column's bottlenecks, with every number at a limit" {
  trial = samples.each_extreme()
  for chart in reading.panels(run_trial(trial, [trial.speed, 1])) {
    expect_bottlenecks_shown(chart)
  }
}
