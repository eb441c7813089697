import ../bottlenecks { Bottleneck }
import ../samples
import ./reading { colors_by_column, may_mark, must_mark, slack }

test "the play strips show the loading screen and the stalls where they fall" (seed: u64) {
  chart = reading.drawn(samples.varied(seed))
  stalls = chart.outcome.stalls.map(stall => (chart.x(stall.from), chart.x(stall.to)))
  play = colors_by_column(chart.picture, "play")
  with_head_start = colors_by_column(chart.picture, "with-head-start")
  expect play.size == 440 and with_head_start.size == 440
  for x in 0..440 {
    if play[x] is :red {
      expect stalls.any(((from, to)) => may_mark(x, from, to))
    } else {
      expect not stalls.any(((from, to)) => must_mark(x, from, to))
      expect shows_screen_until(chart.x(chart.outcome.play_start), x, play[x])
    }

    head_start = chart.outcome.head_start_ms * chart.outcome.drive.speed * 1_000_000
    expect shows_screen_until(chart.x(head_start), x, with_head_start[x])
  }
}

fn shows_screen_until(end: F64, x: Int, color: svg.Color) -> Bool {
  middle = F64(x) + 0.5
  (color is :ink and middle <= end + slack) or (color is :grid and middle >= end - slack)
}

test "each column of loading has the color of the bottleneck that has most of it" (seed: u64) {
  chart = reading.drawn(samples.varied(seed))
  colors = colors_by_column(chart.picture, "bottleneck")
  end = chart.outcome.last_delivery()
  expect colors.is_empty() == (end == 0)
  if end > 0 {
    expect (F64(colors.size) - max(chart.x(end), 1.0)).abs() <= 0.5 + slack
  }

  for x, color in colors {
    shown: Bottleneck = match color {
      :blue => :drive
      :green => :unpacking
      :amber => :buffer
      else => panic("a bottleneck has one of three colors")
    }

    share = share_of(chart, x, shown)
    expect share > 0.0 and Bottleneck.all.all(other => share_of(chart, x, other) <= share + slack)
  }
}

fn share_of(chart: reading.Drawn, x: Int, bottleneck: Bottleneck) -> F64 {
  var share = 0.0
  for stretch in chart.outcome.stretches {
    if stretch.bottleneck != bottleneck { continue }
    share += max(min(chart.x(stretch.to), F64(x + 1)) - max(chart.x(stretch.from), F64(x)), 0.0)
  }

  share
}
