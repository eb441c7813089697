import ../samples
import ./reading { Drawn, levels_by_column, may_mark, must_mark, paths, slack }

// An asset's bytes, and where on the plot it's needed and where it arrives.
data Span { size: Int, due: F64, arrives: F64, is_late: Bool }

fn spans_of(chart: Drawn) -> List<Span> {
  chart.outcome.deliveries.map(one => {
    due = chart.outcome.play_start + one.needed
    Span {
      size: one.size,
      due: chart.x(due),
      arrives: chart.x(one.delivered),
      is_late: due < one.delivered,
    }
  })
}

fn expect_shaded_in_place(chart: Drawn) {
  spans = spans_of(chart)
  late = spans.filter(span => span.is_late)
  shading = levels_by_column(paths(chart.picture, "shortfalls"))
  washes = levels_by_column(paths(chart.picture, "washes"))
  for x, levels in shading {
    expect washes[x].is_empty() == levels.is_empty()
    if levels.is_empty() {
      expect not late.any(span => must_mark(x, span.due, span.arrives))
      continue
    }

    expect late.any(span => may_mark(x, span.due, span.arrives))

    // The shading runs from the bytes that are needed down to those of them that have arrived.
    expect levels.size == 2
    (from, to) = reading.rounding_to(x)
    top = F64(min(levels[0], levels[1]))
    bottom = F64(max(levels[0], levels[1]))
    expect chart.needed_y(to) - 0.5 - slack <= top <= chart.needed_y(from) + 0.5 + slack
    expect bottom >= max(in_hand_y(chart, spans, to) - 0.5 - slack, top + 4.0)
    expect bottom <= max(in_hand_y(chart, spans, from), chart.needed_y(from) + 4.0) + 0.5 + slack
  }
}

fn in_hand_y(chart: Drawn, spans: [Span], x: F64) -> F64 {
  chart.y(spans.sum(span => if max(span.due, span.arrives) <= x { span.size } else { 0 }))
}

test "the shading is where assets are missing, and as deep as their bytes" (seed: u64) {
  expect_shaded_in_place(reading.drawn(samples.varied(seed)))
}

test "the shading is where assets are missing, with every number at a limit" {
  expect_shaded_in_place(reading.drawn(samples.each_extreme()))
}
