import ../samples
import ./reading { Drawn, between, groups, rectangles, slack, words }

// The bar runs between the two times, or is a pixel wide if they're closer than that.
fn expect_bar(chart: Drawn, bar: reading.Bar, from: i128, to: i128) {
  expect bar.color is :red and bar.left < bar.right
  expect (F64(bar.left) - min(chart.x(from), 439.0)).abs() <= 0.5 + slack
  expect (F64(bar.right) - max(chart.x(to), F64(bar.left + 1))).abs() <= 0.5 + slack
}

test "each row has its own asset's figures and bars, in the order of play" (seed: u64) {
  chart = reading.drawn(samples.varied(seed))
  outcome = chart.outcome
  names = between(groups(chart.picture, "late"), "<title>", "<")
  late_assets = outcome.late_assets()
  named = late_assets.filter(late => names.has("asset{late.asset}"))
  expect names == named.map(late => "asset{late.asset}")
  expect names.size == min(late_assets.size, 16)

  for index, contents in between(chart.picture, "<g class='late'", "</g>") {
    late = named[index]
    delivery = outcome.deliveries[late.asset]
    stall = outcome.stalls.first_where(one => one.asset == late.asset)
    stall_note = if stall is none { "" } else { "stalls {late.stall_ms} ms · " }
    expect words(contents)[1].replace(",", "") == "{stall_note}{late.late_ms} ms late"
    expect contents.contains("font-weight='bold'") == (outcome.deciding_asset == late.asset)

    bars = rectangles(contents)
    expect bars.size == if stall is none { 2 } else { 3 }
    expect_bar(chart, bars[1], outcome.play_start + delivery.needed, delivery.delivered)
    if stall is some(one) { expect_bar(chart, bars[2], one.from, one.to) }
  }
}
