// The axes of a plot. Curves and bands are worked out for each column of pixels, so that the SVG
// stays small however many assets there are.
//
// A Frame rounds time to whole columns, which is right for placing a mark. It says nothing about
// how much of a column a span takes up, so whatever depends on that is measured by
// column_time.stet.
import markup
import ../outcome { Outcome, Setup }
import ../ticks { Drive, Ticks }
import ./axis { Axis }
import ./svg { Font, Pen }

pub const width = 440
pub const height = 280

pub data Frame { time: Axis, bytes: Axis, drive: Drive }

// Every drive gets the same axes, so that their plots can be compared by eye.
pub fn Frame.new(setup: Setup, end_ms: F64, drive: Drive) -> Frame {
  with_headroom = F64(setup.assets.sum(asset => asset.size)) * 1.1
  Frame { time: Axis.covering(end_ms, width), bytes: Axis.covering(with_headroom, height), drive }
}

// Nothing can stall after the last delivery, so needs that come long after it are left off.
pub fn end_ms(outcome: Outcome) -> F64 {
  loaded = outcome.drive.approximate_ms(max(outcome.last_delivery(), outcome.play_start))
  last_need = outcome.deliveries.map(delivery => delivery.needed).max() else 0
  play_start = max(outcome.play_start, outcome.head_start())
  played = outcome.drive.approximate_ms(play_start) + outcome.drive.approximate_ms(last_need)
  played.clamp(loaded, 2.0 * loaded)
}

pub fn Frame.ms(self, time: Ticks) -> F64 { @drive.approximate_ms(time) }
pub fn Frame.x(self, time: Ticks) -> Int { @time.pixel(@ms(time)) }
pub fn Frame.y(self, bytes: Int) -> Int { height - @bytes.pixel(F64(bytes)) }

// Returns the left and right edges of a span of time. However short it is, it gets a column.
pub fn Frame.rounded_edges(self, from: Ticks, to: Ticks) -> (Int, Int) {
  left = min(@x(from), width - 1)
  (left, max(@x(to), left + 1))
}

// A running total's y at each x, from 0 through `width`.
pub data Curve { ys: List<Int> }

// Each amount is a time in milliseconds, and the bytes that are added then.
pub fn Frame.running_total(self, amounts: [(F64, Int)]) -> Curve {
  var added = List.filled(width + 1, 0)
  for (ms, bytes) in amounts {
    if @time.position(ms).round() <= F64(width) { added[@time.pixel(ms)] += bytes }
  }

  var ys = List<Int>(), total = 0
  for bytes in added {
    total += bytes
    ys.push(@y(total))
  }

  Curve { ys }
}

// Returns the staircase between two xs. A rise at `right` is part of it, as is one at time zero.
pub fn Curve.path(self, left: Int = 0, right: Int = width) -> Text {
  var y = if left == 0 { height } else { @ys[left] }
  var path = "M{left} {y}"
  for x in left..=right {
    if @ys[x] != y { path.add("H{x}V{@ys[x]}") }
    y = @ys[x]
  }

  "{path}H{right}"
}

pub fn Frame.grid(self) -> Html {
  var parts = List<Html>()
  font = Font { size: 11, color: :muted }
  for mark in @bytes.marks(axis.byte_units) {
    y = height - mark.pixel
    parts.push(svg.line("M0 {y}H{width}", Pen { color: :light_gray }))
    parts.push(svg.text(-8, y + 4, mark.label, Font { ..font, anchor: :end }))
  }

  for mark in @time.marks(axis.time_units) {
    parts.push(svg.line("M{mark.pixel} 0V{height + 4}", Pen { color: :light_gray }))
    parts.push(svg.text(mark.pixel, height + 17, mark.label, Font { ..font, anchor: :middle }))
  }

  caption =
    svg.text(width / 2, height + 33, "Time since loading began", Font { ..font, anchor: :middle })
  Html.join([svg.group("grid", parts), caption])
}
