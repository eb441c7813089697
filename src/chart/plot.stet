// One drive's cumulative delivery, drawn against demand.
import markup
import ../outcome { Outcome }
import ../ticks { Ticks }
import ./bands
import ./frame { Curve, Frame, height }
import ./shortfalls
import ./svg { Pen }

pub const demand_pen = Pen { color: :ink, width: 1.5 }
pub const shifted_demand_pen = Pen { color: :muted, width: 1.2, is_dashed: true }

pub fn draw(frame: Frame, outcome: Outcome) -> List<Html> {
  shifted = demand_curve(frame, outcome, outcome.head_start())
  needed = demand_curve(frame, outcome, outcome.play_start)
  [
    frame.grid(),
    shortfalls.draw(frame, outcome),
    delivery(frame, outcome),
    svg.group("shifted-demand", [svg.line(shifted.path(), shifted_demand_pen)]),
    svg.group("demand", [svg.line(needed.path(), demand_pen)]),
  ]
}

pub fn demand_curve(frame: Frame, outcome: Outcome, play_start: Ticks) -> Curve {
  start_ms = frame.ms(play_start)
  frame.running_total(
    outcome.deliveries.map(one => (start_ms + frame.ms(one.needed), Int(one.size)))
  )
}

pub fn delivery_curve(frame: Frame, outcome: Outcome) -> Curve {
  frame.running_total(outcome.deliveries.map(one => (frame.ms(one.delivered), Int(one.size))))
}

// The curve takes its main bottleneck's color, and turns gray once everything is delivered.
fn delivery(frame: Frame, outcome: Outcome) -> Html {
  curve = delivery_curve(frame, outcome)
  var fills = List<Html>(), lines = List<Html>(), loaded = 0
  for band in bands.of_main_bottlenecks(frame, outcome.stretches) {
    path = curve.path(band.left, band.right)
    fills.push(svg.area("{path}V{height}H{band.left}", band.layer.color, 0.22))
    lines.push(svg.line(path, Pen { color: band.layer.color, width: 2.5 }))
    loaded = band.right
  }

  lines.push(svg.line(curve.path(left: loaded), Pen { color: :idle, width: 2.5 }))
  Html.join([svg.group("delivered", fills), svg.group("delivery", lines)])
}
