// One drive's cumulative delivery, drawn against demand.
import markup
import ../outcome { Outcome }
import ../ticks { Ticks }
import ./frame { Curve, Frame }
import ./svg { Pen }

pub const demand_pen = Pen { color: :ink, width: 1.5 }
pub const shifted_demand_pen = Pen { color: :muted, width: 1.2, is_dashed: true }

pub fn draw(frame: Frame, outcome: Outcome) -> Html {
  shifted = demand_curve(frame, outcome, outcome.head_start())
  needed = demand_curve(frame, outcome, outcome.play_start)
  svg.group("plot", [
    frame.grid(),
    delivery(frame, outcome),
    svg.group("shifted-demand", [svg.line(shifted.path(), shifted_demand_pen)]),
    svg.group("demand", [svg.line(needed.path(), demand_pen)]),
  ])
}

pub fn demand_curve(frame: Frame, outcome: Outcome, play_start: Ticks) -> Curve {
  start_ms = frame.ms(play_start)
  frame.running_total(
    outcome.deliveries.map(one => (start_ms + frame.ms(one.needed), Int(one.size)))
  )
}

pub fn delivery_curve(frame: Frame, outcome: Outcome) -> Curve {
  frame.running_total(outcome.deliveries.map(one => (frame.ms(one.delivered), Int(one.size))))
}

fn delivery(frame: Frame, outcome: Outcome) -> Html {
  curve = delivery_curve(frame, outcome)
  svg.group("delivery", [svg.line(curve.path(), Pen { color: :idle, width: 2.5 })])
}
