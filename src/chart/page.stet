// The whole picture: a heading, and a panel for each drive, side by side.
import markup
import ../outcome { Outcome, Setup }
import ../report
import ../units { ms_text, speed_text }
import ./frame { Frame }
import ./legend
import ./plot
import ./strips
import ./svg { Font }

const title = "Loading supply and demand"
const margin = 28
const header_height = 156

// A panel's origin is above its plot's left edge, and the axis labels are in the gutter.
const gutter = 76
const panel_pitch = gutter + frame.width + 24
const plot_top = 56
const strips_top = plot_top + frame.height + 28

pub fn draw(setup: Setup, outcomes: [Outcome]) -> Text {
  end_ms = outcomes.map(frame.end_ms).max_by(ms => ms) else panic("there's at least one drive")
  var parts: List<Html> = [
    svg.text(margin, 40, title, Font { size: 22, is_bold: true }),
    svg.text(margin, 62, report.describe(setup), Font { size: 13, color: :muted }),
    svg.group("legend", legend.draw(), margin, 80),
  ]

  for index, outcome in outcomes {
    contents = panel(Frame(setup, end_ms, outcome.drive), outcome)
    parts.push(svg.group("panel", contents, margin + gutter + index * panel_pitch, header_height))
  }

  width = 2 * margin + outcomes.size * panel_pitch
  height = header_height + strips_top + strips.height + margin
  svg.document(width, height, title, parts)
}

fn panel(axes: Frame, outcome: Outcome) -> List<Html> {
  heading = Font { size: 17, is_bold: true }
  head_start = "Head start {ms_text(outcome.head_start_ms)}"
  [
    svg.text(0, 20, speed_text(outcome.drive.speed), heading),
    svg.text(frame.width, 20, head_start, Font { ..heading, anchor: :end }),
    svg.group("graph", [plot.draw(axes, outcome)], y: plot_top),
    svg.group("strips", strips.draw(axes, outcome), y: strips_top),
  ]
}
