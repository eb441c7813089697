// The whole picture: a heading, and a panel for each drive, side by side.
import markup
import ../outcome { Outcome, Setup }
import ../report
import ../units { ms_text, speed_text }
import ./callouts
import ./frame { Frame }
import ./late_list { Selection }
import ./legend
import ./plot
import ./strips
import ./svg { Font }

const title = "Loading supply and demand"
const margin = 28
const header_height = 156

// A panel's origin is above its plot's left edge, and the axis labels are in the gutter.
const gutter = 76
const panel_pitch = gutter + frame.width + 24
const plot_top = 72
const strips_top = plot_top + frame.height + 44
const list_top = strips_top + strips.height + 8

// Each panel names at most `most_names` late assets.
pub fn draw(setup: Setup, outcomes: [Outcome], most_names: Int) -> Text {
  end_ms = outcomes.map(frame.end_ms).max_by(ms => ms) else panic("there's at least one drive")
  var parts: List<Html> = [
    svg.text(margin, 40, title, Font { size: 22, is_bold: true }),
    svg.text(margin, 62, report.describe(setup), Font { size: 13, color: :muted }),
    svg.group("legend", legend.draw(), margin, 80),
  ]

  var list_height = 0
  for index, outcome in outcomes {
    axes = Frame(setup, end_ms, outcome.drive)
    named = late_list.select(outcome, most_names)
    list_height = max(list_height, named.height())
    panel: List<Html> = [
      svg.group("heading", heading(setup, outcome)),
      svg.group("plot", plot.draw(axes, outcome), y: plot_top),
      svg.group("callouts", callouts.draw(axes, setup, outcome, named.worst), y: plot_top),
      svg.group("strips", strips.draw(axes, outcome), y: strips_top),
      svg.group("late-list", late_list.draw(axes, setup, outcome, named), y: list_top),
    ]
    parts.push(svg.group("panel", panel, margin + gutter + index * panel_pitch, header_height))
  }

  width = 2 * margin + outcomes.size * panel_pitch
  svg.document(width, header_height + list_top + list_height + margin, title, parts)
}

fn heading(setup: Setup, outcome: Outcome) -> List<Html> {
  large = Font { size: 17, is_bold: true }
  small = Font { color: :muted }
  head_start = "Head start {ms_text(outcome.head_start_ms)}"
  cause = match outcome.deciding_asset {
    some(asset) => "The head start is set by {small.shorten(setup.assets[asset].name, 300)}"
    none => "Every asset is on time without a head start"
  }

  [
    svg.text(0, 20, speed_text(outcome.drive.speed), large),
    svg.text(frame.width, 20, head_start, Font { ..large, anchor: :end }),
    svg.text(0, 40, cause, small),
    svg.text(0, 56, report.describe_stalls(setup, outcome), small),
  ]
}
