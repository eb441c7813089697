// The whole picture: a heading, and a panel for each drive, side by side. If the order by need is
// taken, it gets a second row of panels.
import markup
import ../outcome { Outcome, Setup }
import ../proposal { Proposal }
import ../report
import ../results { Results }
import ../shortlist
import ../units { ms_text, speed_text }
import ./callouts
import ./frame { Frame }
import ./late_list
import ./legend
import ./plot
import ./strips
import ./svg { Font, Pen }

const title = "Loading supply and demand"
const margin = 28
const header_height = 156
const row_title_height = 40

// A panel's origin is above its plot's left edge, and the axis labels are in the gutter.
const gutter = 76
const panel_pitch = gutter + frame.width + 24
const notes_top = 40
const note_pitch = 16
const note_font = Font { color: :muted }

// Widths are estimated generously, so a line that's estimated at this is no wider than the plot.
const heading_room = frame.width + 8

// One order's panels. If it has floors, there's one for each.
data Row { results: read Results, name: Str? = none, floors_ms: [i128]? = none }

data Panel { parts: List<Html>, height: Int }

// Each panel names at most `most_names` late assets.
pub fn draw(given: Results, proposed: Proposal?, most_names: Int) -> Text {
  rows = rows_to_draw(given, proposed)
  end_ms = rows.flat_map(row => row.results.outcomes.map(frame.end_ms)).max_by(ms => ms)
    else panic("there's at least one drive")
  var parts: List<Html> = [
    svg.text(margin, 40, title, Font { size: 22, is_bold: true }),
    svg.text(margin, 62, report.describe(given.setup), Font { size: 13, color: :muted }),
    svg.group("legend", legend.draw(), margin, 80),
  ]

  row_width = given.outcomes.size * panel_pitch
  var top = header_height
  for row in rows {
    if row.name is some(name) {
      parts.push(svg.group("row-title", row_title(name, row_width), margin, top))
      top += row_title_height
    }

    // The row's plots are level, though some panels have more to say than others.
    notes = List.filled_by(row.results.outcomes.size, index => {
      notes_on(
        row.results.setup,
        row.results.outcomes[index],
        row.floors_ms.map(floors => floors[index]),
      )
    })

    most_notes = notes.map(lines => lines.size).max() else panic("there's at least one drive")
    plot_top = notes_top + most_notes * note_pitch
    var tallest = 0
    for index, outcome in row.results.outcomes {
      panel = draw_panel(row.results.setup, outcome, notes[index], plot_top, end_ms, most_names)
      tallest = max(tallest, panel.height)
      parts.push(svg.group("panel", panel.parts, margin + gutter + index * panel_pitch, top))
    }

    top += tallest + margin
  }

  svg.document(2 * margin + row_width, top, title, parts)
}

fn rows_to_draw(given: Results, proposed: Proposal?) -> List<Row> {
  if proposed is some(proposal) and proposal.is_taken {
    return [
      Row { results: given, name: "As given" },
      Row { results: proposal.by_need, name: "By need", floors_ms: proposal.floors_ms },
    ]
  }

  [Row { results: given }]
}

fn row_title(name: Str, width: Int) -> List<Html> {
  [
    svg.text(0, 22, name, Font { size: 19, is_bold: true }),
    svg.line("M0 32H{width}", Pen { color: :idle }),
  ]
}

fn draw_panel(
  setup: Setup,
  outcome: Outcome,
  notes: [Text],
  plot_top: Int,
  end_ms: F64,
  most_names: Int,
) -> Panel {
  axes = Frame(setup, end_ms, outcome.drive)
  named = shortlist.select(outcome, most_names)
  strips_top = plot_top + frame.height + 44
  list_top = strips_top + strips.height + 8
  parts: List<Html> = [
    svg.group("heading", heading(outcome, notes)),
    svg.group("plot", plot.draw(axes, outcome), y: plot_top),
    svg.group("callouts", callouts.draw(axes, setup, outcome, named.worst), y: plot_top),
    svg.group("strips", strips.draw(axes, outcome), y: strips_top),
    svg.group("late-list", late_list.draw(axes, setup, outcome, named), y: list_top),
  ]
  Panel { parts, height: list_top + late_list.height(named) }
}

fn heading(outcome: Outcome, notes: [Text]) -> List<Html> {
  speed = speed_text(outcome.drive.speed)
  head_start = "Head start {ms_text(outcome.head_start_ms)}"
  large = Font { size: 17, is_bold: true }.fitted_to("{speed}  {head_start}", heading_room)
  var lines: List<Html> = [
    svg.text(0, 20, speed, large),
    svg.text(frame.width, 20, head_start, Font { ..large, anchor: :end }),
  ]

  for index, note in notes {
    lines.push(
      svg.text(0, notes_top + index * note_pitch, note, note_font.fitted_to(note, heading_room))
    )
  }

  lines
}

// The lines of small print in a panel's heading.
fn notes_on(setup: Setup, outcome: Outcome, floor_ms: i128?) -> List<Text> {
  cause = match outcome.deciding_asset {
    some(asset) => "The head start is set by {note_font.shorten(setup.assets[asset].name, 300)}"
    none => "Every asset is on time without a head start"
  }

  var notes: List<Text> = [cause, report.describe_stalls(setup, outcome)]
  buffer_cost_ms = outcome.buffer_cost_ms()
  if buffer_cost_ms > 0 {
    notes.push("The buffer adds {ms_text(buffer_cost_ms)} to the load")
  }

  if floor_ms is some(ms) {
    notes.push("Floor {ms_text(ms)}, which no order that keeps the dependencies can beat")
  }

  notes
}
