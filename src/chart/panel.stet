// One order on one drive. From the top, it has a heading, the plot, the strips and the late assets.
// Its origin is above the plot's left edge, so the axis labels are to the left of that.
import markup
import ../outcome { Outcome, Setup }
import ../report
import ../shortlist { Shortlist }
import ../units { ms_text, speed_text }
import ./callouts
import ./frame { Frame, height, width }
import ./late_list
import ./plot
import ./strips
import ./svg { Font }

const notes_top = 40
const note_pitch = 16
const note_font = Font { color: :muted }

// Widths are estimated generously, so a line that's estimated at this is no wider than the plot.
const heading_room = width + 8

// The notes are the lines of small print in its heading.
pub type Panel { setup: read Setup, outcome: read Outcome, notes: List<Text> }

pub data Drawing { parts: List<Html>, height: Int }

pub fn Panel.new(setup: Setup, outcome: Outcome) -> Panel {
  cause = match outcome.deciding_asset {
    some(asset) => "The head start is set by {note_font.shorten(setup.assets[asset].name, 300)}"
    none => "Every asset is on time without a head start"
  }

  var notes: List<Text> = [cause, report.describe_stalls(setup, outcome)]
  buffer_cost_ms = outcome.buffer_cost_ms()
  if buffer_cost_ms > 0 {
    notes.push("The buffer adds {ms_text(buffer_cost_ms)} to the load")
  }

  Panel { setup, outcome, notes }
}

pub fn Panel.add_floor(edit self, floor_ms: i128) {
  @notes.push("Floor {ms_text(floor_ms)}, which no order that keeps the dependencies can beat")
}

// These are the least that it can be drawn with. To match other panels, it may be given more.
pub fn Panel.end_ms(self) -> F64 { frame.end_ms(@outcome) }
pub fn Panel.heading_height(self) -> Int { notes_top + @notes.size * note_pitch }

// The time axis reaches `end_ms`, and at most `most_names` late assets are named.
pub fn Panel.draw(self, end_ms: F64, plot_top: Int, most_names: Int) -> Drawing {
  frame = Frame(@setup, end_ms, @outcome.drive)
  named = Shortlist(@outcome, most_names)
  strips_top = plot_top + height + 44
  list_top = strips_top + strips.height + 8
  parts: List<Html> = [
    svg.group("heading", @heading()),
    svg.group("plot", plot.draw(frame, @outcome), y: plot_top),
    svg.group("callouts", callouts.draw(frame, @setup, @outcome, named), y: plot_top),
    svg.group("strips", strips.draw(frame, @outcome), y: strips_top),
    svg.group("late-list", late_list.draw(frame, @setup, @outcome, named), y: list_top),
  ]
  Drawing { parts, height: list_top + late_list.height(named) }
}

fn Panel.heading(self) -> List<Html> {
  speed = speed_text(@outcome.drive.speed)
  head_start = "Head start {ms_text(@outcome.head_start_ms)}"
  large = Font { size: 17, is_bold: true }.fitted_to("{speed}  {head_start}", heading_room)
  var lines: List<Html> = [
    svg.text(0, 20, speed, large),
    svg.text(width, 20, head_start, Font { ..large, anchor: :end }),
  ]

  for index, note in @notes {
    font = note_font.fitted_to(note, heading_room)
    lines.push(svg.text(0, notes_top + index * note_pitch, note, font))
  }

  lines
}
