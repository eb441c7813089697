// The whole picture: a heading, and a panel for each drive, side by side. If the order by need is
// taken, it gets a second row of panels.
import markup
import ../outcome { Setup }
import ../proposal { Proposal }
import ../report
import ../results { Results }
import ./frame
import ./legend
import ./panel { Panel }
import ./svg { Font, Pen }

const title = "Loading supply and demand"
const margin = 28
const header_height = 156
const row_title_height = 40

// A panel's axis labels are in the gutter.
const gutter = 76
const panel_pitch = gutter + frame.width + 24

// One order's panels. A row that's alone has no name.
data Row { name: Str?, panels: List<Panel> }

// It's filled from the top down, and `bottom` is where the next thing goes.
data Page { parts: List<Html>, row_width: Int, bottom: Int }

// Each panel names at most `most_names` late assets.
pub fn draw(given: Results, proposed: Proposal?, most_names: Int) -> Text {
  rows = rows_to_draw(given, proposed)
  end_ms = shared_end_ms(rows)
  var page = Page {
    parts: header(given.setup),
    row_width: given.outcomes.size * panel_pitch,
    bottom: header_height,
  }

  for row in rows {
    if row.name is some(name) { page.add_row_title(name) }
    page.add_panels(row.panels, end_ms, most_names)
  }

  svg.document(2 * margin + page.row_width, page.bottom, title, page.parts)
}

fn rows_to_draw(given: Results, proposed: Proposal?) -> List<Row> {
  if proposed is some(proposal) and proposal.is_taken {
    var by_need = panels_of(proposal.by_need)
    for index, floor_ms in proposal.floors_ms { by_need[index].add_floor(floor_ms) }
    return [
      Row { name: "As given", panels: panels_of(given) },
      Row { name: "By need", panels: by_need },
    ]
  }

  [Row { name: none, panels: panels_of(given) }]
}

fn panels_of(results: Results) -> List<Panel> {
  results.outcomes.map(outcome => Panel(results.setup, outcome))
}

// Every panel gets the same time axis, which is long enough for them all.
fn shared_end_ms(rows: [Row]) -> F64 {
  rows.flat_map(row => row.panels.map(panel => panel.end_ms())).max_by(ms => ms)
    else panic("there's at least one drive")
}

fn header(setup: Setup) -> List<Html> {
  [
    svg.text(margin, 40, title, Font { size: 22, is_bold: true }),
    svg.text(margin, 62, report.describe(setup), Font { size: 13, color: :muted }),
    svg.group("legend", legend.draw(), margin, 80),
  ]
}

fn Page.add_row_title(edit self, name: Str) {
  words = svg.text(0, 22, name, Font { size: 19, is_bold: true })
  rule = svg.line("M0 32H{@row_width}", Pen { color: :idle })
  @parts.push(svg.group("row-title", [words, rule], margin, @bottom))
  @bottom += row_title_height
}

// The plots are level, though some panels have more to say above them than others.
fn Page.add_panels(edit self, panels: [Panel], end_ms: F64, most_names: Int) {
  plot_top = panels.map(panel => panel.heading_height()).max() else panic("a row has a panel")
  var tallest = 0
  for index, panel in panels {
    drawing = panel.draw(end_ms, plot_top, most_names)
    @parts.push(svg.group("panel", drawing.parts, margin + gutter + index * panel_pitch, @bottom))
    tallest = max(tallest, drawing.height)
  }

  @bottom += tallest + margin
}
