// The late assets, by name. Each has a bar on the plot's time axis, from its need to its delivery.
import markup
import ../outcome { LateAsset, Outcome, Setup }
import ../report
import ../shortlist { Shortlist }
import ../units { ms_text }
import ./frame { Frame, width }
import ./palette { Sight, shortfall_color, shortfall_opacity }
import ./svg { Font, Rect }

const row_height = 24

pub fn height(named: Shortlist) -> Int {
  (named.rows.size + if named.left_out > 0 { 1 } else { 0 }) * row_height
}

pub fn draw(frame: Frame, setup: Setup, outcome: Outcome, named: Shortlist) -> List<Html> {
  var parts = List<Html>()
  for index, late in named.rows {
    contents = row(frame, outcome, late, setup.assets[late.asset].name)
    parts.push(svg.group("late", contents, y: index * row_height))
  }

  if named.left_out > 0 {
    rest = report.describe_left_out(named.left_out)
    parts.push(svg.text(0, named.rows.size * row_height + 12, rest, Font { color: :muted }))
  }

  parts
}

fn row(frame: Frame, outcome: Outcome, late: LateAsset, name: Str) -> List<Html> {
  delivery = outcome.deliveries[late.asset]
  due = outcome.play_start + delivery.needed
  lateness = bar(frame.rounded_edges(due, delivery.delivered))
  stall_note = if late.stall_ms > 0 { "stalls {ms_text(late.stall_ms)} · " } else { "" }
  figures = "{stall_note}{ms_text(late.late_ms)} late"
  figures_font = Font { size: 11, color: :muted, anchor: :end }
  name_font = Font { is_bold: outcome.deciding_asset == late.asset }
  var parts: List<Html> = [
    svg.tooltip(name),
    svg.text(0, 12, name_font.shorten(name, width - figures_font.width_of(figures) - 8), name_font),
    svg.text(width, 12, figures, figures_font),
    svg.rect(bar((0, width)), :light_gray),
    svg.rect(lateness, shortfall_color, shortfall_opacity),
  ]

  if late.stall_start is some(from) {
    parts.push(svg.rect(bar(frame.rounded_edges(from, delivery.delivered)), Sight.stall.color))
  }

  parts
}

fn bar(edges: (Int, Int)) -> Rect {
  (left, right) = edges
  Rect { x: left, y: 16, width: right - left, height: 4 }
}
