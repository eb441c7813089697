// The key to the chart's lines and colors. It fits above a single panel.
import markup
import ../bottlenecks { Bottleneck }
import ./palette { Sight, color_of, shortfall_color, shortfall_opacity }
import ./plot
import ./svg { Color, Font, Pen, Rect }

pub fn draw() -> List<Html> {
  [
    row(0, "Delivered, held back by", Bottleneck.all.map(one => (swatch(color_of(one)), one.name))),
    row(1, "Needed", [
      (stroke(plot.demand_pen), "demand"),
      (swatch(shortfall_color, shortfall_opacity), "shortfall"),
      (stroke(plot.shifted_demand_pen), "demand with head start"),
    ]),
    row(2, "The player sees", Sight.all.map(sight => (swatch(sight.color), sight.label))),
  ]
}

fn row(index: Int, heading: Str, entries: [(Html, Str)]) -> Html {
  var parts: List<Html> = [svg.text(0, 10, heading, Font { color: :muted })]
  for column, (sample, label) in entries {
    parts.push(svg.group("key", [sample, svg.text(24, 10, label)], x: 144 + column * 96))
  }

  svg.group("keys", parts, y: index * 19)
}

fn swatch(color: Color, opacity: F64 = 1.0) -> Html {
  svg.rect(Rect { x: 0, y: 0, width: 18, height: 12 }, color, opacity)
}

fn stroke(pen: Pen) -> Html { svg.line("M0 6H18", pen) }
