// The key to the chart's lines and colors. It fits above a single panel.
import markup
import ./plot
import ./shortfalls
import ./svg { Color, Font, Pen, Rect }

pub fn draw() -> List<Html> {
  [
    row(0, "Delivered, held back by", [
      (swatch(:blue), "drive"),
      (swatch(:green), "unpacking"),
      (swatch(:amber), "buffer"),
    ]),
    row(1, "Needed", [
      (stroke(plot.demand_pen), "demand"),
      (swatch(:red, shortfalls.opacity), "shortfall"),
      (stroke(plot.shifted_demand_pen), "demand with head start"),
    ]),
    row(2, "The player sees", [
      (swatch(:grid), "play"),
      (swatch(:pink), "brief stalls"),
      (swatch(:red), "stall"),
      (swatch(:ink), "loading screen"),
    ]),
  ]
}

fn row(index: Int, heading: Str, entries: [(Html, Str)]) -> Html {
  var parts: List<Html> = [svg.text(0, 10, heading, Font { color: :muted })]
  for column, (sample, label) in entries {
    parts.push(svg.group("key", [sample, svg.text(24, 10, label)], x: 144 + column * 96))
  }

  svg.group("keys", parts, y: index * 19)
}

fn swatch(color: Color, opacity: F64 = 1.0) -> Html {
  svg.rect(Rect { x: 0, y: 0, width: 18, height: 12 }, color, opacity)
}

fn stroke(pen: Pen) -> Html { svg.line("M0 6H18", pen) }
