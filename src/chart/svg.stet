// The few shapes and colors that the chart is made of. Positions are whole pixels.
import markup

pub table Color | hex: Str {
  paper         | "#ffffff"
  ink           | "#1f2733"
  muted         | "#626d7d"
  idle          | "#aab2bf"
  grid          | "#e7eaef"
  blue          | "#2c6ecb"
  green         | "#0f9d84"
  amber         | "#eba117"
  red           | "#dc2f3c"
}

pub data Rect { x: Int, y: Int, width: Int, height: Int }
pub type Anchor = start | middle | end

pub data Font {
  size: Int = 12,
  color: Color = :ink,
  anchor: Anchor = :start,
  is_bold: Bool = false,
}

pub data Pen { color: Color, width: F64 = 1.0, is_dashed: Bool = false }

pub fn document(width: Int, height: Int, title: Str, parts: List<Html>) -> Text {
  root: Html = """
    <svg xmlns="http://www.w3.org/2000/svg" width="{width}" height="{height}"
      viewBox="0 0 {width} {height}" font-family="Helvetica, Arial, sans-serif">
    <title>{title}</title>
    {rect(Rect { x: 0, y: 0, width, height }, :paper)}{parts}</svg>

    """
  root.xml()
}

// Moves the parts' origin to (x, y). The name is a class, by which a reader can find the group.
pub fn group(name: Str, parts: List<Html>, x: Int = 0, y: Int = 0) -> Html {
  "<g class='{name}' transform='translate({x} {y})'>\n{parts}</g>\n"
}

pub fn rect(box: Rect, color: Color, opacity: F64 = 1.0) -> Html {
  area("M{box.x} {box.y}h{box.width}v{box.height}H{box.x}", color, opacity)
}

pub fn area(path: Str, color: Color, opacity: F64) -> Html {
  "<path d='{path}Z' fill='{color.hex}' fill-opacity='{opacity.to_fixed(2)}'/>\n"
}

pub fn line(path: Str, pen: Pen) -> Html {
  dashes = if pen.is_dashed { "4 3" } else { "none" }
  """
    <path d='{path}' fill='none' stroke='{pen.color.hex}'
      stroke-width='{pen.width.to_fixed(1)}' stroke-dasharray='{dashes}'/>

    """
}

pub fn text(x: Int, y: Int, words: Str, font: Font = Font {}) -> Html {
  weight = if font.is_bold { "bold" } else { "normal" }
  """
    <text x='{x}' y='{y}' font-size='{font.size}' font-weight='{weight}'
      fill='{font.color.hex}' text-anchor='{font.anchor.name}'>{words}</text>

    """
}
