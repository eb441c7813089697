// The few shapes and colors that the chart is made of. Positions are whole pixels.
import markup
import unicode

pub table Color | hex: Str {
  paper         | "#ffffff"
  ink           | "#1f2733"
  muted         | "#626d7d"
  idle          | "#aab2bf"
  light_gray    | "#e7eaef"
  blue          | "#2c6ecb"
  green         | "#0f9d84"
  amber         | "#eba117"
  pink          | "#f08ab0"
  red           | "#dc2f3c"
  dark_red      | "#9c1c27"
}

pub data Rect { x: Int, y: Int, width: Int, height: Int }
pub type Anchor = start | middle | end

pub data Font {
  size: Int = 12,
  color: Color = :ink,
  anchor: Anchor = :start,
  is_bold: Bool = false,
}

pub data Pen { color: Color, width: F64 = 1.0, is_dashed: Bool = false }

pub fn Rect.overlaps(self, other: Rect) -> Bool {
  @x < other.x + other.width
    and other.x < @x + @width
    and @y < other.y + other.height
    and other.y < @y + @height
}

pub fn document(width: Int, height: Int, title: Str, parts: List<Html>) -> Text {
  root: Html = """
    <svg xmlns="http://www.w3.org/2000/svg" width="{width}" height="{height}"
      viewBox="0 0 {width} {height}" font-family="Helvetica, Arial, sans-serif">
    <title>{title}</title>
    {rect(Rect { x: 0, y: 0, width, height }, :paper)}{parts}</svg>

    """
  root.xml()
}

// Moves the parts' origin to (x, y). The name is a class, by which a reader can find the group.
pub fn group(name: Str, parts: List<Html>, x: Int = 0, y: Int = 0) -> Html {
  "<g class='{name}' transform='translate({x} {y})'>\n{parts}</g>\n"
}

pub fn rect(box: Rect, color: Color, opacity: F64 = 1.0) -> Html {
  area("M{box.x} {box.y}h{box.width}v{box.height}H{box.x}", color, opacity)
}

pub fn area(path: Str, color: Color, opacity: F64) -> Html {
  "<path d='{path}Z' fill='{color.hex}' fill-opacity='{opacity.to_fixed(2)}'/>\n"
}

pub fn line(path: Str, pen: Pen) -> Html {
  dashes = if pen.is_dashed { "4 3" } else { "none" }
  """
    <path d='{path}' fill='none' stroke='{pen.color.hex}'
      stroke-width='{pen.width.to_fixed(1)}' stroke-dasharray='{dashes}'/>

    """
}

pub fn text(x: Int, y: Int, words: Str, font: Font = Font {}) -> Html {
  weight = if font.is_bold { "bold" } else { "normal" }
  """
    <text x='{x}' y='{y}' font-size='{font.size}' font-weight='{weight}'
      fill='{font.color.hex}' text-anchor='{font.anchor.name}'>{words}</text>

    """
}

// A browser shows this while the pointer is over the group that holds it.
pub fn tooltip(words: Str) -> Html { "<title>{words}</title>\n" }

// This is an estimate on the generous side, since the viewer chooses the typeface.
pub fn Font.width_of(self, words: Str) -> Int {
  var percent = 0
  for char in words.chars {
    if unicode.char_width(char) == 0 { continue }
    percent += percent_of_font_size(char) + if @is_bold { 5 } else { 0 }
  }

  (percent * @size).ceil_div(100)
}

fn percent_of_font_size(char: Char) -> Int {
  match char {
    'f' | 'i' | 'j' | 'l' | 'r' | 't' | ' ' | '.' | ',' | '/' | '·' => 34
    'm' | 'w' | 'M' | 'W' | '%' | 'æ' | 'œ' => 95
    'π' | 'ψ' | 'ω' | 'м' | 'ф' | 'ш' | 'щ' | 'ы' | 'ю' | 'љ' | 'њ' => 95
    'A'..='Z' | '&' => 78
    '!'..='~' if char != '@' => 59
    _ if unicode.char_width(char) == 2 => if unicode.is_letter(char) { 110 } else { 125 }
    _ if unicode.is_letter(char) and not unicode.is_upper(char) => 68
    else => 110
  }
}

// Makes the font smaller, if it has to be, for words that can't be shortened.
pub fn Font.fitted_to(self, words: Str, width: Size) -> Font {
  var font = self
  while font.width_of(words) > width { font.size -= 1 }
  font
}

// Drops the start of a name that's too wide, since paths differ most at their ends.
pub fn Font.shorten(self, name: Str, width: Int) -> Text {
  if @width_of(name) <= width { return name }
  too_wide = (unicode.display_width(name) + 1).partition_point(columns => {
    @width_of(unicode.truncate_start(name, columns)) <= width
  })

  unicode.truncate_start(name, max(too_wide - 1, 1))
}
