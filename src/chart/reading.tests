// Reads a chart back from its SVG.
import big { Integer }
import ../outcome { Outcome }
import ../runs { Run }
import ../samples { Trial }
import ../ticks { Ticks }
import ./svg

// Returns every piece of the text that lies between the two markers.
pub fn between(text: Str, start: Str, end: Str) -> List<Text> {
  text.split_text(start).list()[1..].map(piece => "{piece.cut_text(end).0}")
}

pub fn groups(picture: Str, name: Str) -> Text {
  between(picture, "<g class='{name}'", "</g>").join("")
}

// Returns the text from the start of each panel to the next panel or row.
pub fn panel_texts(picture: Str) -> List<Text> {
  between(picture, "<g class='panel'", "<g class='row-title'")
}

pub fn paths(picture: Str, group: Str) -> List<Text> {
  between(groups(picture, group), " d='", "'")
}

pub data Bar { color: svg.Color, left: Int, right: Int, top: Int, bottom: Int }

pub fn rectangles(contents: Str) -> List<Bar> {
  between(contents, "<path d='M", "/>").map(bar => {
    color = svg.Color.all.first_where(one => bar.contains(one.hex)) else panic("it has a color")
    left = bar.cut(' ').0.to_int() else panic("it has an x")
    width = between(bar, "h", "v")[0].to_int() else panic("it has a width")
    top = between(bar, " ", "h")[0].to_int() else panic("it has a y")
    height = between(bar, "v", "H")[0].to_int() else panic("it has a height")
    Bar { color, left, right: left + width, top, bottom: top + height }
  })
}

// Describes each of a group's rectangles by its color and its left and right edges.
pub fn bars(picture: Str, group: Str) -> List<Text> {
  rectangles(groups(picture, group)).map(bar => "{bar.color.name} {bar.left}..{bar.right}")
}

// Returns a strip's 12 pixels in each column, from the top, as far as it goes. It fails if there's
// a gap or an overlap, or a rectangle of no size.
pub fn pixels_by_column(picture: Str, strip: Str) -> List<List<svg.Color>> {
  var columns = List<List<svg.Color>>()
  for bar in rectangles(groups(picture, strip)) {
    expect bar.left < bar.right
    if columns.size < bar.right { columns.grow_to(bar.right, []) }
    for edit pixels in columns[bar.left..bar.right] {
      expect bar.top == pixels.size < bar.bottom
      pixels.grow_to(bar.bottom, bar.color)
    }
  }

  expect columns.all(pixels => pixels.size == 12)
  columns
}

// This is for a strip that has one color in each column.
pub fn colors_by_column(picture: Str, strip: Str) -> List<svg.Color> {
  pixels_by_column(picture, strip).map(pixels => {
    expect pixels.all(color => color == pixels[0])
    pixels[0]
  })
}

// Returns the color of the delivered staircase in each column, until loading ends.
pub fn staircase_colors(picture: Str) -> List<svg.Color> {
  var colors = List<svg.Color>()
  for line in between(groups(picture, "delivery"), "<path d='M", "/>") {
    color = svg.Color.all.first_where(one => line.contains(one.hex)) else panic("it has a color")
    right = line.cut('\'').0.cut_last('H').1?.to_int() else panic("it ends with an x")
    if color is not :idle { colors.grow_to(right, color) }
  }

  colors
}

pub fn words(picture: Str) -> List<Text> {
  between(picture, "<text ", "</text>").map(element => "{element.cut('>').1 else ""}")
}

// Returns the y of each level line that the paths draw across each column of the plot.
pub fn levels_by_column(outlines: [Text]) -> List<List<Int>> {
  var columns = List.filled(440, List<Int>())
  for outline in outlines {
    var x = 0, y = 0
    for command in outline.replace("H", " H").replace("V", " V").replace("Z", "").words() {
      number = command.trim_prefix("M").trim_prefix("H").trim_prefix("V").to_int()
        else panic("a command has a number")
      if command.starts_with("H") {
        for column in min(x, number)..max(x, number) { columns[column].push(y) }
      }

      if command[0] is 'M' | 'H' { x = number } else { y = number }
    }
  }

  columns
}

// One drive's panel, with the scales that a reader would take from its axes' labels.
pub data Drawn { outcome: Outcome, picture: Text, last_ms: F64, top_bytes: F64 }

pub fn drawn(trial: Trial) -> Drawn { panels(runs.run_trial(trial))[0] }

// Returns the panels as given, and then any by need.
pub fn panels(run: Run) -> List<Drawn> {
  var outcomes = copy run.given.outcomes
  if run.proposed is some(proposal) and proposal.is_taken { outcomes += proposal.by_need.outcomes }
  texts = panel_texts(run.chart())
  expect texts.size == outcomes.size
  List.filled_by(outcomes.size, at => with_scales(outcomes[at], texts[at]))
}

fn with_scales(outcome: Outcome, picture: Str) -> Drawn {
  labels = words(groups(picture, "grid"))
  last_ms = value_of(labels[labels.size - 1])
  top_bytes = value_of(labels.last_where(label => label.ends_with("B")) else panic("it has bytes"))
  Drawn { outcome, picture, last_ms, top_bytes }
}

fn value_of(label: Str) -> F64 {
  (number, unit) = label.cut(' ')
  scale = match unit else "" {
    "ms" | "B" => 1.0
    "s" | "kB" => 1e3
    "MB" => 1e6
    "GB" => 1e9
    "TB" => 1e12
    else => panic("a label has a unit")
  }

  scale * (number.replace(",", "").to_float() else panic("a label has a number"))
}

// Anything this close to halfway between two pixels may be rounded to either.
pub const slack = 1e-6

// These are true positions, before any rounding to a pixel.
pub fn Drawn.x(self, time: Ticks) -> F64 {
  F64(time) / F64(@outcome.drive.speed) / 1e6 / @last_ms * 440.0
}

pub fn Drawn.y(self, bytes: Int) -> F64 { 280.0 - F64(bytes) / @top_bytes * 280.0 }

// The true height of the demand staircase at x.
pub fn Drawn.needed_y(self, x: F64) -> F64 {
  @y(@outcome.deliveries.sum(one => {
    if @x(@outcome.play_start + one.needed) <= x { one.size } else { 0 }
  }))
}

// A column's length in time. It's exact, since it's in 440ths of a tick.
pub fn Drawn.column_time(self) -> Integer {
  last_ms = Integer.from_float(@last_ms) else panic("the axis has an end")
  last_ms.mul_int(@outcome.drive.speed).mul_int(1_000_000)
}

// How much of these spans falls in column x, in the same unit. The last column takes anything
// that's past the end.
pub fn Drawn.time_in(self, x: Int, spans: [(Ticks, Ticks)]) -> Integer {
  var total = Integer.from_int(0)
  for (from, to) in spans {
    if @x(to) < F64(x - 1) or @x(from) > F64(x + 2) { continue }
    left = @column_time().mul_int(x)
    right = @column_time().mul_int(x + 1)
    var start = Integer.from_i128(from).mul_int(440), end = Integer.from_i128(to).mul_int(440)
    if start.compare(left) < 0 { start = left }
    if end.compare(right) > 0 and x < 439 { end = right }
    if start.compare(end) < 0 { total = total.add(end.sub(start)) }
  }

  total
}

// A time from `start` to `end` has to mark a column if it covers the column's middle, or if its
// start rounds to that column. It may do so if it comes within rounding of that.
pub fn must_mark(x: Int, start: F64, end: F64) -> Bool {
  (from, to) = rounding_to(x)
  middle = F64(x) + 0.5
  (start < middle - slack and end > middle + slack) or from + 2.0 * slack < start < to - 2.0 * slack
}

pub fn may_mark(x: Int, start: F64, end: F64) -> Bool {
  (from, to) = rounding_to(x)
  start <= to and end >= from
}

// Returns the first and last positions that may be rounded to a column. The last column takes the
// edge too.
pub fn rounding_to(x: Int) -> (F64, F64) {
  (F64(x) - 0.5 - slack, slack + if x == 439 { 440.0 } else { F64(x) + 0.5 })
}
