// Lays a chart's text out as a browser would.
import ../runs { run_linked }
import ../samples { LinkedTrial }
import ./reading { between }
import ./svg { Rect }
import ./widths

// The box is in hundredths of a pixel, from the panel's origin.
data Label { words: Text, box: Rect, is_in_heading: Bool }
data Group { name: Text, x: Int, y: Int }

fn number(text: Str) -> Int { text.to_int() else panic("it's a whole number") }
fn attribute(tag: Str, name: Str) -> Text { between(tag, " {name}='", "'")[0] }

fn labels(panel: Str) -> List<Label> {
  regular = widths.measured(false)
  bold = widths.measured(true)
  var found = List<Label>(), open: List<Group> = [Group { name: "panel", x: 0, y: 0 }]
  for tag in panel.split('<') {
    outer = open.last() else break
    if tag.starts_with("g ") {
      (x, some(y)) = between(tag, "translate(", ")")[0].cut(' ') else panic("it has an x and a y")
      name = attribute(tag, "class")
      open.push(Group { name, x: outer.x + number(x), y: outer.y + number(y) })
    } else if tag.starts_with("/g>") {
      _ = open.pop()
    } else if tag.starts_with("text ") {
      words = tag.cut('>').1 else panic("the tag ends")
      size = number(attribute(tag, "font-size"))
      font = if attribute(tag, "font-weight") == "bold" { bold } else { regular }

      // A space is as wide as a comma.
      width = size * words.replace(" ", ",").char_list().sum(char => font[char])
      lead = match attribute(tag, "text-anchor") {
        "start" => 0
        "middle" => width / 2
        else => width
      }

      x = 100 * (outer.x + number(attribute(tag, "x"))) - lead
      y = 100 * (outer.y + number(attribute(tag, "y"))) - 78 * size
      box = Rect { x, y, width, height: 100 * size }
      found.push(Label { words, box, is_in_heading: outer.name == "heading" })
    }
  }

  found
}

// A panel's plot is 440 pixels wide, and its heading stays right above that. Other labels may reach
// 81 to the left of it, as "with head start" does, and 25 to the right.
fn Label.is_in_place(self, plot_top: Int) -> Bool {
  (left, right) = if @is_in_heading { (0, 440) } else { (-81, 465) }
  100 * left <= @box.x
    and @box.x + @box.width <= 100 * right
    and @box.y >= 0
    and (not @is_in_heading or @box.y + @box.height <= 100 * plot_top)
}

fn expect_text_to_fit(linked: LinkedTrial, speeds: [Int]) {
  for panel in reading.panels(run_linked(linked, speeds).reordered()) {
    plot_top = number(between(panel.picture, "class='plot' transform='translate(0 ", ")")[0])
    all = labels(panel.picture)
    expect all.filter(label => not label.is_in_place(plot_top)).map(label => label.words) == []
    for at, label in all {
      expect all[..at].filter(one => one.box.overlaps(label.box)).map(one => one.words) == []
    }
  }
}

test "no text overlaps another or leaves its panel" (seed: u64) {
  trial = samples.varied(seed)
  expect_text_to_fit(trial.with_links(seed), [trial.speed, trial.speed.ceil_div(2)])
}

test "no text overlaps another or leaves its panel, with every number at a limit" {
  trial = samples.each_extreme()
  expect_text_to_fit(trial.without_links(), [trial.speed])
}
