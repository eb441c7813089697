// Writes the names of the worst assets on the plot, each with a line down to where it's missed.
import markup
import ../outcome { Outcome, Setup }
import ../shortlist { Shortlist }
import ./frame { Frame }
import ./plot
import ./svg { Font, Pen, Rect }

const font = Font { size: 11, color: :dark_red, anchor: :end }
const pen = Pen { color: :dark_red, width: 0.7 }
const line_height = 13
const widest = 150
const most_lifts = 3

data Callout { label: Rect, leader: Rect }

// The worst assets get the first choice of room. One that finds none is still in the list below.
pub fn draw(frame: Frame, setup: Setup, outcome: Outcome, named: Shortlist) -> List<Html> {
  needed = plot.demand_curve(frame, outcome, outcome.play_start)
  delivered = plot.delivery_curve(frame, outcome)
  var taken = List<Rect>(), parts = List<Html>()
  for late in named.worst_first(outcome) {
    name = font.shorten(setup.assets[late.asset].name, widest)
    x = frame.x(outcome.play_start + outcome.deliveries[late.asset].needed)
    width = font.width_of(name)
    right = max(x, width)

    // Both curves only rise, so a label that clears them at its right end clears them all along.
    clear_y = min(needed.ys[right], delivered.ys[right]) - 5
    lowest = Rect { x: right - width, y: clear_y - line_height, width, height: line_height }
    Callout { label, leader } = find_room(lowest, x, needed.ys[x], taken) else continue
    taken += [label, leader]
    if label.x == 0 {
      // The text may end short of its leader here, so an underline joins them.
      parts.push(svg.line("M0 {leader.y}H{x}v{leader.height}", pen))
      parts.push(svg.text(0, label.y + 10, name, Font { ..font, anchor: :start }))
    } else {
      parts.push(svg.line("M{x} {leader.y}v{leader.height}", pen))
      parts.push(svg.text(right, label.y + 10, name, font))
    }
  }

  parts
}

// Lifts the label until it, and its line down to (x, y), are clear of all that's taken.
fn find_room(lowest: Rect, x: Int, y: Int, taken: [Rect]) -> Callout? {
  for lift in 0..=most_lifts {
    label = Rect { ..lowest, y: lowest.y - lift * line_height }
    if label.y < 0 { return none }
    bottom = label.y + label.height
    leader = Rect { x, y: bottom, width: 2, height: y - bottom }
    if not taken.any(other => other.overlaps(label) or other.overlaps(leader)) {
      return Callout { label, leader }
    }
  }

  none
}

test "a label is lifted over another, but its line never crosses one" {
  lowest = Rect { x: 50, y: 100, width: 50, height: line_height }
  expect find_room(lowest, 100, 120, [])?.label == lowest
  expect find_room(lowest, 100, 120, [Rect { ..lowest, x: 20 }])?.label.y == 87
  expect find_room(lowest, 100, 120, [Rect { ..lowest, x: 80 }]) is none
  expect find_room(Rect { ..lowest, y: -1 }, 100, 120, []) is none
}
