// Shades the bytes that are needed and haven't arrived. The shading hangs from the demand curve. It
// reaches past the delivery curve where assets were read before others that are needed sooner.
import markup
import ../demand { Step }
import ../outcome { Outcome }
import ./frame { Frame, width }
import ./palette { shortfall_color, shortfall_opacity }
import ./svg

// The smallest asset can stall play, so its shortfall has to show. Even then the curves can cover
// it, so the space above it gets a pale wash.
const least_thickness = 4
const wash_opacity = 0.08

data Gap { top: Int, bottom: Int }

pub fn draw(frame: Frame, outcome: Outcome) -> Html {
  var shapes = List<Html>(), washes = List<Html>(), left = 0
  steps = demand.steps(outcome.deliveries, outcome.play_start)
  for run in gaps_by_column(frame, steps).chunks_by(gap => gap is none) {
    gaps = run.filter_map(gap => gap)
    if not gaps.is_empty() {
      shapes.push(svg.area(outline(left, gaps), shortfall_color, shortfall_opacity))
      above = gaps.map(gap => Gap { top: 0, bottom: gap.top })
      washes.push(svg.area(outline(left, above), shortfall_color, wash_opacity))
    }

    left += run.size
  }

  Html.join([svg.group("washes", washes), svg.group("shortfalls", shapes)])
}

// An asset is missing during this step, which falls in column x.
spec fn is_short_in(frame: Frame, steps: [Step], index: Int, x: Int) -> Bool {
  step = steps.get(index) else return false
  next = steps.get(index + 1) else return false
  left = min(frame.x(step.at), width - 1)
  step.missing_assets != 0 and (x == left or left < x < frame.x(next.at))
}

fn gaps_by_column(frame: Frame, steps: [Step]) -> List<Gap?> {
  claim result.size == width
  claim every x, gap in result {
    (gap is not none) == any index in 0..steps.size { is_short_in(frame, steps, index, x) }
  }

  claim every gap in result {
    if gap is some(shaded) { shaded.bottom - shaded.top >= 4 }
  }

  // Where several steps share a column, its shading takes in the missing bytes of each.
  claim every x, gap in result {
    every index, step in steps {
      if is_short_in(frame, steps, index, x) and 0 <= step.missing_bytes <= step.needed_bytes {
        gap is some(shaded)
          and shaded.top <= frame.y(step.needed_bytes)
          and shaded.bottom >= frame.y(step.needed_bytes - step.missing_bytes)
      }
    }
  }

  var gaps: List<Gap?> = List.filled(width, none)
  for index, step in steps {
    if step.missing_assets == 0 { continue }
    top = frame.y(step.needed_bytes)
    bottom = max(frame.y(step.needed_bytes - step.missing_bytes), top + least_thickness)
    (left, right) = frame.rounded_edges(step.at, steps[index + 1].at)
    for x in left..right {
      earlier = gaps[x] else Gap { top, bottom }
      gaps[x] = Gap { top: min(top, earlier.top), bottom: max(bottom, earlier.bottom) }
    }
  }

  gaps
}

// Goes right along the tops, and back along the bottoms.
fn outline(left: Int, gaps: [Gap]) -> Text {
  var path = "M{left} {gaps[0].bottom}", x = left
  for level in gaps.chunks_by(gap => gap.top) {
    x += level.size
    path.add("V{level[0].top}H{x}")
  }

  for level in gaps.reversed().chunks_by(gap => gap.bottom) {
    x -= level.size
    path.add("V{level[0].bottom}H{x}")
  }

  path
}
