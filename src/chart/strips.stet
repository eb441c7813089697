// The bars below a plot, which share its time axis.
import markup
import ../outcome { Outcome }
import ./bands { Band, Layer }
import ./frame { Frame }
import ./svg { Font, Rect }

const pitch = 18
pub const height = 3 * pitch

pub fn draw(frame: Frame, outcome: Outcome) -> List<Html> {
  [
    strip(0, "bottleneck", bands.of_bottlenecks(frame, outcome.stretches)),
    strip(1, "play", bands.of_play(frame, outcome.play_start, outcome.stalls)),
    strip(2, "with head start", bands.of_play(frame, outcome.head_start(), [])),
  ]
}

fn strip(row: Int, label: Str, colored: [Band]) -> Html {
  var parts = colored.map(rectangle)
  parts.push(svg.text(-8, 10, label, Font { size: 11, color: :muted, anchor: :end }))
  svg.group(label.replace(" ", "-"), parts, y: row * pitch)
}

fn rectangle(band: Band) -> Html {
  Layer { color, top, bottom } = band.layer
  svg.rect(
    Rect { x: band.left, y: top, width: band.right - band.left, height: bottom - top },
    color,
  )
}
