// Turns stretches of time into bands of color.
import ../bottlenecks { Bottleneck, Stretch }
import ./frame { Frame }
import ./svg { Color }

pub data Band { left: Int, right: Int, color: Color }

table color_of(bottleneck: Bottleneck) -> Color {
  :drive     => :blue
  :unpacking => :green
  :buffer    => :amber
}

// Stretches can be far narrower than a pixel, so each column shows the bottleneck that has most of
// it.
pub fn of_bottlenecks(frame: Frame, stretches: [Stretch]) -> List<Band> {
  last = stretches.last() else return []
  var shares = List.filled(max(frame.x(last.to), 1), [0.0; 3])
  for stretch in stretches {
    from = frame.time.position(frame.ms(stretch.from))
    to = frame.time.position(frame.ms(stretch.to))
    for column in from.floor().to_int_clamped(0, shares.size)..to.ceil()
        .to_int_clamped(0, shares.size) {
      shares[column][Int(stretch.bottleneck)] += min(to, F64(column + 1)) - max(from, F64(column))
    }
  }

  of_columns(
    shares.map(share => Bottleneck.all.max_by(one => share[Int(one)]).map(one => color_of(one)))
  )
}

// Joins neighboring columns of one color, and leaves a gap where there's none.
pub fn of_columns(colors: [Color?]) -> List<Band> {
  var bands = List<Band>(), left = 0
  for run in colors.chunks_by(color => color) {
    if run[0] is some(color) { bands.push(Band { left, right: left + run.size, color }) }
    left += run.size
  }

  bands
}
