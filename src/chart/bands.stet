// Turns stretches of time into bands of color.
import ../bottlenecks { Bottleneck, Stretch }
import ../playback { Stall }
import ../ticks { Ticks }
import ./frame { Frame, width }
import ./svg { Color }

pub data Band { left: Int, right: Int, color: Color }

table color_of(bottleneck: Bottleneck) -> Color {
  :drive     => :blue
  :unpacking => :green
  :buffer    => :amber
}

// Stretches can be far narrower than a pixel, so each column shows the bottleneck that has most of
// it.
pub fn of_bottlenecks(frame: Frame, stretches: [Stretch]) -> List<Band> {
  last = stretches.last() else return []
  var shares = List.filled(max(frame.x(last.to), 1), [0.0; 3])
  for stretch in stretches {
    from = frame.time.position(frame.ms(stretch.from))
    to = frame.time.position(frame.ms(stretch.to))
    left = from.floor().to_int_clamped(0, shares.size)
    right = to.ceil().to_int_clamped(0, shares.size)
    for column in left..right {
      shares[column][Int(stretch.bottleneck)] += min(to, F64(column + 1)) - max(from, F64(column))
    }
  }

  of_columns(shares.map(share => {
    color_of(Bottleneck.all.max_by(one => share[Int(one)]) else panic("there are three"))
  }))
}

// What the player sees: the loading screen, and then play with its stalls.
pub fn of_play(frame: Frame, play_start: Ticks, stalls: [Stall]) -> List<Band> {
  var colors =
    List.filled_by(width, x => if x < frame.x(play_start) { Color.ink } else { Color.grid })
  for stall in stalls {
    (left, right) = frame.columns(stall.from, stall.to)
    for x in left..right { colors[x] = :red }
  }

  of_columns(colors)
}

// Joins neighboring columns of one color.
fn of_columns(colors: [Color]) -> List<Band> {
  var bands = List<Band>(), left = 0
  for run in colors.chunks_by(color => color) {
    bands.push(Band { left, right: left + run.size, color: run[0] })
    left += run.size
  }

  bands
}
