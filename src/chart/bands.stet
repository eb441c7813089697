// Turns stretches of time into bands of color.
import ../bottlenecks { Bottleneck, Stretch }
import ../playback { Stall }
import ../ticks { Ticks }
import ./column_time
import ./frame { Frame, width }
import ./palette { Sight, color_of }
import ./svg { Color }

pub const thickness = 12

pub data Band { left: Int, right: Int, color: Color, top: Int = 0, bottom: Int = thickness }

// Stretches can be far narrower than a pixel. This returns each bottleneck's share of the loading
// time in each column, as far as loading goes.
fn shares_by_column(frame: Frame, stretches: [Stretch]) -> List<List<F64>> {
  last = stretches.last() else return []
  loading = column_time.covered_by(frame, [(0, last.to)])
  blamed = Bottleneck.all.map(kind => {
    column_time.covered_by(frame, stretches.filter_map(one => {
      if one.bottleneck == kind { (one.from, one.to) } else { none }
    }))
  })

  List.filled_by(max(frame.x(last.to), 1), x => {
    blamed.map(times => times[x].divide_to_float(loading[x]) else panic("it has some loading"))
  })
}

// Each column takes the color of the bottleneck that has most of it.
pub fn of_main_bottlenecks(frame: Frame, stretches: [Stretch]) -> List<Band> {
  of_columns(shares_by_column(frame, stretches).map(shares => {
    color_of(Bottleneck.all.max_by(one => shares[Int(one)]) else panic("there are three"))
  }))
}

// Each column is split from top to bottom among the bottlenecks, by their shares.
pub fn of_bottlenecks(frame: Frame, stretches: [Stretch]) -> List<Band> {
  var bands = List<Band>(), left = 0
  for run in shares_by_column(frame, stretches).map(lower_edges).chunks_by(edges => edges) {
    var top = 0
    for kind in Bottleneck.all {
      bottom = run[0][Int(kind)]
      if bottom > top {
        bands.push(Band { left, right: left + run.size, color: color_of(kind), top, bottom })
      }

      top = bottom
    }

    left += run.size
  }

  bands
}

// It rounds the edges and not the heights, so that the shares fill the column.
fn lower_edges(shares: List<F64>) -> List<Int> {
  List.filled_by(shares.size, at => {
    (shares[..at + 1].sum() * F64(thickness)).round().to_int() else panic("a share is a fraction")
  })
}

// What the player sees: the loading screen, and then play with its stalls. A column only counts as
// a stall if play is stalled for at least half of it.
pub fn of_play(frame: Frame, play_start: Ticks, stalls: [Stall]) -> List<Band> {
  stalled = column_time.covered_by(frame, stalls.map(stall => (stall.from, stall.to)))
  whole_column = column_time.whole(frame)
  sights = List.filled_by(width, x => {
    if stalled[x].mul_int(2).compare(whole_column) >= 0 {
      Sight.stall
    } else if not stalled[x].is_zero() {
      Sight.brief_stalls
    } else if x < frame.x(play_start) {
      Sight.loading_screen
    } else {
      Sight.play
    }
  })

  of_columns(sights.map(sight => sight.color))
}

// Joins neighboring columns of one color.
fn of_columns(colors: [Color]) -> List<Band> {
  var bands = List<Band>(), left = 0
  for run in colors.chunks_by(color => color) {
    bands.push(Band { left, right: left + run.size, color: run[0] })
    left += run.size
  }

  bands
}
