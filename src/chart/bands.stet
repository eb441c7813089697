// Turns stretches of time into bands of color.
import ../bottlenecks { Bottleneck, Stretch }
import ../playback { Stall }
import ../ticks { Ticks }
import ./column_time
import ./frame { Frame, width }
import ./palette { Sight, color_of }
import ./svg { Color }

const thickness = 12

// Part of a column, in pixels from the top of its strip.
pub data Layer { color: Color, top: Int, bottom: Int }

// A layer that runs across neighboring columns.
pub data Band { left: Int, right: Int, layer: Layer }

// The fraction of a column's loading time that one bottleneck has.
data Share { bottleneck: Bottleneck, fraction: F64 }

// Each column takes the color of the bottleneck that has most of it.
pub fn of_main_bottlenecks(frame: Frame, stretches: [Stretch]) -> List<Band> {
  joined(shares_by_column(frame, stretches).map(shares => {
    main = shares.max_by(share => share.fraction) else panic("each bottleneck has a share")
    solid(color_of(main.bottleneck))
  }))
}

// Each column is split from top to bottom among the bottlenecks, by their shares.
pub fn of_bottlenecks(frame: Frame, stretches: [Stretch]) -> List<Band> {
  joined(shares_by_column(frame, stretches).map(shares => split(shares)))
}

// What the player sees: the loading screen, and then play with its stalls. A column only counts as
// a stall if play is stalled for at least half of it.
pub fn of_play(frame: Frame, play_start: Ticks, stalls: [Stall]) -> List<Band> {
  stalled = column_time.covered_by(frame, stalls.map(stall => (stall.from, stall.to)))
  whole_column = column_time.whole(frame)
  screen_end = frame.x(play_start)
  sights = List.filled_by(width, x => {
    if stalled[x].is_zero() {
      if x < screen_end { Sight.loading_screen } else { Sight.play }
    } else if stalled[x].mul_int(2).compare(whole_column) >= 0 {
      Sight.stall
    } else {
      Sight.brief_stalls
    }
  })

  joined(sights.map(sight => solid(sight.color)))
}

// Stretches can be far narrower than a pixel. This returns every bottleneck's share of each column,
// as far as loading goes.
fn shares_by_column(frame: Frame, stretches: [Stretch]) -> List<List<Share>> {
  last = stretches.last() else return []
  loading = column_time.covered_by(frame, [(0, last.to)])
  blamed = Bottleneck.all.map(bottleneck => {
    (bottleneck, column_time.covered_by(frame, spans_of(stretches, bottleneck)))
  })

  List.filled_by(max(frame.x(last.to), 1), x => blamed.map(((bottleneck, times)) => {
    fraction = times[x].divide_to_float(loading[x]) else panic("the column has some loading")
    Share { bottleneck, fraction }
  }))
}

fn spans_of(stretches: [Stretch], bottleneck: Bottleneck) -> List<(Ticks, Ticks)> {
  stretches.filter_map(one => if one.bottleneck == bottleneck { (one.from, one.to) } else { none })
}

fn solid(color: Color) -> List<Layer> { [Layer { color, top: 0, bottom: thickness }] }

// It rounds the edges and not the heights, so that the layers fill the column.
fn split(shares: [Share]) -> List<Layer> {
  var layers = List<Layer>(), filled = 0.0, top = 0
  for share in shares {
    filled += share.fraction
    bottom = (filled * F64(thickness)).round().to_int() else panic("a share is a fraction")
    if bottom > top {
      layers.push(Layer { color: color_of(share.bottleneck), top, bottom })
    }

    top = bottom
  }

  layers
}

// Joins neighboring columns that have the same layers.
fn joined(columns: [List<Layer>]) -> List<Band> {
  var bands = List<Band>(), left = 0
  for run in columns.chunks_by(layers => layers) {
    for layer in run[0] { bands.push(Band { left, right: left + run.size, layer }) }
    left += run.size
  }

  bands
}
