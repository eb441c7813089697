// Measures exactly how much of each column's time some spans cover, for a color or a share that
// depends on the amount. `Frame.rounded_edges` won't do for that: it gives a whole column to the
// briefest span, so a few milliseconds of stalls would look like seconds.
//
// A column's edges fall between ticks, so its time is counted in parts, `width` of them to a tick.
import big { Integer }
import ../ticks { Ticks }
import ./frame { Frame, width }

fn in_parts(time: Ticks) -> Integer { Integer.from_i128(time).mul_int(width) }

// How long each column lasts, in parts.
pub fn whole(frame: Frame) -> Integer {
  end_ms = Integer.from_float(frame.time.end()) else panic("an axis has an end")
  end_ms.mul(Integer.from_i128(frame.drive.ticks_per_ms()))
}

// Returns how many parts of each column the spans cover. They're in order, and don't overlap. The
// axis was chosen with floats and may end a hair early, so the last column takes the rest.
pub fn covered_by(frame: Frame, spans: [(Ticks, Ticks)]) -> List<Integer> {
  whole_column = whole(frame)
  var times = List<Integer>(), ended = 0, ended_time: Ticks = 0, covered_before = in_parts(0)
  for x in 1..=width {
    edge = whole_column.mul_int(x)
    ending =
      spans[ended..].partition_point(span => x == width or in_parts(span.1).compare(edge) <= 0)
    ended_time += spans[ended..ended + ending].sum(((from, to)) => to - from)
    ended += ending

    var covered = in_parts(ended_time)
    if spans.get(ended) is some((from, _)) and in_parts(from).compare(edge) < 0 {
      covered = covered.add(edge.sub(in_parts(from)))
    }

    times.push(covered.sub(covered_before))
    covered_before = covered
  }

  times
}
