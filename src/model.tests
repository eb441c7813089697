// A slow model of the rules, in numbers that can't overflow. It shares no code with the program.
import big { Integer }
import ./samples { LinkedTrial, Trial, written_ms }

// The figures are worded as in the summary, without commas or padding.
pub data Prediction {
  head_start: Text,
  set_by: Text,
  stall_count: Int,
  stalled: Text,
  late_rows: List<Text>,
}

pub fn predict(trial: Trial) -> Prediction {
  delivered = delivery_times(trial)
  needed = trial.rows.map(row => time_of(trial, row.needed))
  screen = time_of(trial, trial.screen)

  var head_start = zero(), set_by = "-"
  for asset, need in needed {
    if is_before(need.add(head_start), delivered[asset]) {
      head_start = delivered[asset].sub(need)
      set_by = "asset{asset}"
    }
  }

  // Play goes from one need to the next, and waits at each for the last of its assets.
  var stalled = zero(), stall_count = 0, late_rows = List<Text>()
  var moments = trial.rows.map(row => row.needed).sorted()
  moments.dedup()
  for moment in moments {
    together = positions(needed.size).filter(at => trial.rows[at].needed == moment)
    due = screen.add(time_of(trial, moment))
    reached = due.add(stalled)
    var resumed = reached, awaited = -1
    for asset in together {
      if is_before(resumed, delivered[asset]) {
        resumed = delivered[asset]
        awaited = asset
      }
    }

    for asset in together.filter(at => is_before(due, delivered[at])) {
      late = reported(trial, delivered[asset].sub(due))
      stall = if asset == awaited { reported(trial, resumed.sub(reached)) } else { "-" }
      late_rows.push("{written_ms(moment).without_trailing_zeros()} ms {late} {stall} asset{asset}")
    }

    if awaited >= 0 { stall_count += 1 }
    stalled = resumed.sub(due)
  }

  Prediction {
    head_start: reported(trial, head_start),
    set_by,
    stall_count,
    stalled: reported(trial, stalled),
    late_rows,
  }
}

// Cuts the full table as --top does, going only by the text of its rows. A row stays if fewer than
// `top` others go before it.
pub fn Prediction.top_rows(self, top: Int) -> List<Text> {
  all = positions(@late_rows.size)
  kept = all.filter(at => all.count(other => @goes_before(other, at)) < top)
  var lines = kept.map(at => @late_rows[at])
  match all.size - kept.size {
    0 => {}
    1 => lines.push("and 1 more late asset")
    rest => lines.push("and {rest} more late assets")
  }

  lines
}

fn Prediction.goes_before(self, at: Int, other: Int) -> Bool {
  first = @harm_of(@late_rows[at])
  second = @harm_of(@late_rows[other])
  first > second or (first == second and at < other)
}

// A figure may not fit in an Int, so it's compared by its length, and then as text. "-" is before
// any digit.
fn Prediction.harm_of(self, row: Str) -> (Bool, (Int, Text), (Int, Text)) {
  [_, _, late, _, stall, .., name] = row.words().list() else panic("a row has every column")
  (name == @set_by, (stall.size, stall), (late.size, late))
}

// How much sooner the last asset would be delivered with an unlimited buffer, if at all.
pub fn buffer_cost(trial: Trial) -> Text? {
  last = trial.rows.size - 1
  unlimited = Trial { ..trial, buffer: trial.rows.sum(row => row.size) }
  cost = delivery_times(trial)[last].sub(delivery_times(unlimited)[last])
  if cost.is_zero() { none } else { reported(trial, cost) }
}

// Plays the machine out. It starts whatever can start, and then skips to the next thing to finish.
fn delivery_times(trial: Trial) -> List<Integer> {
  rows = trial.rows
  var delivered = List<Integer>(), now = zero(), free = trial.buffer, fully_read = 0
  var read_ends: Integer? = none, unpack_ends: Integer? = none
  while delivered.size < rows.size {
    if read_ends is none and rows.get(fully_read) is some(row) and row.size <= free {
      free -= row.size
      read_ends = now.add(Integer.from_int(row.size).mul_int(1_000_000_000))
    }

    if unpack_ends is none and delivered.size < fully_read {
      unpack_ends = now.add(time_of(trial, rows[delivered.size].unpack))
    }

    if read_ends is some(end) and is_before(end, unpack_ends else end.add_int(1)) {
      now = end
      fully_read += 1
      read_ends = none
    } else {
      now = unpack_ends.take() else panic("one of the stages is at work")
      free += rows[delivered.size].size
      delivered.push(now)
    }
  }

  delivered
}

// Passes each need back to what it depends on, until nothing changes.
pub fn deadlines(linked: LinkedTrial) -> List<Int> {
  var due = linked.trial.rows.map(row => row.needed), is_settled = false
  while not is_settled {
    is_settled = true
    for row in 0..due.size {
      for other in 0..due.size {
        if linked.depends(row, other) and due[row] < due[other] {
          due[other] = due[row]
          is_settled = false
        }
      }
    }
  }

  due
}

// Takes the rows of the earliest deadline, then those of the next, and so on.
pub fn order_by_need(linked: LinkedTrial) -> List<Int> {
  due = deadlines(linked)
  var moments = due.sorted()
  moments.dedup()
  moments.flat_map(moment => positions(due.size).filter(at => due[at] == moment))
}

pub fn floor(linked: LinkedTrial) -> Text {
  trial = linked.trial
  due = deadlines(linked)
  var largest = zero()
  for deadline in due {
    rows = positions(due.size).filter(at => due[at] <= deadline).map(at => trial.rows[at])
    sizes = rows.map(row => row.size).sorted()
    unpacks = rows.map(row => row.unpack).sorted()
    for (bytes, unpacking) in [(sizes.sum(), unpacks[0]), (sizes[0], unpacks.sum())] {
      reading = Integer.from_int(bytes).mul_int(1_000_000_000)
      over = reading.add(time_of(trial, unpacking)).sub(time_of(trial, deadline))
      if is_before(largest, over) { largest = over }
    }
  }

  reported(trial, largest)
}

// What --reorder finds. `drives` has one drive's row of the table of orders for each speed.
pub data Reordering { order: List<Int>, is_taken: Bool, drives: List<HeadStarts> }
pub data HeadStarts { given: Text, by_need: Text, floor: Text }

pub fn predict_reordering(linked: LinkedTrial, speeds: [Int]) -> Reordering {
  order = order_by_need(linked)
  drives = speeds.map(speed => {
    trial = Trial { ..linked.trial, speed }
    HeadStarts {
      given: predict(trial).head_start,
      by_need: predict(trial.in_order(order)).head_start,
      floor: floor(LinkedTrial { ..linked, trial }),
    }
  })

  is_taken = drives.any(one => is_shorter(one.by_need, one.given))
    and not drives.any(one => is_shorter(one.given, one.by_need))
  Reordering { order, is_taken, drives }
}

// It compares them as text, since a head start may not fit in an Int.
pub fn is_shorter(time: Str, other: Str) -> Bool { (time.size, time) < (other.size, other) }

fn positions(count: Int) -> List<Int> { List.filled_by(count, at => at) }

// A time is kept as its nanoseconds multiplied by the drive's speed.
fn time_of(trial: Trial, nanoseconds: Int) -> Integer {
  Integer.from_int(nanoseconds).mul_int(trial.speed)
}

fn reported(trial: Trial, time: Integer) -> Text {
  ms = time.div_rem_truncated(time_of(trial, 1_000_000)) else panic("a speed is above zero")
  "{ms.quotient.add_int(ms.remainder.sign())} ms"
}

fn zero() -> Integer { Integer.from_int(0) }
fn is_before(time: Integer, other: Integer) -> Bool { time.compare(other) < 0 }
