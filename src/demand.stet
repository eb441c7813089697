// What play asks for as time goes on, if it never pauses, and how much of that hasn't arrived.
part proofs/demand

import ./playback { Delivery }
import ./ticks { Ticks }

// This holds from `at` until the next step. There's a shortfall while any asset is missing.
// Comparing totals wouldn't do, since bytes that came early can't stand in for those that are late.
pub data Step { at: Ticks, needed_bytes: Int, missing_bytes: Int, missing_assets: Int }

// The step that's in force at `now` is the last one to have begun.
pub spec fn is_in_force(found: [Step], index: Int, now: Int) -> Bool {
  0 <= index < found.size
    and found[index].at <= now
    and (index + 1 == found.size or now < found[index + 1].at)
}

pub spec fn is_missing(one: Delivery, play_start: Int, now: Int) -> Bool {
  play_start + one.needed <= now < one.delivered
}

// The step's figures are what a count of the assets gives at that moment.
pub spec fn is_true_at(step: Step, deliveries: [Delivery], play_start: Int, now: Int) -> Bool {
  step.needed_bytes
      == deliveries.sum(one => if play_start + one.needed <= now { one.size } else { 0 })
    and step.missing_bytes
      == deliveries.sum(one => if is_missing(one, play_start, now) { one.size } else { 0 })
    and step.missing_assets == deliveries.count(one => is_missing(one, play_start, now))
}

// Returns the steps in order. The first is at the start of loading, and nothing is missing in the
// last.
pub fn steps(deliveries: [Delivery], play_start: Ticks) -> List<Step> {
  require play_start >= 0, deliveries.all(one => one.needed >= 0)
  claim result.first()?.at == 0 and result.last()?.missing_assets == 0
  claim every index in 1..result.size { result[index - 1].at < result[index].at }
  claim every step in result { 0 <= step.missing_bytes <= step.needed_bytes }
  claim every index, step in result {
    every now: Ticks {
      if is_in_force(result, index, now) { is_true_at(step, deliveries, play_start, now) }
    }
  }

  var found = List<Step>()
  var step = Step { at: 0, needed_bytes: 0, missing_bytes: 0, missing_assets: 0 }
  in_order = events(deliveries, play_start)
  for next, event in in_order {
    invariant step.at == (in_order.get(next - 1)?.at else 0)
    invariant adds_up(step, in_order[..next])
    invariant (found.first()?.at else step.at) == 0
    invariant every index, earlier in found {
      until = found.get(index + 1)?.at else step.at
      earlier.at < until and every now: Ticks {
        if earlier.at <= now < until { is_true_at(earlier, deliveries, play_start, now) }
      }
    }

    prove every now: Ticks {
      if step.at <= now < event.at { is_true_at(step, deliveries, play_start, now) }
    } by {
      split_at(in_order, next, now)
    }

    if event.at > step.at { found.push(step) }
    step.at = event.at
    match event.kind {
      :needed => step.needed_bytes += event.size
      :missed => {
        step.missing_bytes += event.size
        step.missing_assets += 1
      }
      :arrived_late => {
        step.missing_bytes -= event.size
        step.missing_assets -= 1
      }
    }
  }

  prove every now: Ticks {
    if step.at <= now { is_true_at(step, deliveries, play_start, now) }
  } by {
    split_at(in_order, in_order.size, now)
  }

  // Every asset has arrived by the end of time, when the last step is still in force.
  prove every one in deliveries { not is_missing(one, play_start, i128.max_value()) }
  prove is_true_at(step, deliveries, play_start, i128.max_value())

  found.push(step)
  prove every one in found { is_true_at(one, deliveries, play_start, one.at) }
  found
}

type Kind = needed | missed | arrived_late
data Event { at: Ticks, kind: Kind, size: Int }

// Returns the events in order of time.
fn events(deliveries: [Delivery], play_start: Ticks) -> List<Event> {
  proved require play_start >= 0 and every one in deliveries { one.needed >= 0 }
  claim every later, event in result {
    event.at >= 0 and every earlier in 0..later { result[earlier].at <= event.at }
  }

  claim every now: Ticks { tells_of(result, deliveries, play_start, now) }

  var found = List<Event>()
  for next, delivery in deliveries {
    invariant every event in found { event.at >= 0 }
    invariant every now: Ticks { tells_of(found, deliveries[..next], play_start, now) }

    due = play_start + delivery.needed
    size = delivery.size
    found.push(Event { at: due, kind: :needed, size })
    if delivery.lateness(play_start) > 0 {
      found.push(Event { at: due, kind: :missed, size })
      found.push(Event { at: delivery.delivered, kind: :arrived_late, size })
    }
  }

  found.sort_by(event => event.at)
  found
}
