// Compares when assets arrive with when play needs them.
import ./ticks { Drive, Ticks }
import ./units { ByteCount }

pub data Delivery {
  size: ByteCount,
  needed: Ticks,     // from the start of play
  delivered: Ticks,  // from the start of loading
}

// This is above zero if the asset is late, when play starts at `play_start` and never pauses.
pub fn Delivery.lateness(self, play_start: Ticks) -> Ticks { @delivered - @needed - play_start }

pub spec fn is_enough(deliveries: [Delivery], drive: Drive, head_start_ms: Int) -> Bool {
  every one in deliveries {
    one.delivered <= head_start_ms * drive.speed * 1_000_000 + one.needed
  }
}

// Returns the length of the shortest loading screen that has every asset on time.
pub fn shortest_head_start_ms(deliveries: [Delivery], drive: Drive) -> i128 {
  claim result >= 0 and is_enough(deliveries, drive, result)
  claim result == 0 or not is_enough(deliveries, drive, result - 1)  // It may not fit in an Int.
  claim every shorter: Int {
    if 0 <= shorter < result { not is_enough(deliveries, drive, shorter) }
  }

  var worst: Ticks = 0
  for delivery in deliveries { worst = max(worst, delivery.lateness(0)) }
  drive.ms_rounded_up(worst)
}

// The asset is late without a head start, none is later, and it's the first that's so late.
pub spec fn is_deciding(deliveries: [Delivery], asset: Int) -> Bool {
  chosen = deliveries.get(asset) else return false
  worst = chosen.delivered - chosen.needed
  worst > 0 and every at, one in deliveries {
    if at < asset {
      one.delivered - one.needed < worst
    } else {
      one.delivered - one.needed <= worst
    }
  }
}

// Returns the position of the asset that sets the head start, or none if no head start is needed.
pub fn deciding_asset(deliveries: [Delivery]) -> Size? {
  claim match result {
    some(asset) => is_deciding(deliveries, asset)
    none => every one in deliveries { one.delivered <= one.needed }
  }

  latest = try deliveries.find_max_by(delivery => delivery.lateness(0))
  if deliveries[latest].lateness(0) > 0 { latest } else { none }
}

// A time when play stands still, and the position of the asset that it's waiting for.
pub data Stall { asset: Size, from: Ticks, to: Ticks }

// How far play's own clock is behind loading's, once the first `count` stalls are over.
pub spec fn delay_after(found: [Stall], count: Int, play_start: Int) -> Int {
  play_start
    + if 0 <= count <= found.size { found[..count].sum(stall => stall.to - stall.from) } else { 0 }
}

// Play only stalls when it reaches an asset that's missing, and goes on as soon as that arrives. It
// makes some progress between one stall and the next.
pub spec fn has_only_needed_stalls(
  found: [Stall],
  deliveries: [Delivery],
  play_start: Int,
) -> Bool {
  every at, stall in found {
    stall.asset < deliveries.size
      and stall.from == deliveries[stall.asset].needed + delay_after(found, at, play_start)
      and stall.from < stall.to
      and stall.to == deliveries[stall.asset].delivered
      and (at == 0 or found[at - 1].to < stall.from)
  }
}

// Whenever play is moving, it has every asset that it has needed so far.
pub spec fn misses_no_stall(found: [Stall], deliveries: [Delivery], play_start: Int) -> Bool {
  every count in 0..=found.size {
    delay = delay_after(found, count, play_start)
    every one in deliveries {
      one.delivered <= one.needed + delay
        or (count < found.size and found[count].from <= one.needed + delay)
    }
  }
}

// Returns the stalls in order. Each puts off all that play needs after it, so a late asset doesn't
// always cause one. Assets that are needed together make one stall, named for the last to arrive.
pub fn stalls(deliveries: [Delivery], play_start: Ticks) -> List<Stall> {
  claim has_only_needed_stalls(result, deliveries, play_start)
  claim misses_no_stall(result, deliveries, play_start)

  var by_need = List.filled_by(deliveries.size, asset => asset)
  by_need.sort_by(asset => (deliveries[asset].needed, -deliveries[asset].delivered))

  // It has every asset, in order of need. Among those needed together, the last to arrive is first.
  prove every asset in 0..deliveries.size { by_need.has(asset) }
  prove every j in 0..by_need.size {
    every i in 0..j {
      deliveries[by_need[i]].needed < deliveries[by_need[j]].needed
        or (deliveries[by_need[i]].needed == deliveries[by_need[j]].needed
          and deliveries[by_need[i]].delivered >= deliveries[by_need[j]].delivered)
    }
  }

  var found = List<Stall>(), delay = play_start
  for next, asset in by_need {
    invariant delay == delay_after(found, found.size, play_start)
    invariant has_only_needed_stalls(found, deliveries, play_start)
    invariant every done in 0..next {
      deliveries[by_need[done]].delivered <= deliveries[by_need[done]].needed + delay
    }

    // What's needed at the moment of the last stall has arrived by its end.
    invariant if found.last() is some(last) {
      every rest in next..by_need.size {
        one = deliveries[by_need[rest]]
        last.to < one.needed + delay or one.delivered <= one.needed + delay
      }
    }

    // What's needed before a stall was there in time.
    invariant every count, stall in found {
      every at in 0..by_need.size {
        one = deliveries[by_need[at]]
        min(one.delivered, stall.from) <= one.needed + delay_after(found, count, play_start)
      }
    }

    delivery = deliveries[asset]

    // `lateness(delay)` could overflow, for a far need after a long stall.
    if delivery.lateness(0) > delay {
      found.push(Stall { asset, from: delivery.needed + delay, to: delivery.delivered })
      delay = delivery.lateness(0)
    }
  }

  found
}
