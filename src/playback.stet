// Compares when assets arrive with when play needs them.
import ./ticks { Drive, Ticks }
import ./units { ByteCount }

pub data Delivery {
  size: ByteCount,
  needed: Ticks,     // from the start of play
  delivered: Ticks,  // from the start of loading
}

// This is above zero if the asset is late, when play starts at `play_start` and never pauses.
pub fn Delivery.lateness(self, play_start: Ticks) -> Ticks { @delivered - @needed - play_start }

pub spec fn is_enough(deliveries: [Delivery], drive: Drive, head_start_ms: Int) -> Bool {
  every one in deliveries {
    one.delivered <= head_start_ms * drive.speed * 1_000_000 + one.needed
  }
}

// Returns the length of the shortest loading screen that has every asset on time.
pub fn shortest_head_start_ms(deliveries: [Delivery], drive: Drive) -> i128 {
  claim result >= 0 and is_enough(deliveries, drive, result)
  claim every shorter: Int {
    if 0 <= shorter < result { not is_enough(deliveries, drive, shorter) }
  }

  var worst: Ticks = 0
  for delivery in deliveries { worst = max(worst, delivery.lateness(0)) }
  drive.ms_rounded_up(worst)
}

// Returns the position of the asset that sets the head start, or none if no head start is needed.
pub fn deciding_asset(deliveries: [Delivery]) -> Size? {
  latest = try deliveries.find_max_by(delivery => delivery.lateness(0))
  if deliveries[latest].lateness(0) > 0 { latest } else { none }
}

// A time when play stands still, and the position of the asset that it's waiting for.
pub data Stall { asset: Size, from: Ticks, to: Ticks }

// Returns the stalls in order. Each puts off all that play needs after it, so a late asset doesn't
// always cause one. Assets that are needed together make one stall, named for the last to arrive.
pub fn stalls(deliveries: [Delivery], play_start: Ticks) -> List<Stall> {
  var by_need = List.filled_by(deliveries.size, asset => asset)
  by_need.sort_by(asset => (deliveries[asset].needed, -deliveries[asset].delivered))

  var found = List<Stall>(), delay = play_start
  for asset in by_need {
    delivery = deliveries[asset]

    // `lateness(delay)` could overflow, for a far need after a long stall.
    if delivery.lateness(0) > delay {
      found.push(Stall { asset, from: delivery.needed + delay, to: delivery.delivered })
      delay = delivery.lateness(0)
    }
  }

  found
}
