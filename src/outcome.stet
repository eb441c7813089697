// All that's worked out for one drive.
import ./assets { Asset, is_countable }
import ./bottlenecks { Stretch }
import ./pipeline
import ./playback { Delivery, Stall }
import ./ticks { Drive, Ticks, rounds_up_to }
import ./units { ByteCount, Milliseconds }

// What the drives that are compared have in common.
pub data Setup {
  assets: List<Asset>,
  buffer: ByteCount,
  loading_screen: Milliseconds = 0,  // the one that stalls and shortfalls are shown for
}

pub data Outcome {
  drive: Drive,
  deliveries: List<Delivery>,  // in read order, like the assets
  stretches: List<Stretch>,
  head_start_ms: i128,
  deciding_asset: Size?,
  play_start: Ticks,
  stalls: List<Stall>,
}

pub fn Setup.run_on(self, drive: Drive) -> Outcome {
  proved require every asset in @assets { asset.size <= @buffer }
  proved require is_countable(@assets)
  claim never panics
  claim result.drive == drive and result.deliveries.size == @assets.size
  claim every at, asset in @assets {
    result.deliveries[at].size == asset.size
      and result.deliveries[at].needed == asset.needed.units * drive.speed
      and result.deliveries[at].delivered == pipeline.run(@assets, drive, @buffer)[at].delivered
  }

  claim playback.is_enough(result.deliveries, drive, result.head_start_ms)
  claim result.head_start_ms == 0
    or not playback.is_enough(result.deliveries, drive, result.head_start_ms - 1)
  claim match result.deciding_asset {
    some(asset) => result.head_start_ms > 0 and playback.is_deciding(result.deliveries, asset)
    none => result.head_start_ms == 0
  }

  claim result.stretches == bottlenecks.stretches(pipeline.run(@assets, drive, @buffer))
  claim (result.stretches.last()?.to else 0) == result.last_delivery()

  claim result.play_start == @loading_screen.units * drive.speed
  claim playback.has_only_needed_stalls(result.stalls, result.deliveries, result.play_start)
  claim playback.misses_no_stall(result.stalls, result.deliveries, result.play_start)

  // Whoever takes the head start sees no stall. With a shorter loading screen, the stalls make up
  // the rest.
  claim if @loading_screen.units >= result.head_start_ms * 1_000_000 { result.stalls.is_empty() }
  claim if not result.stalls.is_empty() {
    waited = playback.delay_after(result.stalls, result.stalls.size, result.play_start)
    rounds_up_to(waited, drive, result.head_start_ms)
  }

  passages = pipeline.run(@assets, drive, @buffer)
  deliveries = List.filled_by(@assets.size, at => Delivery {
    size: @assets[at].size,
    needed: drive.ticks(@assets[at].needed),
    delivered: passages[at].delivered,
  })

  play_start = drive.ticks(@loading_screen)
  Outcome {
    drive,
    stretches: bottlenecks.stretches(passages),
    head_start_ms: playback.shortest_head_start_ms(deliveries, drive),
    deciding_asset: playback.deciding_asset(deliveries),
    play_start,
    stalls: playback.stalls(deliveries, play_start),
    deliveries,
  }
}

pub fn Outcome.head_start(self) -> Ticks { @head_start_ms * @drive.ticks_per_ms() }

pub fn Outcome.last_delivery(self) -> Ticks { @deliveries.last()?.delivered else 0 }

pub fn Outcome.stalled_ms(self) -> i128 {
  claim rounds_up_to(playback.delay_after(@stalls, @stalls.size, 0), @drive, result)

  @drive.ms_rounded_up(@stalls.sum(stall => stall.to - stall.from))
}

// How much sooner the last asset would be delivered with an unlimited buffer.
pub fn Outcome.buffer_cost_ms(self) -> i128 {
  claim rounds_up_to(bottlenecks.time_blamed(@stretches, :buffer), @drive, result)

  waits = @stretches.filter(stretch => stretch.bottleneck is :buffer)
  @drive.ms_rounded_up(waits.sum(wait => wait.to - wait.from))
}

// That's so against a real run with any buffer that can hold every asset at once. The cost is above
// zero just when that run ends sooner.
pub proof fn the_buffer_costs_what_a_roomy_one_saves(setup: Setup, roomy: ByteCount, drive: Drive) {
  require not setup.assets.is_empty(), is_countable(setup.assets)
  require every asset in setup.assets { asset.size <= min(setup.buffer, roomy) }
  require setup.assets.sum(asset => asset.size) <= roomy
  claim if setup.run_on(drive) returns held_up
      and Setup { ..setup, buffer: roomy }.run_on(drive) returns free
      and held_up.buffer_cost_ms() returns cost_ms {
    saved = held_up.last_delivery() - free.last_delivery()
    rounds_up_to(saved, drive, cost_ms) and (cost_ms > 0) == (saved > 0)
  }

  pipeline.a_roomy_run_agrees(setup.assets, drive, setup.buffer, roomy, setup.assets.size - 1)
}

// A late asset has no stall of its own if play's wait for other assets covers its lateness.
pub data LateAsset { asset: Size, late_ms: i128, stall_ms: i128, stall_start: Ticks? }

// The first is needed earlier than the second, or at the same moment and is read earlier.
pub spec fn Outcome.is_listed_before(self, first: LateAsset, second: LateAsset) -> Bool {
  @deliveries.get(first.asset) is some(one)
    and @deliveries.get(second.asset) is some(other)
    and (one.needed, first.asset) < (other.needed, second.asset)
}

pub spec fn Outcome.is_in_play_order(self, late: [LateAsset]) -> Bool {
  every later in 0..late.size {
    every earlier in 0..later { @is_listed_before(late[earlier], late[later]) }
  }
}

// Returns the late assets in the order that play needs them.
pub fn Outcome.late_assets(self) -> List<LateAsset> {
  claim every asset, one in @deliveries {
    result.count(entry => entry.asset == asset)
      == if one.delivered > @play_start + one.needed { 1 } else { 0 }
  }

  claim every entry in result {
    @deliveries.get(entry.asset) is some(one)
      and rounds_up_to(one.delivered - @play_start - one.needed, @drive, entry.late_ms)
  }

  claim @is_in_play_order(result)

  stall_starts = Map.of(@stalls, stall => (stall.asset, stall.from))
  var late = List<LateAsset>()
  for asset, delivery in @deliveries {
    invariant every entry in late { entry.asset < asset }
    invariant every later in 0..late.size {
      every earlier in 0..later { late[earlier].asset < late[later].asset }
    }

    late_ms = @drive.ms_rounded_up(delivery.lateness(@play_start))
    if late_ms <= 0 { continue }
    stall_start: Ticks? = stall_starts.get(asset)
    stall_ms = stall_start.map(from => @drive.ms_rounded_up(delivery.delivered - from)) else 0
    late.push(LateAsset { asset, late_ms, stall_ms, stall_start })
  }

  late.sorted_by(entry => @deliveries[entry.asset].needed)
}
