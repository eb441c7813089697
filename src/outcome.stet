// All that's worked out for one drive.
import ./assets { Asset }
import ./bottlenecks { Stretch }
import ./pipeline
import ./playback { Delivery, Stall }
import ./ticks { Drive, Ticks }
import ./units { ByteCount, Milliseconds }

// What the drives that are compared have in common.
pub data Setup {
  assets: List<Asset>,
  buffer: ByteCount,
  loading_screen: Milliseconds = 0,  // the one that stalls and shortfalls are shown for
}

pub data Outcome {
  drive: Drive,
  deliveries: List<Delivery>,  // in read order, like the assets
  stretches: List<Stretch>,
  head_start_ms: i128,
  deciding_asset: Size?,
  play_start: Ticks,
  stalls: List<Stall>,
}

pub fn Setup.run_on(self, drive: Drive) -> Outcome {
  proved require every asset in @assets { asset.size <= @buffer }
  claim result.deliveries.size == @assets.size
  claim every at, asset in @assets {
    result.deliveries[at].needed == asset.needed.units * drive.speed
      and result.deliveries[at].delivered == pipeline.run(@assets, drive, @buffer)[at].delivered
  }

  claim playback.is_enough(result.deliveries, drive, result.head_start_ms)
  claim result.head_start_ms == 0
    or not playback.is_enough(result.deliveries, drive, result.head_start_ms - 1)

  passages = pipeline.run(@assets, drive, @buffer)
  deliveries = List.filled_by(@assets.size, at => Delivery {
    size: @assets[at].size,
    needed: drive.ticks(@assets[at].needed),
    delivered: passages[at].delivered,
  })

  play_start = drive.ticks(@loading_screen)
  Outcome {
    drive,
    stretches: bottlenecks.stretches(passages),
    head_start_ms: playback.shortest_head_start_ms(deliveries, drive),
    deciding_asset: playback.deciding_asset(deliveries),
    play_start,
    stalls: playback.stalls(deliveries, play_start),
    deliveries,
  }
}

pub fn Outcome.head_start(self) -> Ticks { @head_start_ms * @drive.ticks_per_ms() }

pub fn Outcome.last_delivery(self) -> Ticks { @deliveries.last()?.delivered else 0 }

pub fn Outcome.stalled_ms(self) -> i128 {
  @drive.ms_rounded_up(@stalls.sum(stall => stall.to - stall.from))
}

// A late asset has no stall of its own if play's wait for other assets covers its lateness.
pub data LateAsset { asset: Size, late_ms: i128, stall_ms: i128, stall_start: Ticks? }

// Returns the late assets in the order that play needs them.
pub fn Outcome.late_assets(self) -> List<LateAsset> {
  stall_starts = Map.of(@stalls, stall => (stall.asset, stall.from))
  var late = List<LateAsset>()
  for asset, delivery in @deliveries {
    late_ms = @drive.ms_rounded_up(delivery.lateness(@play_start))
    if late_ms <= 0 { continue }
    stall_start: Ticks? = stall_starts.get(asset)
    stall_ms = stall_start.map(from => @drive.ms_rounded_up(delivery.delivered - from)) else 0
    late.push(LateAsset { asset, late_ms, stall_ms, stall_start })
  }

  late.sorted_by(entry => @deliveries[entry.asset].needed)
}
