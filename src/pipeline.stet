// Runs the assets through the drive, the buffer and the unpacker.
import ./assets { Asset, is_countable }
import ./ticks { Drive, Ticks, longest_load, read_time }
import ./units { ByteCount }

// One asset's way through the pipeline, timed from the start of loading. The asset has room in the
// buffer from `read_start` until `delivered`.
pub data Passage { read_start: Ticks, read_end: Ticks, unpack_start: Ticks, delivered: Ticks }

// This stands for the passage before the first: both stages are free from the start.
pub const idle = Passage { read_start: 0, read_end: 0, unpack_start: 0, delivered: 0 }

// What's true of any run's passages, whatever its assets, its drive and its buffer.
pub spec fn is_orderly(passages: [Passage]) -> Bool {
  every at, passage in passages {
    previous = passages.get(at - 1) else idle
    0 <= previous.read_end <= passage.read_start <= passage.read_end
      and passage.unpack_start == max(passage.read_end, previous.delivered)
      and passage.unpack_start <= passage.delivered <= longest_load
  }
}

// The asset is read whole, after the one before it. It's unpacked as soon as it's read and the
// unpacker is free, and only then delivered.
spec fn follows_stages(assets: [Asset], drive: Drive, passages: [Passage], at: Int) -> Bool {
  passage = passages.get(at) else return false
  asset = assets.get(at) else return false
  previous = passages.get(at - 1) else idle
  passage.read_start >= previous.read_end
    and passage.read_end == passage.read_start + asset.size * 1_000_000_000
    and passage.unpack_start == max(passage.read_end, previous.delivered)
    and passage.delivered == passage.unpack_start + asset.unpack.units * drive.speed
}

// When the asset's read starts, it fits together with every earlier asset that's still undelivered.
spec fn has_room(assets: [Asset], buffer: Int, passages: [Passage], at: Int) -> Bool {
  0 <= at < passages.size <= assets.size and every earlier in 0..at {
    passages[earlier].delivered <= passages[at].read_start
      or bytes_before(assets, at + 1) - bytes_before(assets, earlier) <= buffer
  }
}

// The drive only waits for the delivery of an asset that has to leave before this one fits.
spec fn is_read_promptly(assets: [Asset], buffer: Int, passages: [Passage], at: Int) -> Bool {
  passage = passages.get(at) else return false
  previous = passages.get(at - 1) else idle
  passage.read_start == previous.read_end or any earlier in 0..at {
    passages[earlier].delivered == passage.read_start
      and bytes_before(assets, at + 1) - bytes_before(assets, earlier) > buffer
  }
}

spec fn bytes_before(assets: [Asset], end: Int) -> Int {
  if 0 <= end <= assets.size { assets[..end].sum(asset => asset.size) } else { 0 }
}

// How long the assets before `end` would take if reading and unpacking never overlapped.
spec fn work_before(assets: [Asset], drive: Drive, end: Int) -> Int {
  if not 0 <= end <= assets.size { return 0 }
  bytes_before(assets, end) * 1_000_000_000
    + assets[..end].sum(asset => asset.unpack.units) * drive.speed
}

proof fn work_is_limited(assets: [Asset], drive: Drive, end: Int) {
  require is_countable(assets)
  claim 0 <= work_before(assets, drive, end) <= longest_load
}

// Returns a passage for each asset.
pub fn run(assets: [Asset], drive: Drive, buffer: ByteCount) -> List<Passage> {
  require assets.all(asset => asset.size <= buffer)
  proved require is_countable(assets)
  claim never panics
  claim result.size == assets.size and is_orderly(result)
  claim every at in 0..assets.size { follows_stages(assets, drive, result, at) }
  claim every at in 0..assets.size { has_room(assets, buffer, result, at) }
  claim every at in 0..assets.size { is_read_promptly(assets, buffer, result, at) }

  // The assets from `oldest` on may still be in the buffer, and take up `held` bytes.
  var passages = List<Passage>(), oldest = 0, held = 0
  for next, asset in assets {
    invariant passages.size == next and 0 <= oldest <= next
    invariant held == bytes_before(assets, next) - bytes_before(assets, oldest)
    invariant every at in 0..next { has_room(assets, buffer, passages, at) }

    // The prover can find this one itself, but it's as much a part of the argument as the last.
    invariant every at in 0..next { is_read_promptly(assets, buffer, passages, at) }

    // No time is later than all the work so far laid end to end, so none overflows.
    invariant every passage in passages {
      0 <= passage.read_end <= passage.delivered <= work_before(assets, drive, next)
    }

    proof work_is_limited(assets, drive, next + 1)
    prove work_before(assets, drive, next + 1)
      == work_before(assets, drive, next)
        + asset.size * 1_000_000_000
        + asset.unpack.units * drive.speed

    previous = passages.last() else idle
    var read_start = previous.read_end
    while asset.size > buffer - held {
      invariant 0 <= oldest <= next and read_start >= previous.read_end
      invariant held == bytes_before(assets, next) - bytes_before(assets, oldest)
      invariant every gone in 0..oldest { passages[gone].delivered <= read_start }
      invariant read_start == previous.read_end or any gone in 0..oldest {
        passages[gone].delivered == read_start
          and bytes_before(assets, next + 1) - bytes_before(assets, gone) > buffer
      }

      read_start = max(read_start, passages[oldest].delivered)
      held -= assets[oldest].size
      oldest += 1
    }

    prove every kept in oldest..next { bytes_before(assets, oldest) <= bytes_before(assets, kept) }

    held += asset.size
    read_end = read_start + read_time(asset.size)
    unpack_start = max(read_end, previous.delivered)
    delivered = unpack_start + drive.ticks(asset.unpack)
    passages.push(Passage { read_start, read_end, unpack_start, delivered })
  }

  passages
}

pub spec data RoomyPassage { read_end: Int, unpack_start: Int, delivered: Int }

// How the asset at `at` would have fared if the drive had never waited for room.
pub spec fn with_unlimited_buffer(passages: [Passage], at: Int) -> RoomyPassage {
  decreases at + 1

  if not 0 <= at < passages.size {
    return RoomyPassage { read_end: 0, unpack_start: 0, delivered: 0 }
  }

  passage = passages[at]
  previous = with_unlimited_buffer(passages, at - 1)
  read_end = previous.read_end + passage.read_end - passage.read_start
  unpack_start = max(read_end, previous.delivered)
  delivered = unpack_start + passage.delivered - passage.unpack_start
  RoomyPassage { read_end, unpack_start, delivered }
}

// That's what really happens with a buffer that can hold every asset at once.
pub proof fn a_roomy_run_agrees(
  assets: [Asset],
  drive: Drive,
  tight: ByteCount,
  roomy: ByteCount,
  at: Int,
) {
  require 0 <= at < assets.size, is_countable(assets)
  require every asset in assets { asset.size <= min(tight, roomy) }
  require assets.sum(asset => asset.size) <= roomy
  claim if run(assets, drive, tight) returns held_up and run(assets, drive, roomy) returns free {
    expected = with_unlimited_buffer(held_up, at)
    free[at].read_end == expected.read_end
      and free[at].unpack_start == expected.unpack_start
      and free[at].delivered == expected.delivered
  }

  if at > 0 { a_roomy_run_agrees(assets, drive, tight, roomy, at - 1) }
}
