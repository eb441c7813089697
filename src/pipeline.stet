// Runs the assets through the drive, the buffer and the unpacker.
import ./assets { Asset }
import ./ticks { Drive, Ticks, read_time }
import ./units { ByteCount }

// One asset's way through the pipeline, timed from the start of loading. The asset has room in the
// buffer from `read_start` until `delivered`.
pub data Passage { read_start: Ticks, read_end: Ticks, unpack_start: Ticks, delivered: Ticks }

// This stands for the passage before the first: both stages are free from the start.
pub const idle = Passage { read_start: 0, read_end: 0, unpack_start: 0, delivered: 0 }

// Returns a passage for each asset.
pub fn run(assets: [Asset], drive: Drive, buffer: ByteCount) -> List<Passage> {
  require assets.all(asset => asset.size <= buffer)

  // The assets from `oldest` on may still be in the buffer, and take up `held` bytes.
  var passages = List<Passage>(), oldest = 0, held = 0
  for asset in assets {
    previous = passages.last() else idle
    var read_start = previous.read_end
    while asset.size > buffer - held {
      read_start = max(read_start, passages[oldest].delivered)
      held -= assets[oldest].size
      oldest += 1
    }

    held += asset.size
    read_end = read_start + read_time(asset.size)
    unpack_start = max(read_end, previous.delivered)
    delivered = unpack_start + drive.ticks(asset.unpack)
    passages.push(Passage { read_start, read_end, unpack_start, delivered })
  }

  passages
}
