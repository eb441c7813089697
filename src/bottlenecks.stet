// Says what holds loading back at each moment.
import ./pipeline { Passage }
import ./ticks { Ticks }

pub type Bottleneck = drive | unpacking | buffer
pub data Stretch { from: Ticks, to: Ticks, bottleneck: Bottleneck }

spec fn is_unbroken(found: [Stretch]) -> Bool {
  every at, stretch in found {
    stretch.from < stretch.to and stretch.from == if at == 0 { 0 } else { found[at - 1].to }
  }
}

spec fn end_of(found: [Stretch]) -> Int { found.last()?.to else 0 }

// The stretches run from the start of loading to the last delivery, with no gaps or overlaps.
//
// The buffer is blamed for just the time that an unlimited one would save. The rest of the time
// until an asset begins unpacking goes to the stage that would still have been the last one ready.
pub fn stretches(passages: [Passage]) -> List<Stretch> {
  proved require pipeline.is_orderly(passages)
  claim is_unbroken(result)
  claim end_of(result) == (passages.last()?.delivered else 0)

  // `unpaid_wait` is how long the drive has waited for room without yet delaying a delivery.
  var found = List<Stretch>(), previous = pipeline.idle, unpaid_wait: Ticks = 0
  for at, passage in passages {
    invariant previous == (passages.get(at - 1) else pipeline.idle) and unpaid_wait >= 0
    invariant end_of(found) == previous.unpack_start

    unpaid_wait += passage.read_start - previous.read_end
    unpacker_wait = passage.unpack_start - previous.delivered
    buffer_cost = min(unpacker_wait, unpaid_wait)
    unpaid_wait -= buffer_cost

    slower_stage: Bottleneck = if unpacker_wait > buffer_cost { :drive } else { :unpacking }
    extend(edit found, passage.unpack_start - buffer_cost, slower_stage)
    extend(edit found, passage.unpack_start, :buffer)
    previous = passage
  }

  extend(edit found, previous.delivered, :unpacking)
  found
}

// Blames the bottleneck for any time before `to` that no stretch covers yet.
fn extend(edit found: List<Stretch>, to: Ticks, bottleneck: Bottleneck) {
  from = found.last()?.to else 0
  if to <= from { return }
  if found.last()?.bottleneck == bottleneck {
    found[found.size - 1].to = to
  } else {
    found.push(Stretch { from, to, bottleneck })
  }
}
