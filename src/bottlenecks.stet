// Says what holds loading back at each moment.
import ./pipeline { Passage, with_unlimited_buffer }
import ./ticks { Ticks }

pub type Bottleneck = drive | unpacking | buffer
pub data Stretch { from: Ticks, to: Ticks, bottleneck: Bottleneck }

spec fn is_unbroken(found: [Stretch]) -> Bool {
  every at, stretch in found {
    stretch.from < stretch.to and stretch.from == if at == 0 { 0 } else { found[at - 1].to }
  }
}

spec fn end_of(found: [Stretch]) -> Int { found.last()?.to else 0 }

// All of the time between `from` and `to` that has a stretch has this bottleneck.
spec fn is_blamed(found: [Stretch], from: Int, to: Int, bottleneck: Bottleneck) -> Bool {
  every stretch in found {
    if max(stretch.from, from) < min(stretch.to, to) { stretch.bottleneck == bottleneck }
  }
}

// None of the time between `from` and `to` has this bottleneck.
spec fn is_spared(found: [Stretch], from: Int, to: Int, bottleneck: Bottleneck) -> Bool {
  every stretch in found {
    if max(stretch.from, from) < min(stretch.to, to) { stretch.bottleneck != bottleneck }
  }
}

// Neither stage is blamed while it stands idle between the asset before and this one.
spec fn spares_idle_stages(found: [Stretch], passages: [Passage], at: Int) -> Bool {
  passage = passages.get(at) else return false
  previous = passages.get(at - 1) else pipeline.idle
  is_spared(found, previous.read_end, passage.read_start, :drive)
    and is_spared(found, previous.delivered, passage.unpack_start, :unpacking)
}

// An asset's turn runs from when the one before it begins unpacking until it does itself. As much
// of that as it would take with an unlimited buffer goes to the drive, if the unpacker would then
// have had to wait for the read, and otherwise to unpacking. That share comes as soon as its stage
// is working, and the rest goes to the buffer.
spec fn is_turn_blamed(found: [Stretch], passages: [Passage], at: Int) -> Bool {
  passage = passages.get(at) else return false
  start = passages.get(at - 1)?.unpack_start else 0
  roomy = with_unlimited_buffer(passages, at)
  roomy_previous = with_unlimited_buffer(passages, at - 1)
  stage: Bottleneck = if roomy.read_end > roomy_previous.delivered { :drive } else { :unpacking }
  share_start = if stage is :drive { max(start, passage.read_start) } else { start }
  share_end = share_start + roomy.unpack_start - roomy_previous.unpack_start
  share_start <= share_end <= passage.unpack_start
    and is_blamed(found, start, share_start, :buffer)
    and is_blamed(found, share_start, share_end, stage)
    and is_blamed(found, share_end, passage.unpack_start, :buffer)
}

pub spec fn time_blamed(found: [Stretch], bottleneck: Bottleneck) -> Int {
  found.sum(stretch => if stretch.bottleneck == bottleneck { stretch.to - stretch.from } else { 0 })
}

// The stretches run from the start of loading to the last delivery, with no gaps or overlaps.
//
// The buffer is blamed for just the time that an unlimited one would save. The rest of the time
// until an asset begins unpacking goes to the stage that would still have been the last one ready.
pub fn stretches(passages: [Passage]) -> List<Stretch> {
  proved require pipeline.is_orderly(passages)
  claim never panics
  claim is_unbroken(result)
  claim end_of(result) == (passages.last()?.delivered else 0)
  claim every at in 0..passages.size { is_turn_blamed(result, passages, at) }
  claim if passages.last() is some(last) {
    is_blamed(result, last.unpack_start, last.delivered, :unpacking)
  }

  // A stage is only blamed while it's working.
  claim every at in 0..passages.size { spares_idle_stages(result, passages, at) }
  claim if passages.last() is some(last) {
    is_spared(result, last.read_end, last.delivered, :drive)
  }

  // The buffer is blamed for just the time that it costs, and no stage for longer than it works.
  claim time_blamed(result, :buffer)
    == end_of(result) - with_unlimited_buffer(passages, passages.size - 1).delivered
  claim time_blamed(result, :drive) <= passages.sum(one => one.read_end - one.read_start)
  claim time_blamed(result, :unpacking) <= passages.sum(one => one.delivered - one.unpack_start)

  // `unpaid_wait` is how long the drive has waited for room without yet delaying a delivery.
  var found = List<Stretch>(), previous = pipeline.idle, unpaid_wait: Ticks = 0
  for at, passage in passages {
    invariant previous == (passages.get(at - 1) else pipeline.idle)
    invariant 0 <= unpaid_wait <= previous.read_end
    invariant end_of(found) == previous.unpack_start
    invariant every done in 0..at { is_turn_blamed(found, passages, done) }
    invariant every done in 0..at { passages[done].unpack_start <= previous.unpack_start }
    invariant every done in 0..at { spares_idle_stages(found, passages, done) }
    invariant is_spared(found, previous.read_end, previous.unpack_start, :drive)

    // The unpacker is behind an unlimited buffer's by just what the buffer has been blamed for.
    invariant {
      roomy = with_unlimited_buffer(passages, at - 1)
      lost = time_blamed(found, :buffer)
      previous.read_end == roomy.read_end + lost + unpaid_wait
        and previous.unpack_start == roomy.unpack_start + lost
        and previous.delivered == roomy.delivered + lost
        and roomy.read_end <= roomy.unpack_start
    }

    invariant time_blamed(found, :drive) <= passages[..at].sum(one => one.read_end - one.read_start)
    invariant time_blamed(found, :unpacking) + previous.delivered - previous.unpack_start
      <= passages[..at].sum(one => one.delivered - one.unpack_start)

    unpaid_wait += passage.read_start - previous.read_end
    unpacker_wait = passage.unpack_start - previous.delivered
    buffer_cost = min(unpacker_wait, unpaid_wait)
    unpaid_wait -= buffer_cost

    share = passage.unpack_start - previous.unpack_start - buffer_cost
    if unpacker_wait > buffer_cost {
      reading_from = max(passage.read_start, previous.unpack_start)
      extend(edit found, reading_from, :buffer)
      extend(edit found, reading_from + share, :drive)
    } else {
      extend(edit found, previous.unpack_start + share, :unpacking)
    }

    extend(edit found, passage.unpack_start, :buffer)
    previous = passage
  }

  extend(edit found, previous.delivered, :unpacking)
  found
}

// Blames the bottleneck for any time before `to` that no stretch covers yet.
fn extend(edit found: List<Stretch>, to: Ticks, bottleneck: Bottleneck) {
  proved require is_unbroken(found)
  claim is_unbroken(found) and end_of(found) == max(end_of(old found), to)
  claim is_blamed(found, end_of(old found), to, bottleneck)
  claim every kind: Bottleneck {
    time_blamed(found, kind)
      == time_blamed(old found, kind)
        + if kind == bottleneck { end_of(found) - end_of(old found) } else { 0 }
  }

  from = found.last()?.to else 0
  if to <= from { return }
  if found.last()?.bottleneck == bottleneck {
    found[found.size - 1].to = to
  } else {
    found.push(Stretch { from, to, bottleneck })
  }
}
