// Why a running total of the events is right at every moment.
part of demand

type Total = needed_bytes | missing_bytes | missing_assets

spec fn change(event: Event, total: Total) -> Int {
  sign = match event.kind {
    :needed => 0
    :missed => 1
    :arrived_late => -1
  }

  match total {
    :needed_bytes => if sign == 0 { event.size } else { 0 }
    :missing_bytes => if sign == 0 { 0 } else if sign > 0 { event.size } else { -event.size }
    :missing_assets => sign
  }
}

// What the events up to and including `now` add to a total.
spec fn change_by(found: [Event], total: Total, now: Int) -> Int {
  found.sum(event => if event.at <= now { change(event, total) } else { 0 })
}

spec fn adds_up(step: Step, found: [Event]) -> Bool {
  step.needed_bytes == found.sum(event => change(event, :needed_bytes))
    and step.missing_bytes == found.sum(event => change(event, :missing_bytes))
    and step.missing_assets == found.sum(event => change(event, :missing_assets))
}

// Adding up the events until `now` gives the same figures as counting the assets then.
spec fn tells_of(found: [Event], deliveries: [Delivery], play_start: Int, now: Int) -> Bool {
  change_by(found, :needed_bytes, now)
      == deliveries.sum(one => if play_start + one.needed <= now { one.size } else { 0 })
    and change_by(found, :missing_bytes, now)
      == deliveries.sum(one => if is_missing(one, play_start, now) { one.size } else { 0 })
    and change_by(found, :missing_assets, now)
      == deliveries.count(one => is_missing(one, play_start, now))
}

// If the events up to `now` are just the first `count`, it's enough to add those up.
proof fn split_at(found: [Event], count: Int, now: Int) {
  require 0 <= count <= found.size
  require every index, event in found { (event.at <= now) == (index < count) }
  claim every total: Total {
    change_by(found, total, now) == found[..count].sum(event => change(event, total))
  }
}
