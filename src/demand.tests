import ./samples { Small }

test "bytes that came early don't hide an asset that's late" {
  early = Delivery { size: 100, needed: 50, delivered: 1 }
  late = Delivery { size: 2, needed: 5, delivered: 9 }
  expect steps([early, late], 0).map(step => (Int(step.at), step.needed_bytes, step.missing_bytes))
    == [(0, 0, 0), (5, 2, 2), (9, 2, 0), (50, 102, 0)]
}

test "each moment matches a count of the assets" (rows: List<(Small, Small, Small)>, start: Small) {
  deliveries = rows.map(((size, needed, delivered)) => Delivery { size, needed, delivered })
  found = steps(deliveries, start)
  for now in 0..30 {
    needed = deliveries.filter(one => start + one.needed <= now)
    missing = needed.filter(one => one.delivered > now)
    step = found.last_where(one => one.at <= now) else panic("the first step is at zero")
    expect step.needed_bytes == needed.sum(one => one.size)
    expect step.missing_bytes == missing.sum(one => one.size)
    expect step.missing_assets == missing.size
  }
}
