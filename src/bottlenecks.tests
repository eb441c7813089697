import ./samples { Level, listed, slow_drive }

// Returns each stretch's bottleneck and its end in milliseconds.
fn blame(rows: Str, buffer: Int) -> List<(Bottleneck, Int)> {
  stretches(pipeline.run(listed(rows), slow_drive, buffer))
    .map(stretch => (stretch.bottleneck, Int(stretch.to / slow_drive.ticks_per_ms())))
}

test "unpacking that's hidden behind the next read isn't a bottleneck" {
  expect blame("a,10,8,0 b,10,8,0 c,10,8,0", 20) == [(:drive, 30), (:unpacking, 38)]
}

test "the buffer is to blame when it keeps reading and unpacking from overlapping" {
  expect blame("a,10,8,0 b,10,8,0", 19)
    == [(:drive, 10), (:buffer, 18), (:drive, 28), (:unpacking, 36)]
}

test "a drive that's waiting for room isn't to blame" {
  // It stands still from 100 to 190 ms, and from 290 to 380.
  expect blame("a,100,90,0 b,100,90,0 c,100,90,0", 100) == [
    (:drive, 100),
    (:buffer, 190),
    (:drive, 290),
    (:buffer, 380),
    (:drive, 480),
    (:unpacking, 570),
  ]
}

test "a buffer that's full of assets waiting for the unpacker isn't to blame" {
  expect blame("a,1,9,0 b,1,9,0 c,1,9,0 d,1,9,0", 2) == [(:drive, 1), (:unpacking, 37)]
}

test "the buffer is blamed for no longer than the read that it held up" {
  expect blame("a,1,50,0 b,1,0,0", 1) == [(:drive, 1), (:unpacking, 51), (:buffer, 52)]
}

test "a wait for room costs time even behind an asset that needs no unpacking" {
  expect blame("a,0,2,0 b,1,0,0 c,1,0,0", 1) == [(:unpacking, 2), (:buffer, 3)]
}

test "the stretches cover all of loading, once" (level: Level) {
  passages = pipeline.run(level.assets(), slow_drive, level.buffer())
  var covered: Ticks = 0
  for stretch in stretches(passages) {
    expect covered == stretch.from and stretch.from < stretch.to
    covered = stretch.to
  }

  expect passages.last()?.delivered == covered
}

test "the buffer is blamed for just the time that an unlimited one would save" (level: Level) {
  tight = stretches(pipeline.run(level.assets(), slow_drive, level.buffer()))
  roomy = stretches(pipeline.run(level.assets(), slow_drive, Int.max_value()))
  saved = (tight.last()?.to else 0) - (roomy.last()?.to else 0)
  expect tight.filter(one => one.bottleneck is :buffer).sum(one => one.to - one.from) == saved
  expect roomy.all(one => one.bottleneck is not :buffer)
}

test "a stage is only blamed while it works, and the buffer while one is idle" (level: Level) {
  passages = pipeline.run(level.assets(), slow_drive, level.buffer())
  for stretch in stretches(passages) {
    var now = stretch.from
    while now < stretch.to {
      is_reading = passages.any(one => one.read_start <= now < one.read_end)
      is_unpacking = passages.any(one => one.unpack_start <= now < one.delivered)
      expect match stretch.bottleneck {
        :drive => is_reading
        :unpacking => is_unpacking
        :buffer => not (is_reading and is_unpacking)
      }

      now += slow_drive.ticks_per_ms()
    }
  }
}
