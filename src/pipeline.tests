import ./samples { Level, listed, slow_drive }

fn deliveries_ms(list: [Asset], buffer: Int) -> List<Int> {
  run(list, slow_drive, buffer).map(passage => Int(passage.delivered / slow_drive.ticks_per_ms()))
}

test "the drive reads ahead only if the buffer has room" {
  list = listed("a,10,5,0 b,10,5,0 c,10,5,0")
  expect deliveries_ms(list, 20) == [15, 25, 35]
  expect deliveries_ms(list, 19) == [15, 30, 45]
}

test "assets queue for the unpacker" {
  expect deliveries_ms(listed("a,1,20,0 b,1,0,0 c,0,3,0"), 99) == [21, 21, 24]
}

test "a large asset waits for several small ones to leave" {
  expect deliveries_ms(listed("a,1,10,0 b,1,10,0 c,1,10,0 d,9,0,0"), 10) == [11, 21, 31, 31]
}

// Plays the machine out a millisecond at a time.
fn stepped_deliveries(level: Level) -> List<Int> {
  sketches = level.sketches
  var deliveries = List<Int>(), now = 0, free = level.buffer()
  var admitted = 0, fully_read = 0, bytes_read = 0, unpacked_ms = 0
  while deliveries.size < sketches.size {
    is_reading = admitted > fully_read
    is_unpacking = fully_read > deliveries.size
    if is_unpacking and unpacked_ms == sketches[deliveries.size].unpack_ms {
      free += sketches[deliveries.size].size
      deliveries.push(now)
      unpacked_ms = 0
    } else if is_reading and bytes_read == sketches[fully_read].size {
      fully_read += 1
      bytes_read = 0
    } else if not is_reading and admitted < sketches.size and sketches[admitted].size <= free {
      free -= sketches[admitted].size
      admitted += 1
    } else {
      now += 1
      if is_reading { bytes_read += 1 }
      if is_unpacking { unpacked_ms += 1 }
    }
  }

  deliveries
}

test "the deliveries match a machine that's stepped through time" (level: Level) {
  expect deliveries_ms(level.assets(), level.buffer()) == stepped_deliveries(level)
}
