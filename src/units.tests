expect size_text(0) == "0 B"
expect size_text(999) == "999 B"
expect size_text(100_000) == "100 kB"
expect size_text(64_000_001) == "64.000001 MB"
expect size_text(16_777_216) == "16 MiB"
expect size_text(64_000_000) == "64 MB"
expect rough_size_text(1_608_455_857) == "1.608 GB"
expect speed_text(2_400_000_000) == "2.4 GB/s"
expect ms_text(12_000) == "12,000 ms"
expect ms_text(Milliseconds.units(1_500_000)) == "1.5 ms"

fn WrittenSize.read(text: Str) -> WrittenSize? { WrittenSize.from_stand_in(try ByteText.of(text)) }

fn WrittenSpeed.read(text: Str) -> WrittenSpeed? {
  WrittenSpeed.from_stand_in(try ByteText.of(text))
}

expect WrittenSize.read("12.5MB")?.bytes == 12_500_000
expect WrittenSize.read("64 MiB")?.bytes == 67_108_864
expect WrittenSpeed.read("100MB/s")?.bytes_per_second == 100_000_000
expect WrittenSpeed.read("100MB/S")?.bytes_per_second == 100_000_000
expect WrittenSpeed.read("100MB")?.bytes_per_second == 100_000_000

test "every unit has its value, in either case, unless that makes it bits" {
  (power, prefix) = each((1, "k"), (2, "m"), (3, "g"), (4, "t"))
  (base, ending) = each((1000, ""), (1000, "b"), (1024, "i"), (1024, "ib"))
  size = "3{in_each_case(prefix)}{in_each_case(ending)}"
  is_bits = size.starts_with("3{prefix.upper_ascii()}") and size.ends_with("b")
  bytes: Int? = if is_bits { none } else { 3 * base.pow(power) }
  expect WrittenSize.read(size)?.bytes == bytes
  expect WrittenSpeed.read("{size}{in_each_case("/s")}")?.bytes_per_second == bytes
}

fn in_each_case(text: Str) -> Text { each(text.lower_ascii(), text.upper_ascii()) }

test "a unit looks like bits whatever its number is, but a word doesn't" {
  expect looks_like_bits(each("0Gb/s", "0.0001Kb", "99999999999999Gb", "1Eb"))
  expect not looks_like_bits(each("", "b", "/s", "Bob", "1E3b", "1é"))
}

test "what isn't a speed is refused" {
  expect WrittenSpeed.read(each("", "0", "0MB/s", "-5MB/s", "fast", "1e30")) is none
}

test "a printed size reads back the same" (bytes: Size) {
  expect WrittenSize.read(size_text(bytes))?.bytes == bytes
}
