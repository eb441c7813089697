// An axis runs from zero to a round number, and turns values into pixels.

pub data Unit { symbol: Str, size: F64 }

pub const time_units = [Unit { symbol: "ms", size: 1.0 }, Unit { symbol: "s", size: 1e3 }]

pub const byte_units = [
  Unit { symbol: "B", size: 1.0 },
  Unit { symbol: "kB", size: 1e3 },
  Unit { symbol: "MB", size: 1e6 },
  Unit { symbol: "GB", size: 1e9 },
  Unit { symbol: "TB", size: 1e12 },
]

const most_intervals = 8.0

pub type Axis { step: F64, intervals: Int, length: Int }
pub data Mark { pixel: Int, label: Text }

pub fn Axis.covering(largest: F64, length: Int) -> Axis {
  step = round_step(largest / most_intervals)
  intervals = (largest / step).ceil().to_int() else panic("there are only a few intervals")
  Axis { step, intervals: max(intervals, 1), length }
}

// Returns the first of 1, 2, 5, 10, 20 and so on that's large enough.
fn round_step(at_least: F64) -> F64 {
  var power = 1.0
  loop {
    for digit in [1.0, 2.0, 5.0] {
      if digit * power >= at_least { return digit * power }
    }

    power *= 10.0
  }
}

pub fn Axis.end(self) -> F64 { @step * F64(@intervals) }

pub fn Axis.position(self, value: F64) -> F64 { value / @end() * F64(@length) }

// A value that's past the end is cut off there.
pub fn Axis.pixel(self, value: F64) -> Int { @position(value).round().to_int_clamped(0, @length) }

pub fn Axis.marks(self, units: [Unit]) -> List<Mark> {
  unit = units.last_where(one => one.size * 2.0 <= @end()) else units[0]

  // Written out, numbers of seven digits or more would run into each other, or out of the panel.
  digits = (@end() / unit.size).floor().to_fixed(0).size
  exponent = if digits >= 7 { digits - 1 } else { 0 }
  List.filled_by(@intervals + 1, index => {
    value = @step * F64(index)
    scaled = value / unit.size / F64(10).powi(exponent)
    var number = scaled.to_fixed(1).without_trailing_zeros().with_commas()
    if exponent > 0 { number.add("e{exponent}") }
    Mark { pixel: @pixel(value), label: if index == 0 { "0" } else { "{number} {unit.symbol}" } }
  })
}

test "marks are round, and in a unit that suits them" {
  expect Axis.covering(2100.0, 100).marks(time_units).map(mark => "{mark.pixel}: {mark.label}")
    == ["0: 0", "20: 0.5 s", "40: 1 s", "60: 1.5 s", "80: 2 s", "100: 2.5 s"]
  expect Axis.covering(0.0, 100).marks(byte_units).map(mark => mark.label) == ["0", "1 B"]
}

test "a million or more of the largest unit has an exponent" {
  expect Axis.covering(8e8, 100).marks(time_units).last()?.label == "800,000 s"
  expect Axis.covering(2.1e9, 100).marks(time_units).map(mark => mark.label)
    == ["0", "0.5e6 s", "1e6 s", "1.5e6 s", "2e6 s", "2.5e6 s"]
}

test "an axis covers its largest value with a few marks" (largest: u32) {
  axis = Axis.covering(F64(largest), 100)
  expect axis.end() >= F64(largest)
  expect 2 <= axis.marks(byte_units).size <= 9
}
