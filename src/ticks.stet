// Time is counted in ticks, which are so short that a nanosecond and the reading of one byte each
// take a whole number of them. So nothing is rounded until it's reported.
import ./units { ByteCount, BytesPerSecond, Milliseconds }

pub type Ticks = i128

// No time that the user can write is longer than this, on the fastest drive.
pub const longest_time: Ticks = i128(Int.max_value()) * Int.max_value()

// Nor does any list take longer than this to read and then unpack.
pub const longest_load: Ticks = i128(Int.max_value()) * 1_000_000_000 + longest_time

// The length of a tick depends on the drive, so ticks from two drives can't be compared.
pub data Drive { speed: BytesPerSecond }

// This is the same on every drive, since a faster one has shorter ticks.
pub fn read_time(size: ByteCount) -> Ticks { i128(size) * 1_000_000_000 }

pub fn Drive.ticks(self, time: Milliseconds) -> Ticks { i128(time.units) * @speed }

pub fn Drive.ticks_per_ms(self) -> Ticks { i128(@speed) * 1_000_000 }

pub proof fn a_drive_reads_its_speed_in_a_second(drive: Drive) {
  claim read_time(drive.speed) == drive.ticks(1000)
  claim drive.ticks(1000) == 1000 * drive.ticks_per_ms()
}

pub spec fn rounds_up_to(time: Int, drive: Drive, ms: Int) -> Bool {
  (ms - 1) * drive.speed * 1_000_000 < time <= ms * drive.speed * 1_000_000
}

pub fn Drive.ms_rounded_up(self, time: Ticks) -> i128 { -(-time).floor_div(@ticks_per_ms()) }

// This is only for drawing. No reported number goes through a float.
pub fn Drive.approximate_ms(self, time: Ticks) -> F64 { F64(time) / F64(@ticks_per_ms()) }
