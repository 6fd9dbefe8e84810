// Modification times, and what rounding may have done to them.
import system { FileTime }
import time
import ./sides { Side }

// Any time that a disk can store fits in this, with room for sums and differences.
pub type Nanos = i128

pub const second: Nanos = 1_000_000_000
pub const minute: Nanos = 60 * second
pub const hour: Nanos = 60 * minute
pub const day: Nanos = 24 * hour
pub const year: Nanos = 365 * day + 6 * hour

// A time since 1970. Linux keeps its seconds in 64 bits, and the nanoseconds take 30 more.
pub type Stamp = Nanos where -latest_stamp <= it <= latest_stamp
const latest_stamp: Nanos = 1 << 93

// A device with no clock counts from 1970 or 1980, so a time before 1981 in UTC says nothing.
pub const earliest_known: Stamp = 4018 * day

pub fn is_known(stamp: Stamp) -> Bool { stamp >= earliest_known }

// The modification times of one file's two copies.
pub data Stamps { stick: Stamp, depot: Stamp }

pub fn Stamps.on(self, side: Side) -> Stamp {
  if side is :stick { @stick } else { @depot }
}

// All the lengths of time from low to high, including both.
pub data Range { low: Nanos, high: Nanos } where low <= high

pub fn Range.exactly(value: Nanos) -> Range { Range { low: value, high: value } }

pub fn Range.overlaps(self, other: Range) -> Bool { @low <= other.high and other.low <= @high }

pub fn Range.covers(self, other: Range) -> Bool { @low <= other.low and other.high <= @high }

pub fn Range.middle(self) -> Nanos { @low + (@high - @low) / 2 }

pub fn Range.widened(self, margin: Nanos) -> Range {
  Range { low: @low - margin, high: @high + margin }
}

pub fn Range.shifted(self, change: Nanos) -> Range {
  Range { low: @low + change, high: @high + change }
}

// Returns the smallest range that includes both.
pub fn Range.joined(self, other: Range) -> Range {
  Range { low: min(@low, other.low), high: max(@high, other.high) }
}

pub fn stamp_of(at: FileTime) -> Stamp {
  claim never panics

  i128(at.seconds) * second + at.subsecond_nanos
}

// Returns none for a stamp that's outside the years 0 to 9999.
pub fn moment_of(stamp: Nanos) -> Moment? {
  millis = stamp.floor_div(1_000_000)
  if time.min_millis <= millis <= time.max_millis { Moment.from_ms(Int(millis)) } else { none }
}

// The steps in which disks and copying tools keep times.
pub table Grain | step: Nanos   | label: Str {
  two_seconds   | 2_000_000_000 | "even seconds"   // FAT and zip
  one_second    | 1_000_000_000 | "whole seconds"  // ext3, HFS+ and tar
  ten_millis    | 10_000_000    | "10 ms"          // exFAT
  one_milli     | 1_000_000     | "milliseconds"   // Java and JavaScript
  one_micro     | 1000          | "microseconds"   // utimes
  hundred_nanos | 100           | "100 ns"         // NTFS
  exact         | 1             | "nanoseconds"
}

// Returns the coarsest rounding that could have produced this stamp. Each stamp is judged alone,
// since a file keeps its rounded time when it's copied to a finer disk.
pub fn grain_of(stamp: Nanos) -> Grain {
  claim stamp % result.step == 0
  claim every grain: Grain {
    if stamp % grain.step == 0 { grain.step <= result.step }
  }

  Grain.all.first_where(grain => stamp % grain.step == 0) else panic("1 divides every stamp")
}

// Linux rounds down for FAT and Windows rounds up, so a stamp may have moved either way.
pub spec fn may_round_to(real: Int, stamp: Int, grain: Grain) -> Bool {
  stamp % grain.step == 0 and stamp - grain.step < real < stamp + grain.step
}

// Returns how far the stick's time may have been ahead of the depot's, before any rounding.
pub fn Stamps.gap(self) -> Range {
  claim never panics
  claim every stick: Nanos, depot: Nanos, stick_grain: Grain, depot_grain: Grain {
    if may_round_to(stick, @stick, stick_grain) and may_round_to(depot, @depot, depot_grain) {
      result.low <= stick - depot <= result.high
    }
  }

  claim @stick - @depot - 4 * second < result.low and result.high < @stick - @depot + 4 * second

  slack = (grain_of(@stick).step - 1) + (grain_of(@depot).step - 1)
  Range { low: @stick - @depot - slack, high: @stick - @depot + slack }
}

test "a stamp's grain is the coarsest step that it falls on" {
  expect grain_of(0) == :two_seconds
  expect grain_of(-3 * second) == :one_second
  expect grain_of(second + 250_000_000) == :ten_millis
  expect grain_of(second + 700) == :hundred_nanos
  expect grain_of(second + 1) == :exact
}

test "the gap allows for rounding on both sides" {
  expect Stamps { stick: 9, depot: 2 }.gap() == Range.exactly(7)
  expect Stamps { stick: 10 * second, depot: second }.gap()
    == Range { low: 6 * second + 2, high: 12 * second - 2 }
}

test "times before 1970 and far in the future are kept whole" {
  expect stamp_of(FileTime.from_seconds(-1, 5)) == 5 - second
  expect stamp_of(FileTime.from_seconds(Int.max_value())) / second == Int.max_value()
}
