// Puts times, lengths of time and file names into words.
import system
import zone { Zone }
import ./stamps { Nanos, Range, day, hour, minute, second }

const millisecond: Nanos = 1_000_000

// Returns text such as "1h 5m 3s". What's too small to show is cut off.
pub fn duration(length: Nanos) -> Text {
  require length >= 0

  if 0 < length < millisecond { return "{length}ns" }
  if 0 < length < second { return "{length / millisecond}ms" }

  var parts = List<Text>(), rest = length
  for (unit, letter) in [(day, "d"), (hour, "h"), (minute, "m"), (second, "s")] {
    if rest >= unit { parts.push("{rest / unit}{letter}") }
    rest %= unit
  }

  if parts.is_empty() { "0s" } else { parts.join(" ") }
}

pub fn lead(range: Range) -> Text {
  if range.high - range.low < second { return duration(range.middle()) }
  "{duration(range.low)} to {duration(range.high + second - 1)}"
}

pub fn shift(length: Nanos) -> Text {
  "{if length < 0 { "-" } else { "+" }}{duration(length.abs())}"
}

// An offset that's only known to within rounding is given to the nearest second.
pub fn offset(range: Range) -> Text {
  if range.low == range.high and range.low % second == 0 { return shift(range.low) }
  "about {shift((range.middle() + second / 2).floor_div(second) * second)}"
}

pub fn date(stamp: Nanos, local: Zone) -> Text {
  moment = stamps.moment_of(stamp) else return beyond_calendar(stamp)
  local.format("%Y-%m-%d", moment)
}

pub fn date_and_time(stamp: Nanos, local: Zone) -> Text {
  moment = stamps.moment_of(stamp) else return beyond_calendar(stamp)
  fraction = Int(stamp.floor_mod(second))
  millis = if fraction == 0 { "" } else { ".{(fraction / 1_000_000).zero_pad(3)}" }
  "{local.format("%Y-%m-%d %H:%M:%S", moment)}{millis} {local.format("%Z", moment)}"
}

fn beyond_calendar(stamp: Nanos) -> Text { "{stamp.floor_div(second)} seconds from 1970" }

pub fn count(number: Int, noun: Str) -> Text { number.with_noun(noun, "{noun}s") }

// Anyone can name a file on a stick, so a name mustn't be able to forge a line of the report or
// steer the terminal. Two names never look alike because of their escapes.
pub fn name(path: Str) -> Text {
  var shown = ""
  for char in path.chars {
    if char == '\\' {
      shown.add(`\\`)
    } else if char.is_unsafe_to_print() {
      for byte in system.raw_name_bytes("{char}") { shown.add("\\x{Int(byte).hex(2)}") }
    } else {
      shown.push_char(char)
    }
  }

  shown
}

test "lengths of time" {
  expect duration(0) == "0s" and duration(7) == "7ns" and duration(second - 1) == "999ms"
  expect duration(day + 5 * minute + 3 * second + 1) == "1d 5m 3s"
  expect lead(Range.exactly(hour)) == "1h"
  expect lead(Range.exactly(minute).widened(2 * second - 1)) == "58s to 1m 2s"
  expect offset(Range.exactly(-hour)) == "-1h" and offset(Range.exactly(0)) == "+0s"
  expect offset(Range.exactly(433 * second - 9).widened(second)) == "about +7m 13s"
}

test "times, however strange" {
  utc = Zone.new_utc()
  expect date_and_time(day + 2 * second, utc) == "1970-01-02 00:00:02 UTC"
  expect date_and_time(-250 * millisecond, utc) == "1969-12-31 23:59:59.750 UTC"
  expect date(1_000_000_000_000 * second, utc) == "1000000000000 seconds from 1970"
  expect date_and_time(-1_000_000_000_000 * second, utc) == "-1000000000000 seconds from 1970"
}

test "names can't break a line" {
  expect name("bøye 7/a.txt") == "bøye 7/a.txt"
  expect name("a\nb\\x0a") == `a\x0ab\\x0a`
  expect name(system.decode_file_name([0xff, 0x1b])) == `\xff\x1b`
}
