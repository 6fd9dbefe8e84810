import ./samples { origin }
import ./stamps { hour, minute, second }

const winter = Range.exactly(0)
const summer = Range.exactly(hour)

fn times_at(stick: Nanos, depot: Nanos) -> Stamps {
  Stamps { stick: origin + stick, depot: origin + depot }
}

test "an offset can turn the order that the times show" {
  times = times_at(50 * minute + 1, 1)
  expect decide(times, [winter]) == :stick_newer(Range.exactly(50 * minute))
  expect decide(times, [summer]) == :depot_newer(Range.exactly(10 * minute))
}

test "rival offsets only matter if they disagree on the order" {
  expect decide(times_at(50 * minute + 1, 1), [winter, summer]) == :unclear
  expect decide(times_at(3 * hour + 1, 1), [winter, summer])
    == :stick_newer(Range { low: 2 * hour, high: 3 * hour })
}

test "a lead that rounding could explain names neither side" {
  stick = hour + 10 * second
  expect decide(times_at(stick, 8 * second + 1), [summer]) == :unclear
  expect decide(times_at(stick, 12 * second - 1), [summer]) == :unclear
  expect decide(times_at(stick, 8 * second - 1), [summer]) == :too_close
  expect decide(times_at(stick, 12 * second + 1), [summer]) == :too_close
}

test "a side needs a lead of 6 seconds, past the nearer end of an offset" {
  offset = each(summer, Range { low: 431 * second, high: 435 * second })
  (ahead, behind) = (offset.high + 6 * second, offset.low - 6 * second)
  expect decide(times_at(ahead + 2, 2), [offset]) is :stick_newer(_)
  expect decide(times_at(ahead + 1, 2), [offset]) == :too_close
  expect decide(times_at(behind + 2, 2), [offset]) is :depot_newer(_)
  expect decide(times_at(behind + 3, 2), [offset]) == :too_close
}

test "an exact tie names neither side" {
  expect decide(times_at(hour + 1, 1), [summer]) == :unclear
}
