import ./samples { origin }
import ./stamps { hour, minute, second }

const winter = Range.exactly(0)
const summer = Range.exactly(hour)

fn times_at(stick: Nanos, depot: Nanos) -> Stamps {
  Stamps { stick: origin + stick, depot: origin + depot }
}

test "an offset can turn the order that the times show" {
  times = times_at(50 * minute + 1, 1)
  expect decide(times, [winter]) == :stick_newer(Range.exactly(50 * minute))
  expect decide(times, [summer]) == :depot_newer(Range.exactly(10 * minute))
}

test "rival offsets only matter if they disagree on the order" {
  expect decide(times_at(50 * minute + 1, 1), [winter, summer]) == :unclear
  expect decide(times_at(3 * hour + 1, 1), [winter, summer])
    == :stick_newer(Range { low: 2 * hour, high: 3 * hour })
}

test "a lead that rounding could explain names neither side" {
  stick = hour + 10 * second
  expect decide(times_at(stick, 8 * second + 1), [summer]) == :unclear
  expect decide(times_at(stick, 12 * second - 1), [summer]) == :unclear
  expect decide(times_at(stick, 8 * second - 1), [summer]) is :stick_newer(_)
  expect decide(times_at(stick, 12 * second + 1), [summer]) is :depot_newer(_)
}

test "an exact tie names neither side" {
  expect decide(times_at(hour + 1, 1), [summer]) == :unclear
}
