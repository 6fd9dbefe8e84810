import ./stamps { hour, minute, second }

const winter = Range.exactly(0)
const summer = Range.exactly(hour)

test "an offset can turn the order that the times show" {
  times = Stamps { stick: 50 * minute + 1, depot: 1 }
  expect decide(times, [winter]) == :stick_newer(Range.exactly(50 * minute))
  expect decide(times, [summer]) == :depot_newer(Range.exactly(10 * minute))
}

test "rival offsets only matter if they disagree on the order" {
  expect decide(Stamps { stick: 50 * minute + 1, depot: 1 }, [winter, summer]) == :unclear
  expect decide(Stamps { stick: 3 * hour + 1, depot: 1 }, [winter, summer])
    == :stick_newer(Range { low: 2 * hour, high: 3 * hour })
}

test "a lead that rounding could explain names neither side" {
  stick = hour + 10 * second
  expect decide(Stamps { stick, depot: 8 * second + 1 }, [summer]) == :unclear
  expect decide(Stamps { stick, depot: 12 * second - 1 }, [summer]) == :unclear
  expect decide(Stamps { stick, depot: 8 * second - 1 }, [summer]) is :stick_newer(_)
  expect decide(Stamps { stick, depot: 12 * second + 1 }, [summer]) is :depot_newer(_)
}

test "an exact tie names neither side" {
  expect decide(Stamps { stick: hour + 1, depot: 1 }, [summer]) == :unclear
}
