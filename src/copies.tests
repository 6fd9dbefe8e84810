import zone { Zone }
import ./clock_model { Model }
import ./rivals
import ./samples { on_day, shifted, witness }
import ./stamps { hour, second }

const copied_at = on_day(9) + 77 * second

fn copied_side(witnesses: [offsets.Witness], stick: Nanos, depot: Nanos) -> CopiedSide? {
  model = Model(witnesses, 3, Zone.new_utc())
  NewTimes(model.offsets, rivals.fallback(model).range, 3).copied_side(Stamps { stick, depot })
}

test "a time among those of a copy is taken for one, on the side that was copied to" {
  to_stick = [1, 2, 3].map(id => witness(id, on_day(id), copied_at))
  expect copied_side(to_stick, copied_at + each(-minute, 0, minute), on_day(5)) == :sure(:stick)
  expect copied_side(to_stick, copied_at + each(-minute - 1, minute + 1), on_day(5)) is none
  expect copied_side(to_stick, on_day(5), copied_at) is none
  expect copied_side(to_stick[..each(1, 2)], copied_at, on_day(5)) == :sure(:stick)

  to_depot = [1, 2, 3].map(id => witness(id, copied_at, on_day(id)))
  expect copied_side(to_depot, on_day(5), copied_at) == :sure(:depot)
}

test "a copy is spotted even if the offset makes its time look earlier than the original's" {
  kept = each(List<offsets.Witness>(), shifted(-5 * hour, [1, 2, 3]))
  to_stick = [4, 5, 6].map(id => witness(id, on_day(9) + i128(id) * 10 * minute, copied_at))
  expect copied_side(kept + to_stick, copied_at, on_day(5)) == :unsure(:stick)

  to_depot = [4, 5, 6].map(id => witness(id, copied_at, on_day(9) + i128(id) * 10 * minute))
  expect copied_side(shifted(5 * hour, [1, 2, 3]) + to_depot, on_day(5), copied_at)
    == :unsure(:depot)
}

test "originals aren't taken for copies, once the offset shows that they came first" {
  saved_at = copied_at - 3 * hour - 99 * second
  batch = [4, 5, 6].map(id => witness(id, saved_at, copied_at))
  expect copied_side(shifted(hour, [1, 2, 3]) + batch, on_day(12), saved_at) is none
  expect copied_side(batch, on_day(12), saved_at) == :unsure(:depot)
  expect copied_side(batch[..2], copied_at, saved_at) is none
}

test "one sure file is what's reported, however many unsure ones there are on either side" {
  (stick, depot) = (copied_at, copied_at - 99 * second)
  unsure = [4, 5, 6].map(id => witness(id, depot, stick))
  expect copied_side(unsure, stick, depot) == :unsure(:stick)
  expect copied_side(unsure + [witness(1, on_day(1), stick)], stick, depot) == :sure(:stick)
  expect copied_side(unsure + [witness(1, depot, on_day(1))], stick, depot) == :sure(:depot)
}

test "files that a clock explains show no copy" {
  witnesses = shifted(hour, [1, 1, 1])
  expect copied_side(witnesses, on_day(1) + hour, on_day(1)) is none
}

test "the depot's own computer may have made the copy, whatever the stick's offset" {
  to_stick = [4, 5, 6].map(id => witness(id, on_day(9) - i128(id) * 10 * minute, copied_at))
  expect copied_side(shifted(5 * hour, [1, 2, 3]) + to_stick, copied_at, on_day(5))
    == :unsure(:stick)
}

test "each of several copies is spotted, whatever the order of their files" {
  var to_stick = List<offsets.Witness>(), to_depot = List<offsets.Witness>()
  for id in 0..9 {
    (saved, copied) = (on_day(-10 * id), copied_at + i128(id % 3) * hour)
    to_stick.push(witness(id, saved, copied))
    to_depot.push(witness(id, copied, saved))
  }

  copied = copied_at + each(0, hour, 2 * hour)
  expect copied_side(to_stick, copied, on_day(5)) == :sure(:stick)
  expect copied_side(to_depot, on_day(5), copied) == :sure(:depot)
  expect copied_side(to_stick, copied + hour / 2, on_day(5)) is none
}
