import ./samples { on_day, shifted, witness }
import ./stamps { second }

const copied_at = on_day(9) + 77 * second

fn suspect(witnesses: [offsets.Witness], stick: Nanos, depot: Nanos) -> Side? {
  Restamps(offsets.infer(witnesses, 3), 3).suspect(Stamps { stick, depot })
}

test "a time among those of a copy is suspect, on the side that was copied to" {
  to_stick = [1, 2, 3].map(id => witness(id, on_day(id), copied_at))
  expect suspect(to_stick, copied_at + each(-minute, 0, minute), on_day(5)) == :stick
  expect suspect(to_stick, copied_at + each(-minute - 1, minute + 1), on_day(5)) is none
  expect suspect(to_stick, on_day(5), copied_at) is none
  expect suspect(to_stick[..2], copied_at, on_day(5)) is none

  to_depot = [1, 2, 3].map(id => witness(id, copied_at, on_day(id)))
  expect suspect(to_depot, on_day(5), copied_at) == :depot
}

test "files that a clock explains cast no doubt" {
  witnesses = shifted(stamps.hour, [1, 1, 1])
  expect suspect(witnesses, on_day(1) + stamps.hour, on_day(1)) is none
}
