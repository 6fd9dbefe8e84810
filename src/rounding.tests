import ./offsets
import ./samples { origin, shifted, witness }
import ./stamps { Nanos, hour, second }

// Each pair is a file's time at the depot and on the stick, before the stick's hour is added.
fn seen(times: [(Nanos, Nanos)]) -> List<Rounding> {
  witnesses = List.filled_by(times.size, id => {
    witness(id, origin + times[id].0, origin + times[id].1 + hour)
  })

  seen_in(offsets.infer(witnesses, 1)[0])
}

test "exact copies show no rounding" {
  expect seen_in(offsets.infer(shifted(each(hour, 433 * second), [1, 2]), 1)[0]) == []
  expect seen([(2 * second, 2 * second)]) == []
}

test "the step and the direction are found" {
  expect seen([(1, 0), (3 * second, 2 * second)])
    == [Rounding { side: :stick, grain: :two_seconds, direction: :down, files: 2 }]
  expect seen([(1, second), (second + 1, 2 * second)])
    == [Rounding { side: :stick, grain: :one_second, direction: :up, files: 2 }]
  expect seen([(1, 0), (second + 1, 2 * second)])[0].direction == :either
}

test "the depot's copy can be the rounded one" {
  expect seen([(0, 1)])
    == [Rounding { side: :depot, grain: :two_seconds, direction: :down, files: 1 }]
}

// A file was saved this far into a second, and then one side's copy may have been rounded down.
type Fraction = Int where 0 <= it < 1_000_000_000
type Savings = List<(Fraction, Side, Grain)> where 1 <= it.size <= 20

fn rounded(time: Nanos, grain: Grain) -> Nanos { time.floor_div(grain.step) * grain.step }

// A plain version of a time's step.
fn step_of(time: Nanos) -> Nanos {
  Grain.all.map(grain => grain.step).filter(step => time % step == 0).max() else 1
}

test "under an irregular offset, the times on a coarser step are the rounded ones" (
  files: Savings,
  drift: Fraction,
) {
  shift = 433 * second + each(0, i128(drift))
  witnesses = List.filled_by(files.size, id => {
    (fraction, side, grain) = files[id]
    depot = origin + i128(id) * hour + i128(fraction)
    stick = depot + shift
    if side is :stick {
      witness(id, depot, rounded(stick, grain))
    } else {
      witness(id, rounded(depot, grain), stick)
    }
  })

  for offset in offsets.infer(witnesses, 1) {
    steps = offset.support.map(file => (step_of(file.times.stick), step_of(file.times.depot)))
    for side in Side.all {
      coarser = steps.filter_map(((stick, depot)) => {
        (own, other) = if side is :stick { (stick, depot) } else { (depot, stick) }
        if own > other { own } else { none }
      })

      said = seen_in(offset).filter(seen => seen.side == side)
      expect said.sum(seen => seen.files) == coarser.size
      expect said.first()?.grain.step == coarser.min()
    }
  }
}
