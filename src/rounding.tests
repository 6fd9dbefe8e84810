import ./offsets
import ./samples { origin, shifted, witness }
import ./stamps { Nanos, hour, second }

// Each pair is a file's time at the depot and on the stick, before the stick's hour is added.
fn seen(times: [(Nanos, Nanos)]) -> List<Rounding> {
  witnesses = List.filled_by(times.size, id => {
    witness(id, origin + times[id].0, origin + times[id].1 + hour)
  })

  seen_in(offsets.infer(witnesses, 1)[0])
}

test "exact copies show no rounding" {
  expect seen_in(offsets.infer(shifted(each(hour, 433 * second), [1, 2]), 1)[0]) == []
  expect seen([(2 * second, 2 * second)]) == []
}

test "the step and the direction are found" {
  expect seen([(1, 0), (3 * second, 2 * second)])
    == [Rounding { side: :stick, grain: :two_seconds, direction: :down, files: 2 }]
  expect seen([(1, second), (second + 1, 2 * second)])
    == [Rounding { side: :stick, grain: :one_second, direction: :up, files: 2 }]
  expect seen([(1, 0), (second + 1, 2 * second)])[0].direction == :either
}

test "the depot's copy can be the rounded one" {
  expect seen([(0, 1)])
    == [Rounding { side: :depot, grain: :two_seconds, direction: :down, files: 1 }]
}
