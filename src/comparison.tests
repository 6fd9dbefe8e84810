import ./contents { Pair }
import ./samples { on_day, shifted }
import ./stamps { Nanos, Range, day, hour, minute, second }

fn identical_item(witness: Witness, is_empty: Bool = false) -> Item {
  Witness { name, times, stick_id, depot_id } = witness
  Item {
    name,
    finding: :compared(Pair { is_identical: true, times, stick_id, depot_id, is_empty }),
  }
}

fn edited_item(stick: Nanos, depot: Nanos) -> Item {
  Witness { name, times, stick_id, depot_id } = samples.witness(-1, depot, stick)
  pair = Pair { is_identical: false, times, stick_id, depot_id, is_empty: false }
  Item { name, finding: :compared(pair) }
}

test "the identical files decide the one that differs" {
  items = shifted(hour, [1, 2, 3]).map(witness => identical_item(witness))
  edited = edited_item(on_day(4) + 50 * minute, on_day(4))
  expect compare(items + [edited], 3, Zone.new_utc()).edits.map(change => change.order)
    == [:depot_newer(Range.exactly(10 * minute))]
}

test "edited, empty and shared files are no evidence" {
  var items = List<Item>()
  for witness in shifted(0, [1, 2, 3]) {
    items.push(edited_item(witness.times.stick, witness.times.depot))
    items.push(identical_item(witness, is_empty: true))
    items.push(identical_item(Witness { ..witness, stick_id: witness.depot_id }))
  }

  expect compare(items, 1, Zone.new_utc()).model.offsets.is_empty()
}

// A world in which the truth is known. The stick's clock has an offset for each 150 days.
type Rounding = kept | down | up | nearest
type Quarters = Int where -8 <= it <= 8
type Instant = Int where 0 <= it < 450 * 86_400_000
type Lead = Int where -8000 <= it <= 8000

data World { quarters: [Quarters; 3], rounding: Rounding }

fn World.on_stick(self, time: Nanos) -> Nanos {
  local = time + i128(@quarters[Int(time / (150 * day))]) * 15 * minute
  step = 2 * second
  match @rounding {
    :kept => local
    :down => local.floor_div(step) * step
    :up => (local + step - 1).floor_div(step) * step
    :nearest => (local + second).floor_div(step) * step
  }
}

test "if each season left a file, the verdict is never wrong" (
  world: World,
  more_files: List<Instant>,
  edited_ms: Instant,
  lead: Lead,
) {
  times = [0, on_day(200), 450 * day - 1] + more_files.map(ms => i128(ms) * 1_000_000)
  var items = List<Item>()
  for id, time in times {
    items.push(identical_item(samples.witness(id, time, world.on_stick(time))))
  }

  // Edits close to a change of season are the hardest.
  edited = each(i128(edited_ms) * 1_000_000, 150 * day - minute, 150 * day, 300 * day + minute)
  true_lead = i128(lead) * each(1_000_000, second, hour)
  items.push(edited_item(world.on_stick(edited), edited - true_lead))

  match compare(items, each(1, 3), Zone.new_utc()).edits[0].order {
    :stick_newer(range) => expect 0 < range.low <= true_lead <= range.high
    :depot_newer(range) => expect 0 < range.low <= -true_lead <= range.high
    :unclear => expect true_lead.abs() < 29 * hour
  }
}

fn on_london_stick(time: Nanos) -> Nanos {
  moment = stamps.moment_of(time) else panic("a time outside the calendar")
  time + i128(samples.london().offset_at(moment).seconds) * second
}

test "if the stick follows the local clocks, the verdict is right even in an unseen season" (
  files: List<Instant>,
  edited_ms: Instant,
  lead: Lead,
) {
  // The clocks go forward at 01:00 on day 87, and back on day 297.
  change = each(87, 297) * day + hour
  times = [change + each(-day, -1, 0, day)] + files.map(ms => i128(ms) * 1_000_000)
  var items = List<Item>()
  for id, time in times {
    items.push(identical_item(samples.witness(id, time, on_london_stick(time))))
  }

  edited = each(i128(edited_ms) * 1_000_000, change - 30 * minute, change + 30 * minute)
  true_lead = i128(lead) * second
  items.push(edited_item(on_london_stick(edited), edited - true_lead))

  match compare(items, 1, samples.london()).edits[0].order {
    :stick_newer(range) => expect range.low <= true_lead <= range.high
    :depot_newer(range) => expect range.low <= -true_lead <= range.high
    :unclear => expect true_lead.abs() < 2 * hour + 4 * second
  }
}
