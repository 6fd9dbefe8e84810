import zone { Zone }
import ./samples { on_day, shifted }

// Returns the lowest and highest offset, in hours, for each candidate.
fn hours_at(witnesses: [Witness], stick: Nanos, local: Zone = Zone.new_utc()) -> List<(Int, Int)> {
  rivals = candidates(Model(witnesses, 3, local), stick)
  rivals.map(each => (Int(each.range.low / hour), Int(each.range.high / hour)))
}

fn winter_and_summer() -> List<Witness> { shifted(0, [10, 50, 85]) + shifted(hour, [95, 150, 200]) }

test "an edit takes the offset of its own season" {
  expect hours_at(winter_and_summer(), on_day(each(20, 49))) == [(0, 0)]
  expect hours_at(winter_and_summer(), on_day(each(131, 170))) == [(1, 1)]
}

test "near the other season's files it's a rival, unless the local clocks change in between" {
  expect hours_at(winter_and_summer(), on_day(each(51, 84))) == [(0, 0), (1, 1)]
  expect hours_at(winter_and_summer(), on_day(each(96, 130))) == [(1, 1), (0, 0)]
  expect hours_at(winter_and_summer(), on_day(84), samples.london()) == [(0, 0)]
  expect hours_at(winter_and_summer(), on_day(96), samples.london()) == [(1, 1)]
}

test "a change that's just past the edit, or only renames the zone, ends no rivalry" {
  witnesses = shifted(2 * hour, [70, 71, 72]) + shifted(0, [80, 81, 82, 90])
  change = on_day(87) + hour
  expect hours_at(witnesses, change + 2 * hour - second, samples.london()) == [(0, 0), (2, 2)]
  expect hours_at(witnesses, change + 2 * hour + 5 * second, samples.london()) == [(0, 0)]

  renamed = zone.parse_posix("OLD0NEW0,J75,J300") else panic("a bad rule")
  expect hours_at(witnesses, on_day(85), renamed) == [(0, 0), (2, 2)]
}

test "a lone irregular shift isn't taken for a clock that's still in use, even if it's adopted" {
  witnesses = shifted(0, [1, 50, 100, 150]) + shifted(433 * second, [2]) + shifted(hour, [-9])
  model = Model(witnesses, 1, Zone.new_utc())
  expect candidates(model, on_day(60)).map(each => each.range) == [Range.exactly(0)]
}

test "beyond a season's files the other may be back, unless the local clocks would show it" {
  expect hours_at(winter_and_summer(), on_day(-30)) == [(0, 0), (1, 1)]
  expect hours_at(winter_and_summer(), on_day(240)) == [(1, 1), (0, 0)]
  expect hours_at(winter_and_summer(), on_day(-30), samples.london()) == [(0, 0)]
  expect hours_at(winter_and_summer(), on_day(240), samples.london()) == [(1, 1)]
}

test "another year's files show that a season lasts, except within 8 days of their ends" {
  witnesses = winter_and_summer() + shifted(0, [375, 400, 450]) + shifted(hour, [460, 500, 540])
  expect hours_at(witnesses, on_day(365 + 191)) == [(1, 1)]
  expect hours_at(witnesses, on_day(365 + 193)) == [(1, 1), (0, 0)]
}

test "only an offset that's an hour away is expected back, and not a stray" {
  stray = samples.witness(10, on_day(10), on_day(10) + second)
  earlier = each(shifted(-hour, [10, 50, 85]), [stray])
  expect hours_at(earlier + shifted(hour + second, [95, 150, 200]), on_day(240)) == [(1, 1)]
}

test "between two seasons, both offsets are rivals" {
  expect hours_at(winter_and_summer(), on_day(each(86, 94))) == [(0, 0), (1, 1)]
}

test "a season can return" {
  witnesses = winter_and_summer() + shifted(0, [310, 320, 330])
  expect hours_at(witnesses, on_day(170)) == [(1, 1)]
  expect hours_at(witnesses, on_day(315)) == [(0, 0)]
}

test "one file doesn't end a season" {
  expect hours_at(winter_and_summer() + shifted(0, [205]), on_day(210)) == [(1, 1), (0, 0)]
}

test "two clocks in use at once are rivals, until a third has taken over from both" {
  witnesses = shifted(0, [1, 3, 5, 7, 8, 9, 90]) + shifted(2 * hour, [2, 4, 6])
  expect hours_at(witnesses, on_day(each(0, 3, 8, 50, 60))) == [(0, 0), (2, 2)]

  later = witnesses + shifted(4 * hour, [100, 120, 140])
  expect hours_at(later, on_day(134)) == [(4, 4), (0, 0), (2, 2)]
  expect hours_at(later, on_day(136)) == [(4, 4)]
}

test "an offset with too little support is a rival only until it has been gone for a while" {
  witnesses = shifted(0, [1, 3, 5, 7, 8, 9, 90]) + shifted(2 * hour, [4, 6])
  expect hours_at(witnesses, on_day(50)) == [(0, 0), (2, 2)]
  expect hours_at(witnesses, on_day(60)) == [(0, 0)]
}

test "an offset with too little support is still a rival, but a stray isn't" {
  expect hours_at(shifted(0, [1, 2, 3]) + shifted(hour, [9]), on_day(10)) == [(0, 0), (1, 1)]
  expect hours_at(shifted(0, [1, 2, 3]) + shifted(hour + 77 * second, [9]), on_day(10)) == [(0, 0)]
}

test "far from the evidence, the other season's offset is allowed for" {
  expect hours_at(shifted(hour, [1, 2, 3]), on_day(47)) == [(1, 1)]
  expect hours_at(shifted(hour, [1, 2, 3]), on_day(50)) == [(1, 1), (0, 2)]
  expect hours_at(shifted(0, [1, 2, 3, 365, 366]), on_day(180)).last() == (-1, 1)
  expect hours_at(winter_and_summer(), on_day(350)) == [(1, 1), (0, 1)]
}

test "with nothing adopted, any time zone's shift is allowed for" {
  expect hours_at([], on_day(1)) == [(-26, 26)]
  expect hours_at(shifted(hour, [1, 2]), on_day(1)) == [(1, 1), (-26, 26)]
}

test "an edit in the hour that the stick's clock repeats may be from either season" {
  witnesses = shifted(hour, [1, 2, 3]) + shifted(0, [4, 5, 6])
  going_back = zone.parse_posix("WIN0SUM,J300,J5/1") else panic("a bad rule")
  expect hours_at(witnesses, on_day(4) + hour / 2) == [(1, 1), (0, 0)]
  expect hours_at(witnesses, on_day(4) + 2 * hour, going_back) == [(0, 0)]
  expect hours_at(witnesses, on_day(4) + 2 * hour) == [(0, 0), (1, 1)]
}

// In 1998, this zone's summer starts on day 87.
test "the evidence doesn't reach past a change of the local clocks" {
  expect hours_at(shifted(0, [80, 81, 82]), on_day(86), samples.london()) == [(0, 0)]
  expect hours_at(shifted(0, [80, 81, 82]), on_day(88), samples.london()) == [(0, 0), (-1, 1)]
  expect hours_at(shifted(hour, [90, 91, 92]), on_day(86), samples.london()).last() == (0, 2)
}

test "files on both sides of a change show that the stick ignored it" {
  expect hours_at(shifted(0, [80, 81, 90]), on_day(each(88, 95)), samples.london()) == [(0, 0)]
}

// Morocco's clocks go back for about five weeks, as this zone's do from day 45 to day 80.
test "the files around a short season don't speak for it" {
  morocco = zone.parse_posix("<+01>-1<+00>0,J46,J81") else panic("a bad rule")
  witnesses = shifted(hour, [19, 31, 40, 88])
  expect hours_at(witnesses, on_day(each(42, 85)), morocco) == [(1, 1)]
  expect hours_at(witnesses, on_day(59), morocco) == [(1, 1), (0, 2)]
}

// Three clocks, two hours apart so that none is another's summer. Each is used in spells of a few
// days, which start every tenth day.
type Clock = Int where 0 <= it <= 2
type Tenth = Int where 0 <= it <= 36
type SpellDays = Int where 1 <= it <= 3
type EditDay = Int where -50 <= it <= 420
type Spells = List<(Clock, Tenth, SpellDays)> where it.size <= 12

// A plain version of the rule. London's clocks change at 01:00 on days 87 and 297.
fn is_near_plainly(files: [Witness], made: Nanos, is_in_london: Bool) -> Bool {
  changes = [87, 297].map(number => on_day(number) + hour)
  files.map(file => file.times.depot).any(seen => {
    (seen - made).abs() <= 45 * day
      and not (is_in_london and changes.any(change => (seen < change) != (made < change)))
  })
}

test "an adopted offset is a rival just where a plain version makes it one" (
  spells: Spells,
  edited: EditDay,
  is_in_london: Bool,
) {
  var witnesses = List<Witness>()
  for (clock, tenth, days) in spells {
    for number in 0..days {
      noon = on_day(10 * tenth + number) + 12 * hour
      witnesses.push(samples.witness(witnesses.size, noon, noon + i128(clock) * 2 * hour))
    }
  }

  model = Model(witnesses, 3, if is_in_london { samples.london() } else { Zone.new_utc() })
  for at, offset in model.offsets {
    if not offset.is_adopted() { continue }
    stick = on_day(edited) + 12 * hour + offset.range.low
    considered = model.seasons.filter(season => {
      its = model.offsets[season.offset_index]
      made = stick - its.range.low
      is_open = not season.is_ruled_out(Range.exactly(made).widened(4 * second))
      its.is_adopted() and (is_open or is_near_plainly(season.files, made, is_in_london))
    })

    expected = model.seasons.any(own => {
      own.offset_index == at and considered.any(other => own.span.overlaps(other.span))
    })

    expect candidates(model, stick).any(rival => {
      rival.range == offset.range and rival.source is not :unseen_season
    }) == expected
  }
}
