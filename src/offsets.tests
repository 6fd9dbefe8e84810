import ./samples { on_day, origin, shifted, witness }
import ./sides { Side }
import ./stamps { day, second }

fn adopted(witnesses: [Witness], min_files: MinFiles = 3) -> List<Range> {
  infer(witnesses, min_files).filter(offset => offset.is_adopted()).map(offset => offset.range)
}

test "an offset needs enough files, and so does an offset of zero" {
  shift = each(0, hour, -hour, 5 * hour + 45 * minute, 433 * second, 400 * day)
  expect adopted(shifted(shift, [1, 2])) == []
  expect adopted(shifted(shift, [1, 2, 3])) == [Range.exactly(shift)]
  expect adopted(shifted(shift, [1, 2, 3]), min_files: 4) == []
  expect adopted(shifted(shift, [1]), min_files: 1) == [Range.exactly(shift)]
}

test "each offset has its own support" {
  witnesses = shifted(hour, [1, 2, 3]) + shifted(0, [4, 5, 6]) + shifted(-hour, [7, 8])
  expect adopted(witnesses) == [Range.exactly(0), Range.exactly(hour)]
}

test "hard links count once, on either side" {
  var witnesses = shifted(hour, [1, 2, 3])
  match each(0..3) {
    0 => witnesses[2].stick_id = witnesses[0].stick_id
    1 => witnesses[2].depot_id = witnesses[0].depot_id
    else => witnesses[2].stick_id = witnesses[0].depot_id
  }

  expect infer(witnesses, 3).map(offset => (offset.support.size, offset.repeats.size)) == [(2, 1)]
  expect adopted(witnesses) == []
}

test "files agree on an offset whichever way they were rounded" {
  shift = each(0, hour, -hour, 433 * second, -8 * second)
  step = each(2 * second, second, 10_000_000)
  round_up = each(0, step - 1)
  witnesses = [1, 2, 3, 4, 5].map(id => {
    depot = on_day(id) + i128(id) * 370_003_000
    witness(id, depot, (depot + shift + round_up).floor_div(step) * step)
  })

  [offset] = infer(witnesses, 5) else panic("expected one offset")
  expect offset.is_adopted() and offset.range.low <= shift <= offset.range.high
}

test "a batch that was copied without its times shows no offset" {
  copied_at = origin + day + 434 * second  // The stick has rounded it.
  batch = [1, 2, 3, 4].map(id => witness(id, on_day(1) + i128(id), copied_at))
  expect infer(batch, 3).map(offset => offset.is_stray()) == [true]
}

test "three irregular shifts among very many may agree by chance" {
  noise = List.filled_by(100, id => witness(10 + id, on_day(id), on_day(200) + 77 * second))
  expect adopted(shifted(433 * second, [1, 2, 3]) + noise) == []
  expect adopted(shifted(433 * second, [1, 2, 3, 4, 5, 6]) + noise) == [Range.exactly(433 * second)]
  expect adopted(shifted(hour, [1, 2, 3]) + noise) == [Range.exactly(hour)]
}

test "an irregular offset needs a twentieth of the irregular files, and no more" {
  noise = List.filled_by(58, id => witness(10 + id, on_day(id), on_day(200) + 77 * second))
  expect adopted(shifted(433 * second, [1, 2, 3]) + noise[..57]) == [Range.exactly(433 * second)]
  expect adopted(shifted(433 * second, [1, 2, 3]) + noise) == []
}

type FileCount = Int where 1 <= it <= 100

test "the twentieth is of separate files, whatever chains of links they have" (
  count: FileCount,
  more_names: List<(Size, Side?)>,
) {
  var names = List.filled_by(count, id => witness(id, on_day(id), on_day(200) + 77 * second))

  // Each is a link to an earlier name, except on a side where it's a copy with a time of its own.
  for (number, copied_on) in more_names {
    var name = copy names[number % names.size]
    other = witness(names.size, name.times.depot - day, name.times.stick + day)
    if copied_on == :stick {
      (name.stick_id, name.times.stick) = (other.stick_id, other.times.stick)
    }

    if copied_on == :depot {
      (name.depot_id, name.times.depot) = (other.depot_id, other.times.depot)
    }

    names.push(name)
  }

  offsets = infer(each(names, names.reversed()), 1)
  expect offsets.all(offset => offset.min_files == count.ceil_div(20))
}

test "a batch ends after a minute" {
  (apart, expected) = each((minute - 2, 1), (minute, 2))
  times = [on_day(1), on_day(1) + apart]
  files = List.filled_by(2, id => witness(id, times[id], times[id] + 433 * second))
  expect infer(files, 3).map(offset => offset.support.size) == [expected]
}

test "a zone's shift is a whole number of quarter hours, up to 26 hours" {
  sign = each(1, -1)
  expect infer(shifted(i128(sign) * each(15 * minute, 26 * hour), [1]), 3)[0].kind == :zone
  for shift in [10 * minute, hour + 2, 26 * hour + 15 * minute] {
    expect infer(shifted(i128(sign) * shift, [1]), 3)[0].kind == :irregular
  }
}

test "files that were saved together can still show a time zone's shift" {
  batch = [1, 2, 3].map(id => witness(id, on_day(1), on_day(1) + hour))
  expect adopted(batch) == [Range.exactly(hour)]
}

test "a copy's files count once, even if the oldest is a link to a file that's counted already" {
  copied_at = on_day(1) + hour + minute + 2
  var files = List.filled_by(4, id => {
    saved = on_day(1) + i128(id) * 2
    witness(id, saved, saved + hour)
  })

  files[1].depot_id = files[0].depot_id
  offsets = infer(files + [witness(9, on_day(-9), copied_at)], 2)
  expect offsets[0].support == files[..1] and offsets[0].repeats == files[1..2]
  expect offsets[0].copied == files[2..] and not offsets[0].is_adopted()
}

type Shift = Int where -12 <= it <= 12
type Inode = Int where 0 <= it <= 5

test "every witness is under one offset, and one shift explains all that are under it" (
  files: List<(Shift, Inode, Bool)>,
) {
  var witnesses = List<Witness>()
  for at, (shift, inode, is_rounded) in files {
    depot = on_day(at)
    stick = depot + i128(shift) * second - (if is_rounded { 1 } else { 0 })
    witnesses.push(Witness { ..witness(inode, depot, stick), name: "{at.zero_pad(9)}" })
  }

  var seen = List<Witness>()
  for offset in infer(witnesses, 2) {
    members = offset.support + offset.repeats
    gaps = members.map(member => member.times.gap())
    expect gaps.all(a => a.overlaps(offset.range) and gaps.all(b => a.overlaps(b)))
    expect offset.support.size == Set.of(members.map(member => member.stick_id)).size
    seen.extend(members)
  }

  expect seen.sorted_by(member => member.name[..]) == witnesses
}

// A file's later time is this many half minutes past one of two moments, and its shift is a time
// zone's unless it was copied then.
type HalfMinutes = Int where 0 <= it <= 6
type Hours = Int where -1 <= it <= 1
data Stamped { is_second_moment: Bool, past: HalfMinutes, hours: Hours, was_copied: Bool }

fn Stamped.later(self) -> Nanos {
  on_day(if @is_second_moment { 200 } else { 9 }) + i128(@past) * 30 * second
}

fn Stamped.is_later_on_stick(self) -> Bool { @hours >= 0 }

test "a zone's files count as a plain version counts them, with copies to either side" (
  files: List<Stamped>,
) {
  witnesses = List.filled_by(files.size, id => {
    file = files[id]
    apart = if file.was_copied { i128(id + 2) * day + 1 } else { i128(file.hours.abs()) * hour }
    (later, earlier) = (file.later(), file.later() - apart)
    if file.is_later_on_stick() { witness(id, earlier, later) } else { witness(id, later, earlier) }
  })

  for offset in infer(witnesses, 3).filter(each => each.kind is :zone) {
    var expected = List<Witness>(), has_one = false
    for id in List.filled_by(files.size, id => id).sorted_by(id => witnesses[id].times.depot) {
      file = files[id]
      if file.was_copied or i128(file.hours) * hour != offset.range.low { continue }
      is_near_copy = file.hours != 0 and files.any(other => {
        other.was_copied
          and other.is_later_on_stick() == file.is_later_on_stick()
          and (other.later() - file.later()).abs() <= minute
      })

      if not (is_near_copy and has_one) { expected.push(witnesses[id]) }
      has_one = has_one or is_near_copy
    }

    expect offset.support == expected
  }
}
