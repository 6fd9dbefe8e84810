// Finds the clock offsets that identical files reveal, and adopts those with enough support.
import ./copies { LaterTimes, is_unexplained, may_be_a_copys }
import ./links { are_linked, splits_none }
import ./order
import ./stamps { Nanos, Range, Stamps, hour, minute, second }

// Every time zone is a whole number of quarter hours from UTC, between -12 and +14 hours.
const zone_step: Nanos = 15 * minute
pub const widest_zone_shift: Nanos = 26 * hour

pub type MinFiles = Int where it >= 1

// All the hard links to a file have the same id.
pub data FileId { device: Int, inode: Int }

// A file with the same contents on both sides, so that its times differ only by the clocks.
pub data Witness { name: Text, times: Stamps, stick_id: FileId, depot_id: FileId }

pub spec fn are_separate(a: Witness, b: Witness) -> Bool {
  a.stick_id != b.stick_id
    and a.stick_id != b.depot_id
    and a.depot_id != b.stick_id
    and a.depot_id != b.depot_id
}

// The file shows this shift, give or take a rounding of under two seconds on each side.
spec fn shows(file: Witness, shift: Int) -> Bool {
  shift - 4 * second < file.times.stick - file.times.depot < shift + 4 * second
}

// All of the files show this one shift. A zone's range is just that shift, which each file may have
// had before rounding. An irregular one is close to it, and has every shift that any of them may
// have had.
spec fn explains(shift: Int, kind: Kind, range: Range, files: [Witness]) -> Bool {
  (every file in files { shows(file, shift) }) and match kind {
    :zone => range.low == shift == range.high
      and shift % (15 * minute) == 0
      and -26 * hour <= shift <= 26 * hour
      and every file in files { file.times.gap().low <= shift <= file.times.gap().high }
    :irregular => shift - 8 * second < range.low <= shift <= range.high < shift + 8 * second
      and every file in files {
        range.low <= file.times.gap().low and file.times.gap().high <= range.high
      }
  }
}

spec fn stands_for(file: Witness, repeat: Witness, kind: Kind, files: [Witness]) -> Bool {
  are_linked(file.stick_id, repeat.stick_id, files)
    or (kind is :irregular and 0 <= repeat.times.depot - file.times.depot < minute)
}

// Whether a difference between time zones could cause the shift.
pub type Kind = zone | irregular

// How far the stick's times are ahead of the depot's.
// - `support`: the witnesses that count, from the oldest.
// - `repeats`: the witnesses that agree with it, but are links to one that counts or in its batch.
// - `copied`: the rest, which don't count since a copy may have stamped them.
// - `shift`: one that they all show.
pub type Offset {
  pub readonly kind: Kind,
  pub readonly range: Range,
  pub readonly support: List<Witness>,
  pub readonly repeats: List<Witness>,
  pub readonly copied: List<Witness>,
  pub readonly min_files: MinFiles,
  shift: ProofOnly<Nanos>,
}
  // The files agree with one another, and with the range.
  claim explains(@shift, @kind, @range, @support)
    and explains(@shift, @kind, @range, @repeats)
    and explains(@shift, @kind, @range, @copied)
  // No two that count are links to one another, directly or by way of other names.
  claim every j in 0..@support.size {
    every i in 0..j { are_separate(@support[i], @support[j]) }
  }
  claim every j in 0..@support.size {
    every i in 0..j {
      not are_linked(@support[i].stick_id, @support[j].stick_id, @support + @repeats + @copied)
    }
  }
  claim every j in 0..@support.size {
    every i in 0..j { @support[i].times.depot <= @support[j].times.depot }
  }
  // A repeat is a link to a file that counts, or is part of its batch.
  claim every repeat in @repeats {
    any file in @support {
      stands_for(file, repeat, @kind, @support + @repeats + @copied)
    }
  }

pub fn Offset.is_adopted(self) -> Bool { @support.size >= @min_files }

// The offset is adopted, and isn't just one file's irregular shift.
pub spec fn Offset.is_adopted_clock_spec(self) -> Bool {
  @is_adopted() and (@kind is :zone or @support.size > 1)
}

// Any touched or copied file has an irregular shift of its own, so one such file doesn't show a
// clock, even if it's enough to adopt an offset.
pub fn Offset.is_adopted_clock(self) -> Bool {
  claim result == @is_adopted_clock_spec()

  @is_adopted() and (@kind is :zone or @support.size > 1)
}

// A lone irregular shift is most likely a file that was touched, or copied without its time.
pub fn Offset.is_stray(self) -> Bool {
  claim if @kind is :zone or @support.size > 1 or @is_adopted() { not result }

  @kind is :irregular and @support.size == 1 and not @is_adopted()
}

spec fn is_drawn_from(offset: Offset, witnesses: [Witness]) -> Bool {
  offset.support.size > 0
    and (every file in offset.support { witnesses.has(file) })
    and (every file in offset.repeats { witnesses.has(file) })
    and (every file in offset.copied { witnesses.has(file) })
}

pub spec fn is_under_one_of(file: Witness, offsets: [Offset]) -> Bool {
  any offset in offsets {
    offset.support.has(file) or offset.repeats.has(file) or offset.copied.has(file)
  }
}

// The witnesses include enough separate files for this to be their twentieth, rounded up.
spec fn is_a_twentieth(needed: Int, witnesses: [Witness]) -> Bool {
  any files: List<Witness> {
    (every file in files { witnesses.has(file) })
      and links.are_unlinked(files, witnesses)
      and files.size > 20 * (needed - 1)
  }
}

// Returns every offset that the witnesses show, adopted or not, from the lowest.
pub fn infer(witnesses: [Witness], min_files: MinFiles) -> List<Offset> {
  // Rule 2 of NOTES.md: an offset is adopted only when enough files support it. Offset's own claims
  // add that they agree on it, and aren't links to one another.
  claim every offset in result {
    if offset.is_adopted() { offset.support.size >= min_files }
  }

  // A time zone's offset needs no more than that.
  claim every offset in result {
    if offset.kind is :zone and offset.support.size >= min_files { offset.is_adopted() }
  }

  // Rule 2: only separate files can raise the support that's needed.
  claim every offset in result {
    offset.min_files == min_files or is_a_twentieth(offset.min_files, witnesses)
  }

  // Rule 2: files that one copy may have stamped count once toward a zone's offset other than +0s.
  claim every offset in result {
    if offset.kind is :zone and offset.range.low != 0 {
      offset.support.count(file => may_be_a_copys(file.times, result)) <= 1
    }
  }

  // Only such files go uncounted for that, and never the oldest of them.
  claim every offset in result {
    every file in offset.copied {
      offset.kind is :zone
        and offset.range.low != 0
        and may_be_a_copys(file.times, result)
        and any first in offset.support + offset.repeats {
          may_be_a_copys(first.times, result) and first.times.depot <= file.times.depot
        }
    }
  }

  // No evidence is made up, and none is dropped.
  claim every offset in result { is_drawn_from(offset, witnesses) }
  claim every file in witnesses { is_under_one_of(file, result) }

  (by_shift, others) = split_by_zone_shift(witnesses)
  var offsets = irregular_offsets(others, witnesses, min_files)
  spec irregular = offsets

  // The irregular offsets come first, since their files are what shows a copy.
  later_times = LaterTimes(offsets)
  offsets.append(zone_offsets(by_shift, min_files, later_times, proof_only(witnesses)))

  prove every file in witnesses { is_under_one_of(file, offsets) }
  offsets.sort_by(offset => offset.range.low)

  // A time zone's offset explains its own files, so adding those shows no further copy.
  prove every times: Stamps {
    is_unexplained(times, offsets) == is_unexplained(times, irregular)
  }

  prove every times: Stamps {
    later_times.is_near_spec(times) == may_be_a_copys(times, offsets)
  }

  offsets
}

type ByShift = Map<Nanos, List<Witness>>

// Each group has some of the witnesses, and they all show its time zone's shift.
spec fn are_zone_groups(by_shift: ByShift, witnesses: [Witness]) -> Bool {
  every shift, group in by_shift {
    group.size > 0
      and explains(shift, :zone, Range.exactly(shift), group)
      and every file in group { witnesses.has(file) }
  }
}

// Returns the witnesses that show each time zone's shift, and those that show none.
fn split_by_zone_shift(witnesses: [Witness]) -> (ByShift, List<Witness>) {
  claim are_zone_groups(result.0, witnesses)
  claim every file in result.1 { witnesses.has(file) }
  claim every file in witnesses { is_filed(file, result.0, result.1) }

  var by_shift = ByShift(), others = List<Witness>()
  for at, witness in witnesses {
    invariant every file in witnesses[..at] { is_filed(file, by_shift, others) }

    if zone_shift_in(witness.times.gap()) is some(shift) {
      by_shift.get_or_insert(shift, []).push(witness)
    } else {
      others.push(witness)
    }
  }

  (by_shift, others)
}

spec fn is_filed(file: Witness, by_shift: ByShift, others: [Witness]) -> Bool {
  if zone_shift_in(file.times.gap()) is some(shift) {
    by_shift.get(shift) is some(group) and group.has(file)
  } else {
    others.has(file)
  }
}

// Returns the offsets among `files`, which are the witnesses that show no time zone's shift.
fn irregular_offsets(files: [Witness], witnesses: [Witness], min_files: MinFiles) -> List<Offset> {
  proved require every file in files { witnesses.has(file) }
  claim every offset in result { offset.kind is :irregular and offset.copied.size == 0 }
  claim every offset in result {
    offset.min_files >= min_files
      and (offset.min_files == min_files or is_a_twentieth(offset.min_files, witnesses))
  }

  claim every offset in result { is_drawn_from(offset, witnesses) }
  claim every file in files { is_under_one_of(file, result) }

  var offsets = List<Offset>()
  needed = support_needed(files, witnesses, min_files)
  groups = agreeing_groups(files)
  for at, group in groups {
    invariant every offset in offsets { is_drawn_from(offset, witnesses) }
    invariant every done in groups[..at] {
      every file in done { is_under_one_of(file, offsets) }
    }

    range = order.hull(group.map(witness => witness.times.gap()))
    spec shift = group[0].times.gap().high
    offsets.push(weigh(:irregular, range, group, needed, :batches, proof_only(shift)))
  }

  offsets
}

// Returns an offset for each time zone's shift.
fn zone_offsets(
  by_shift: ByShift,
  min_files: MinFiles,
  later_times: LaterTimes,
  witnesses: ProofOnly<List<Witness>>,
) -> List<Offset> {
  proved require are_zone_groups(by_shift, witnesses)
  claim every offset in result { offset.kind is :zone and offset.min_files == min_files }
  claim every offset in result {
    if offset.range.low == 0 { offset.copied.size == 0 } else { counts_once(offset, later_times) }
  }

  claim every offset in result { is_drawn_from(offset, witnesses) }
  claim every _, group in by_shift {
    every file in group { is_under_one_of(file, result) }
  }

  var offsets = List<Offset>()
  for shift, group in by_shift {
    invariant every offset in offsets { is_drawn_from(offset, witnesses) }

    // A slow copy passes through every delay, so a few of its files may land on a time zone's shift
    // by chance. It can't have a delay of zero.
    as_one: CountAsOne = if shift == 0 { :just_links } else { :copies(later_times) }
    offsets.push(weigh(:zone, Range.exactly(shift), group, min_files, as_one, proof_only(shift)))
  }

  offsets
}

// Among thousands of arbitrary shifts, a few agree by chance, so more files are needed there.
fn support_needed(irregular: [Witness], witnesses: [Witness], min_files: MinFiles) -> MinFiles {
  proved require every file in irregular { witnesses.has(file) }
  claim min_files <= result <= max(min_files, irregular.size.ceil_div(20))
  claim result == min_files or is_a_twentieth(result, witnesses)

  max(min_files, links.one_name_each(irregular, witnesses).size.ceil_div(20))
}

// A gap is only a few seconds wide, so it can't hold more than one zone's shift.
fn zone_shift_in(gap: Range) -> Nanos? {
  claim if result is some(shift) { gap.low <= shift <= gap.high }
  claim if result is some(shift) {
    shift % (15 * minute) == 0 and -26 * hour <= shift <= 26 * hour
  }

  shift = gap.high.floor_div(zone_step) * zone_step
  if shift >= gap.low and shift.abs() <= widest_zone_shift { shift } else { none }
}

// Rounding could have turned the first file's highest shift into what each of the files shows.
spec fn is_agreed(group: [Witness]) -> Bool {
  group.size > 0 and every file in group {
    file.times.gap().low <= group[0].times.gap().high <= file.times.gap().high
  }
}

// Splits the witnesses into groups, in each of which one shift explains them all.
fn agreeing_groups(witnesses: [Witness]) -> List<List<Witness>> {
  claim every group in result { is_agreed(group) }
  claim every group in result {
    every file in group { witnesses.has(file) }
  }

  claim every file in witnesses {
    any group in result { group.has(file) }
  }

  var groups = List<List<Witness>>()
  in_order = witnesses.sorted_by(witness => witness.times.gap().high)
  for at, witness in in_order {
    invariant every group in groups { is_agreed(group) }
    invariant every group in groups {
      every file in group { witnesses.has(file) }
    }

    invariant every file in in_order[..at] {
      any group in groups { group.has(file) }
    }

    invariant if groups.last() is some(group) {
      at > 0 and group[0].times.gap().high <= in_order[at - 1].times.gap().high
    }

    if edit groups.last() is some(group) and group[0].times.gap().overlaps(witness.times.gap()) {
      group.push(witness)
    } else {
      groups.push([witness])
    }
  }

  groups
}

// Which of an offset's files count as one. Hard links always do.
type CountAsOne =
  | just_links
  | batches                  // also the files that were saved within a minute
  | copies(read LaterTimes)  // also all the files that are near these times

// Of the offset's files that are near `later_times`, at most one counts. No other file is in
// `copied`, and nor is the oldest of those.
spec fn counts_once(offset: Offset, later_times: LaterTimes) -> Bool {
  offset.support.count(file => later_times.is_near_spec(file.times)) <= 1
    and every file in offset.copied {
      later_times.is_near_spec(file.times) and any first in offset.support + offset.repeats {
        later_times.is_near_spec(first.times) and first.times.depot <= file.times.depot
      }
    }
}

// Works out which of the witnesses that agree on an offset count toward it. Where several count as
// one, that's the oldest.
fn weigh(
  kind: Kind,
  range: Range,
  witnesses: [Witness],
  min_files: MinFiles,
  as_one: CountAsOne,
  shift: ProofOnly<Nanos>,
) -> Offset {
  proved require explains(shift, kind, range, witnesses)
  proved require (as_one is :batches) == (kind is :irregular)
  claim result.kind == kind and result.range == range and result.min_files == min_files
  claim match as_one {
    :copies(later_times) => counts_once(result, later_times)
    :just_links | :batches => result.copied.size == 0
  }

  claim result.support.size + result.repeats.size + result.copied.size == witnesses.size
  claim every witness in result.support { witnesses.has(witness) }
  claim every witness in result.repeats { witnesses.has(witness) }
  claim every witness in result.copied { witnesses.has(witness) }
  claim every witness in witnesses {
    result.support.has(witness) or result.repeats.has(witness) or result.copied.has(witness)
  }

  claim witnesses.size == 0 or result.support.size > 0

  var support = List<Witness>(), repeats = List<Witness>(), counted = Set<FileId>()
  var copied = List<Witness>(), has_seen_copy = false
  opposites = links.opposites_in(witnesses)
  in_order = witnesses.sorted_by(witness => witness.times.depot)
  for at, witness in in_order {
    invariant every id in counted {
      any file in support { are_linked(file.stick_id, id, witnesses) }
    }

    invariant splits_none(counted, witnesses)
    invariant every j in 0..support.size {
      every i in 0..j {
        not are_linked(support[i].stick_id, support[j].stick_id, witnesses)
      }
    }

    invariant every file in support { counted.has(file.stick_id) and counted.has(file.depot_id) }

    invariant every file in support { at > 0 and file.times.depot <= in_order[at - 1].times.depot }

    invariant every repeat in repeats {
      any file in support { stands_for(file, repeat, kind, witnesses) }
    }

    invariant every file in in_order[..at] {
      support.has(file) or repeats.has(file) or copied.has(file)
    }

    invariant if as_one is :copies(later_times) {
      support.count(file => later_times.is_near_spec(file.times))
        <= if has_seen_copy { 1 } else { 0 }
    }

    invariant if has_seen_copy {
      at > 0 and as_one is :copies(later_times) and any first in support + repeats {
        later_times.is_near_spec(first.times) and first.times.depot <= in_order[at - 1].times.depot
      }
    }

    // `counted` has whole families, so it has both of a file's ids or neither.
    is_link = counted.has(witness.stick_id)

    // Files that were saved together, and then copied together without their times, all show the
    // same irregular shift. It's just the delay before the copy, so such a batch counts once.
    is_same_batch = as_one is :batches
      and support.last() is some(previous)
      and witness.times.depot - previous.times.depot < minute

    is_near_copy = as_one is :copies(later_times) and later_times.is_near(witness.times)
    if is_link or is_same_batch {
      repeats.push(witness)
    } else if is_near_copy and has_seen_copy {
      copied.push(witness)
    } else {
      counted.add_all(links.family_of(witness.stick_id, opposites, proof_only(witnesses)))
      support.push(witness)
    }

    if is_near_copy { has_seen_copy = true }
  }

  prove every ids: Set<FileId> {
    splits_none(ids, witnesses) == splits_none(ids, support + repeats + copied)
  }

  Offset { kind, range, support, repeats, copied, min_files, shift }
}
