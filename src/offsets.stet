// Finds the clock offsets that identical files reveal, and adopts those with enough support.
import ./order
import ./stamps { Nanos, Range, Stamps, hour, minute, second }

// Every time zone is a whole number of quarter hours from UTC, between -12 and +14 hours.
const zone_step: Nanos = 15 * minute
pub const widest_zone_shift: Nanos = 26 * hour

pub type MinFiles = Int where it >= 1

// All the hard links to a file have the same id.
pub data FileId { device: Int, inode: Int }

// A file with the same contents on both sides, so that its times differ only by the clocks.
pub data Witness { name: Text, times: Stamps, stick_id: FileId, depot_id: FileId }

pub spec fn are_separate(a: Witness, b: Witness) -> Bool {
  a.stick_id != b.stick_id
    and a.stick_id != b.depot_id
    and a.depot_id != b.stick_id
    and a.depot_id != b.depot_id
}

// The file shows this offset, give or take a rounding of under two seconds on each side.
spec fn agrees(file: Witness, range: Range) -> Bool {
  range.low - 4 * second < file.times.stick - file.times.depot < range.high + 4 * second
}

// Whether a difference between time zones could cause the shift.
pub type Kind = zone | irregular

// How far the stick's times are ahead of the depot's.
// - `support`: the witnesses that count, from the oldest.
// - `repeats`: the other witnesses that agree with it.
pub type Offset {
  pub readonly kind: Kind,
  pub readonly range: Range,
  pub readonly support: List<Witness>,
  pub readonly repeats: List<Witness>,
  pub readonly min_files: MinFiles,
}
  claim every j in 0..@support.size {
    every i in 0..j { are_separate(@support[i], @support[j]) }
  }

pub fn Offset.is_adopted(self) -> Bool { @support.size >= @min_files }

// A lone irregular shift is most likely a file that was touched, or copied without its time.
pub fn Offset.is_stray(self) -> Bool {
  @kind is :irregular and @support.size == 1 and not @is_adopted()
}

// Returns every offset that the witnesses show, adopted or not, from the lowest.
pub fn infer(witnesses: [Witness], min_files: MinFiles) -> List<Offset> {
  // Offset's own claim adds that no two of these files are links to one another.
  claim every offset in result {
    if offset.is_adopted() { offset.support.size >= min_files }
  }

  claim every offset in result {
    if offset.kind is :zone and offset.support.size >= min_files { offset.is_adopted() }
  }

  var by_shift = Map<Nanos, List<Witness>>(), irregular = List<Witness>()
  for witness in witnesses {
    invariant every shift, group in by_shift {
      every file in group { agrees(file, Range.exactly(shift)) }
    }

    if zone_shift_in(witness.times.gap()) is some(shift) {
      by_shift.get_or_insert(shift, []).push(witness)
    } else {
      irregular.push(witness)
    }
  }

  var found = List<Offset>()
  for shift, group in by_shift {
    found.push(weigh(:zone, Range.exactly(shift), group, min_files))
  }

  // Among thousands of arbitrary shifts, a few agree by chance, so more files are needed there.
  needed = max(min_files, irregular.size.ceil_div(20))
  for group in agreeing_groups(irregular) {
    range = order.hull(group.map(witness => witness.times.gap()))
    found.push(weigh(:irregular, range, group, needed))
  }

  found.sort_by(offset => offset.range.low)
  found
}

// A gap is only a few seconds wide, so it can't hold more than one zone's shift.
fn zone_shift_in(gap: Range) -> Nanos? {
  claim if result is some(shift) { gap.low <= shift <= gap.high }

  shift = gap.high.floor_div(zone_step) * zone_step
  if shift >= gap.low and shift.abs() <= widest_zone_shift { shift } else { none }
}

// Splits the witnesses into groups, in each of which one shift explains them all.
fn agreeing_groups(witnesses: [Witness]) -> List<List<Witness>> {
  var groups = List<List<Witness>>()
  for witness in witnesses.sorted_by(witness => witness.times.gap().high) {
    if edit groups.last() is some(group) and group[0].times.gap().overlaps(witness.times.gap()) {
      group.push(witness)
    } else {
      groups.push([witness])
    }
  }

  groups
}

// Works out which of the witnesses that agree on an offset count toward it.
fn weigh(kind: Kind, range: Range, witnesses: [Witness], min_files: MinFiles) -> Offset {
  proved require every witness in witnesses { agrees(witness, range) }
  claim result.kind == kind and result.min_files == min_files
  claim result.support.size + result.repeats.size == witnesses.size
  claim every witness in result.support { witnesses.has(witness) }

  var support = List<Witness>(), repeats = List<Witness>(), counted = Set<FileId>()
  for witness in witnesses.sorted_by(witness => witness.times.depot) {
    is_link = counted.has(witness.stick_id) or counted.has(witness.depot_id)

    // Files that were saved together, and then copied together without their times, all show the
    // same irregular shift. It's just the delay before the copy, so such a batch counts once.
    is_same_batch = kind is :irregular
      and support.last() is some(previous)
      and witness.times.depot - previous.times.depot < minute

    if is_link or is_same_batch {
      repeats.push(witness)
    } else {
      counted.add(witness.stick_id)
      counted.add(witness.depot_id)
      support.push(witness)
    }
  }

  Offset { kind, range, support, repeats, min_files }
}
