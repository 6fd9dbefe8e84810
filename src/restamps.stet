// Finds the moments at which files were copied without their times. A file that was stamped then
// shows when it was copied, and not when it was edited.
import ./offsets { MinFiles, Offset }
import ./sides { Side }
import ./stamps { Nanos, Range, Stamp, Stamps, minute }

// This many files always show a copy. Asking more of an offset mustn't let a stale file win.
const enough_for_a_copy = 3

// A side whose time is taken for a copy's, and whether it's certain that a copy stamped that side.
pub type Suspect = sure(Side) | unsure(Side)

// One side's times, in order, of the identical files that no clock explains.
// - `sure`: those that are new whatever the offset.
// - `unsure`: those whose file may have got its new time on the other side instead.
type NewTimes { sure: List<Nanos>, unsure: List<Nanos> }
  claim are_in_order(@sure)

// One sure time shows a copy, and so do `needed` unsure ones.
pub type Restamps { stick: NewTimes, depot: NewTimes, needed: MinFiles }

pub spec fn Restamps.is_empty(self) -> Bool {
  @stick.sure.size + @stick.unsure.size + @depot.sure.size + @depot.unsure.size == 0
}

spec fn are_in_order(times: [Nanos]) -> Bool {
  every j in 0..times.size {
    every i in 0..j { times[i] <= times[j] }
  }
}

spec fn has_near(times: [Nanos], time: Int) -> Bool {
  any other in times { time - minute <= other <= time + minute }
}

pub spec fn Restamps.is_sure_of(self, side: Side, time: Int) -> Bool {
  if side is :stick { has_near(@stick.sure, time) } else { has_near(@depot.sure, time) }
}

// A time zone's shift explains a file's times even if it isn't adopted, but an irregular one has to
// be an adopted clock.
pub spec fn explains_its_files(offset: Offset) -> Bool {
  offset.kind is :zone or (offset.is_adopted() and offset.support.size > 1)
}

// These are the times of an identical file that no clock explains.
pub spec fn is_unexplained(times: Stamps, offsets: [Offset]) -> Bool {
  any offset in offsets {
    not explains_its_files(offset)
      and any file in offset.support + offset.repeats { file.times == times }
  }
}

// The file's time on this side is the later of its two under any rounding, whether the stick's was
// given by the depot's clock or by one in `stick_clock`.
spec fn is_surely_later(file: Stamps, side: Side, stick_clock: Range) -> Bool {
  match side {
    :stick => file.gap().low > max(stick_clock.high, 0)
    :depot => file.gap().high < min(stick_clock.low, 0)
  }
}

// A file that no clock explains surely got a new time on this side, within a minute of `time`.
pub spec fn shows_copy(offsets: [Offset], stick_clock: Range, side: Side, time: Int) -> Bool {
  any file: Stamps {
    is_unexplained(file, offsets)
      and is_surely_later(file, side, stick_clock)
      and time - minute <= time_on(side, file) <= time + minute
  }
}

// `stick_clock` covers the offsets that the stick's clock may have had.
pub fn Restamps.new(offsets: [Offset], stick_clock: Range, min_files: MinFiles) -> Restamps {
  claim if every offset in offsets { explains_its_files(offset) } { result.is_empty() }
  claim every side: Side, time: Nanos {
    result.is_sure_of(side, time) == shows_copy(offsets, stick_clock, side, time)
  }

  unexplained = unexplained_times(offsets)

  // The depot's own computer may have stamped either side.
  shifts = stick_clock.joined(Range.exactly(0))
  Restamps {
    stick: NewTimes(unexplained, :stick, shifts),
    depot: NewTimes(unexplained, :depot, shifts),
    needed: min(min_files, enough_for_a_copy),
  }
}

fn unexplained_times(offsets: [Offset]) -> List<Stamps> {
  claim every times: Stamps { result.has(times) == is_unexplained(times, offsets) }

  offsets
    .filter(offset => offset.kind is :irregular and not offset.is_adopted_clock())
    .flat_map(offset => offset.support + offset.repeats)
    .map(file => file.times)
}

fn NewTimes.new(files: [Stamps], side: Side, shifts: Range) -> NewTimes {
  claim every file in files {
    if restamped_side(file, shifts) == side { result.sure.has(time_on(side, file)) }
  }

  claim every time in result.sure {
    any file in files {
      restamped_side(file, shifts) == side and time_on(side, file) == time
    }
  }

  sure = files.filter(file => restamped_side(file, shifts) == side)
  unsure = files.filter(file => restamped_side(file, shifts) is none)
  NewTimes {
    sure: sure.map(file => time_on(side, file)).sorted(),
    unsure: unsure.map(file => time_on(side, file)).sorted(),
  }
}

// A copy is made after its original, so the later of the two times is the false one. Returns none
// if the offset decides which is later.
fn restamped_side(file: Stamps, shifts: Range) -> Side? {
  gap = file.gap()
  if gap.low > shifts.high { :stick } else if gap.high < shifts.low { :depot } else { none }
}

fn time_on(side: Side, times: Stamps) -> Nanos {
  if side is :stick { times.stick } else { times.depot }
}

// Returns a side on which enough of those files were stamped within a minute of this one. A sure
// side comes first.
pub fn Restamps.suspect(self, times: Stamps) -> Suspect? {
  claim if @is_empty() { result is none }
  claim if @is_sure_of(:stick, times.stick) or @is_sure_of(:depot, times.depot) {
    result is some(:sure(_))
  }

  claim if result is some(:sure(side)) { @is_sure_of(side, time_on(side, times)) }

  if are_near(@stick.sure, times.stick, count: 1) { return :sure(:stick) }
  if are_near(@depot.sure, times.depot, count: 1) { return :sure(:depot) }
  if are_near(@stick.unsure, times.stick, count: @needed) { return :unsure(:stick) }
  if are_near(@depot.unsure, times.depot, count: @needed) { return :unsure(:depot) }
  none
}

// Returns whether at least `count` of the times are within a minute of this one.
fn are_near(sorted: [Nanos], time: Stamp, count: MinFiles) -> Bool {
  claim if are_in_order(sorted) and count == 1 { result == has_near(sorted, time) }

  first = sorted.partition_point(each => each < time - minute)
  sorted.get(first + count - 1) is some(last) and last <= time + minute
}

// The file's later time is within a minute of that of a file that no clock explains, and is on
// the same side.
pub spec fn may_be_a_copys(file: Stamps, offsets: [Offset]) -> Bool {
  any other: Stamps {
    is_unexplained(other, offsets)
      and (other.stick > other.depot) == (file.stick > file.depot)
      and -minute <= max(other.stick, other.depot) - max(file.stick, file.depot) <= minute
  }
}

// The later time of each identical file that no clock explains, under the side that has it. These
// go by the times alone, since they're needed before any time zone's offset is adopted.
pub type LaterTimes { stick: List<Nanos>, depot: List<Nanos> }
  claim are_in_order(@stick) and are_in_order(@depot)

pub spec fn LaterTimes.has_near(self, file: Stamps) -> Bool {
  if file.stick > file.depot { has_near(@stick, file.stick) } else { has_near(@depot, file.depot) }
}

pub fn LaterTimes.empty() -> LaterTimes {
  claim every file: Stamps { not result.has_near(file) }

  LaterTimes { stick: [], depot: [] }
}

pub fn LaterTimes.new(offsets: [Offset]) -> LaterTimes {
  claim every file: Stamps { result.has_near(file) == may_be_a_copys(file, offsets) }

  files = unexplained_times(offsets)
  LaterTimes {
    stick: files.filter(file => file.stick > file.depot).map(file => Nanos(file.stick)).sorted(),
    depot: files.filter(file => file.stick <= file.depot).map(file => Nanos(file.depot)).sorted(),
  }
}

// Returns whether the file's later time is within a minute of one of these, on the same side.
pub fn LaterTimes.is_near(self, file: Stamps) -> Bool {
  claim result == @has_near(file)

  if file.stick > file.depot {
    are_near(@stick, file.stick, count: 1)
  } else {
    are_near(@depot, file.depot, count: 1)
  }
}
