// Finds the moments at which files were copied without their times. A file that was stamped then
// shows when it was copied, and not when it was edited.
//
// A copy is shown by an identical file that no clock explains. Two rules ask whether another file's
// time is within a minute of such a file's, and they differ in which side they take it to be on:
// - `LaterTimes` keeps a copy's files from supporting an offset. It's needed before any time zone's
//   offset is adopted, so it takes whichever side's time is later as it stands.
// - `NewTimes` withholds a verdict. It allows for any offset that the stick may have had, so it may
//   be unsure of the side, and then it needs several files.
import ./offsets { MinFiles, Offset }
import ./sides { Side }
import ./stamps { Nanos, Range, Stamps, minute }

// A time zone's shift explains a file's times even if it isn't adopted, but an irregular one has to
// be an adopted clock.
pub spec fn explains_its_files(offset: Offset) -> Bool {
  offset.kind is :zone or (offset.is_adopted() and offset.support.size > 1)
}

// These are the times of an identical file that no clock explains.
pub spec fn is_unexplained(times: Stamps, offsets: [Offset]) -> Bool {
  any offset in offsets {
    not explains_its_files(offset)
      and any file in offset.support + offset.repeats { file.times == times }
  }
}

fn unexplained_times(offsets: [Offset]) -> List<Stamps> {
  claim every times: Stamps { result.has(times) == is_unexplained(times, offsets) }

  offsets
    .filter(offset => offset.kind is :irregular and not offset.is_adopted_clock())
    .flat_map(offset => offset.support + offset.repeats)
    .map(file => file.times)
}

// Times that a copy may have stamped on each side.
type SortedTimes { stick: List<Nanos>, depot: List<Nanos> }
  claim are_in_order(@stick) and are_in_order(@depot)

spec fn are_in_order(times: [Nanos]) -> Bool {
  every j in 0..times.size {
    every i in 0..j { times[i] <= times[j] }
  }
}

spec fn SortedTimes.has_one_near(self, side: Side, time: Int) -> Bool {
  match side {
    :stick => any other in @stick { time - minute <= other <= time + minute }
    :depot => any other in @depot { time - minute <= other <= time + minute }
  }
}

// Takes the files that may have been copied to each side, and keeps their times on that side.
fn SortedTimes.new(to_stick: [Stamps], to_depot: [Stamps]) -> SortedTimes {
  claim every file in to_stick { result.stick.has(file.stick) }
  claim every file in to_depot { result.depot.has(file.depot) }
  claim every time in result.stick { to_stick.any(file => file.stick == time) }
  claim every time in result.depot { to_depot.any(file => file.depot == time) }

  SortedTimes {
    stick: to_stick.map(file => Nanos(file.stick)).sorted(),
    depot: to_depot.map(file => Nanos(file.depot)).sorted(),
  }
}

// Returns whether at least `count` of a side's times are within a minute of this file's time there.
fn SortedTimes.are_near(self, file: Stamps, side: Side, count: MinFiles) -> Bool {
  claim if count == 1 { result == @has_one_near(side, file.on(side)) }

  times = if side is :stick { @stick[..] } else { @depot[..] }
  time = file.on(side)
  first = times.partition_point(each => each < time - minute)
  times.get(first + count - 1) is some(last) and last <= time + minute
}

// The file's later time is within a minute of that of a file that no clock explains, and is on
// the same side.
pub spec fn may_be_a_copys(file: Stamps, offsets: [Offset]) -> Bool {
  any other: Stamps {
    is_unexplained(other, offsets)
      and (other.stick > other.depot) == (file.stick > file.depot)
      and -minute <= max(other.stick, other.depot) - max(file.stick, file.depot) <= minute
  }
}

// The rule for support. It has the later time of each identical file that no clock explains.
pub type LaterTimes { times: SortedTimes }

pub spec fn LaterTimes.is_near_spec(self, file: Stamps) -> Bool {
  if file.stick > file.depot {
    @times.has_one_near(:stick, file.stick)
  } else {
    @times.has_one_near(:depot, file.depot)
  }
}

pub fn LaterTimes.new(offsets: [Offset]) -> LaterTimes {
  claim every file: Stamps { result.is_near_spec(file) == may_be_a_copys(file, offsets) }

  files = unexplained_times(offsets)
  to_stick = files.filter(file => later_side(file) is :stick)
  to_depot = files.filter(file => later_side(file) is :depot)
  LaterTimes { times: SortedTimes(to_stick, to_depot) }
}

fn later_side(file: Stamps) -> Side {
  if file.stick > file.depot { :stick } else { :depot }
}

// Returns whether the file's later time is within a minute of one of these, on the same side.
pub fn LaterTimes.is_near(self, file: Stamps) -> Bool {
  claim result == @is_near_spec(file)

  @times.are_near(file, later_side(file), count: 1)
}

// The file's time on this side is the later of its two under any rounding, whether the stick's was
// given by the depot's clock or by one in `stick_clock`.
spec fn is_surely_later(file: Stamps, side: Side, stick_clock: Range) -> Bool {
  match side {
    :stick => file.gap().low > max(stick_clock.high, 0)
    :depot => file.gap().high < min(stick_clock.low, 0)
  }
}

// A file that no clock explains surely got a new time on this side, within a minute of `time`.
pub spec fn shows_copy(offsets: [Offset], stick_clock: Range, side: Side, time: Int) -> Bool {
  any file: Stamps {
    is_unexplained(file, offsets)
      and is_surely_later(file, side, stick_clock)
      and time - minute <= file.on(side) <= time + minute
  }
}

// This many files always show a copy. Asking more of an offset mustn't let a stale file win.
const enough_for_a_copy = 3

// A side whose time is taken for a copy's, and whether it's certain that a copy stamped that side.
pub type CopiedSide = sure(Side) | unsure(Side)

// The rule for verdicts. It has the new time of each identical file that no clock explains.
// - `sure`: the times that are new whatever the offset. One of them shows a copy.
// - `unsure`: both times of the remaining files. It takes `needed` of them to show a copy.
pub type NewTimes { sure: SortedTimes, unsure: SortedTimes, needed: MinFiles }

pub spec fn NewTimes.is_empty(self) -> Bool {
  @sure.stick.size + @sure.depot.size + @unsure.stick.size + @unsure.depot.size == 0
}

pub spec fn NewTimes.is_sure_of(self, side: Side, time: Int) -> Bool {
  @sure.has_one_near(side, time)
}

// `stick_clock` covers the offsets that the stick's clock may have had.
pub fn NewTimes.new(offsets: [Offset], stick_clock: Range, min_files: MinFiles) -> NewTimes {
  claim if every offset in offsets { explains_its_files(offset) } { result.is_empty() }
  claim every side: Side, time: Nanos {
    result.is_sure_of(side, time) == shows_copy(offsets, stick_clock, side, time)
  }

  files = unexplained_times(offsets)

  // The depot's own computer may have stamped either side.
  shifts = stick_clock.joined(Range.exactly(0))
  to_stick = files.filter(file => surely_later_side(file, shifts) is some(:stick))
  to_depot = files.filter(file => surely_later_side(file, shifts) is some(:depot))
  to_either = files.filter(file => surely_later_side(file, shifts) is none)
  prove every file: Stamps {
    to_stick.has(file)
      == (is_unexplained(file, offsets) and is_surely_later(file, :stick, stick_clock))
  }

  prove every file: Stamps {
    to_depot.has(file)
      == (is_unexplained(file, offsets) and is_surely_later(file, :depot, stick_clock))
  }

  NewTimes {
    sure: SortedTimes(to_stick, to_depot),
    unsure: SortedTimes(to_either, to_either),
    needed: min(min_files, enough_for_a_copy),
  }
}

// A copy is made after its original, so the later of the two times is the false one. Returns none
// if the offset decides which is later.
fn surely_later_side(file: Stamps, shifts: Range) -> Side? {
  gap = file.gap()
  if gap.low > shifts.high { :stick } else if gap.high < shifts.low { :depot } else { none }
}

// Returns a side on which this file's time is taken for a copy's. A sure side comes first.
pub fn NewTimes.copied_side(self, file: Stamps) -> CopiedSide? {
  claim if @is_empty() { result is none }
  claim if @is_sure_of(:stick, file.stick) or @is_sure_of(:depot, file.depot) {
    result is some(:sure(_))
  }

  claim if result is some(:sure(side)) { @is_sure_of(side, file.on(side)) }

  if @sure.are_near(file, :stick, count: 1) { return :sure(:stick) }
  if @sure.are_near(file, :depot, count: 1) { return :sure(:depot) }
  if @unsure.are_near(file, :stick, count: @needed) { return :unsure(:stick) }
  if @unsure.are_near(file, :depot, count: @needed) { return :unsure(:depot) }
  none
}
