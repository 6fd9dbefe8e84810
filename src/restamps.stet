// Finds the moments at which files were copied without their times. A file that was stamped then
// shows when it was copied, and not when it was edited.
import ./offsets { MinFiles, Offset }
import ./stamps { Nanos, Range, Stamps, minute }
import ./survey { Side }

// This many files always show a copy. Asking more of an offset mustn't let a stale file win.
const enough_for_a_copy = 3

// The times, in order, of the identical files that no clock explains, and how many show a copy.
pub type Restamps { stick: List<Nanos>, depot: List<Nanos>, needed: MinFiles }

pub spec fn Restamps.is_empty(self) -> Bool { @stick.size == 0 and @depot.size == 0 }

pub spec fn is_a_clock(offset: Offset) -> Bool {
  offset.kind is :zone or (offset.is_adopted() and offset.support.size > 1)
}

// The file's time on this side is the later of its two under any rounding, whether the stick's was
// given by the depot's clock or by one in `stick_clock`.
spec fn is_surely_later(file: Stamps, side: Side, stick_clock: Range) -> Bool {
  match side {
    :stick => file.gap().low >= max(stick_clock.high, 0)
    :depot => file.gap().high <= min(stick_clock.low, 0)
  }
}

spec fn time_on(side: Side, times: Stamps) -> Int {
  if side is :stick { times.stick } else { times.depot }
}

// A file that no clock explains surely got a new time on this side, within a minute of `time`.
pub spec fn shows_copy(found: [Offset], stick_clock: Range, side: Side, time: Int) -> Bool {
  any offset in found {
    not is_a_clock(offset) and any file in offset.support + offset.repeats {
      is_surely_later(file.times, side, stick_clock)
        and time - minute <= time_on(side, file.times) <= time + minute
    }
  }
}

// `stick_clock` covers the offsets that the stick's clock may have had.
pub fn Restamps.new(found: [Offset], stick_clock: Range, min_files: MinFiles) -> Restamps {
  claim if every offset in found { is_a_clock(offset) } { result.is_empty() }

  // The depot's own computer may have stamped either side.
  shifts = stick_clock.joined(Range.exactly(0))
  var stick = List<Nanos>(), depot = List<Nanos>()
  for offset in found {
    if offset.kind is :zone or offset.is_adopted_clock() { continue }

    // A copy is made after its original, so the later of the two times is the false one. If the
    // offset decides which is later, either may be.
    for file in offset.support + offset.repeats {
      gap = file.times.gap()
      if gap.high > shifts.low { stick.push(file.times.stick) }
      if gap.low < shifts.high { depot.push(file.times.depot) }
    }
  }

  Restamps {
    stick: stick.sorted(),
    depot: depot.sorted(),
    needed: min(min_files, enough_for_a_copy),
  }
}

// Returns a side on which enough of those files were stamped within a minute of this one.
pub fn Restamps.suspect(self, times: Stamps) -> Side? {
  claim if @is_empty() { result is none }

  if count_near(@stick, times.stick) >= @needed { return :stick }
  if count_near(@depot, times.depot) >= @needed { return :depot }
  none
}

fn count_near(sorted: [Nanos], time: Nanos) -> Int {
  sorted.partition_point(each => each <= time + minute)
    - sorted.partition_point(each => each < time - minute)
}
