// Decides which of two differing copies has the later edit.
import ./stamps { Grain, Nanos, Range, Stamps, may_round_to, second }

// Rounding can make a clock look like a time zone's when it's almost this far from it.
const least_lead: Nanos = 6 * second

// A side that's newer comes with its lead, under every offset and any rounding.
pub type Order =
  | stick_newer(lead: Range)
  | depot_newer(lead: Range)
  | too_close  // one side leads, but perhaps by less than `least_lead`
  | unclear

// The verdict is true of any two edits that could have got these times, under any shift in
// `offset`, with 6 seconds to spare.
pub spec fn holds_under(verdict: Order, times: Stamps, offset: Range) -> Bool {
  every stick: Nanos, depot: Nanos, shift: Nanos, stick_grain: Grain, depot_grain: Grain {
    if may_round_to(stick + shift, times.stick, stick_grain)
        and may_round_to(depot, times.depot, depot_grain)
        and offset.low <= shift <= offset.high {
      match verdict {
        :stick_newer(lead) => 6 * second <= lead.low <= stick - depot <= lead.high
        :depot_newer(lead) => 6 * second <= lead.low <= depot - stick <= lead.high
        :too_close | :unclear => true
      }
    }
  }
}

// Each of `offsets` is a range that may hold how far the stick's clock was ahead of the depot's.
pub fn decide(times: Stamps, offsets: [Range]) -> Order {
  require offsets.size > 0

  // A side is named just when it leads by 6 seconds under every offset.
  claim (result is :stick_newer(_))
    == offsets.all(offset => times.gap().low - offset.high >= 6 * second)
  claim (result is :depot_newer(_))
    == offsets.all(offset => offset.low - times.gap().high >= 6 * second)

  // Any smaller lead is too close to call.
  claim (result is not :unclear)
    == (offsets.all(offset => times.gap().low > offset.high)
      or offsets.all(offset => times.gap().high < offset.low))

  // The side that's named really was edited later, whichever offset and rounding were at work.
  claim every offset in offsets { holds_under(result, times, offset) }

  gap = times.gap()
  all = hull(offsets)
  if gap.low - all.high >= least_lead {
    :stick_newer(Range { low: gap.low - all.high, high: gap.high - all.low })
  } else if all.low - gap.high >= least_lead {
    :depot_newer(Range { low: all.low - gap.high, high: all.high - gap.low })
  } else if gap.overlaps(all) {
    :unclear
  } else {
    :too_close
  }
}

// Returns the smallest range that includes all of these.
pub fn hull(ranges: [Range]) -> Range {
  require ranges.size > 0
  claim every range in ranges { result.low <= range.low and range.high <= result.high }
  claim any range in ranges { range.low == result.low }
  claim any range in ranges { range.high == result.high }

  var all = ranges[0]
  for range in ranges { all = all.joined(range) }
  all
}
