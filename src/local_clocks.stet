// Says when the depot's own clocks change, by its time zone.
import zone { Zone }
import ./stamps { Range, moment_of }

// Returns whether the zone changes at all, even if it only gets a new name.
pub fn time_or_name_changes_in(span: Range, local: Zone) -> Bool {
  (some(first), some(last)) = (moment_of(span.low), moment_of(span.high)) else return false
  local.next_change(first) is some(change) and change <= last
}

// The depot's clocks are neither put forward nor back between these times.
pub spec fn keeps_time(local: Zone, from: Int, until: Int) -> Bool {
  every a: Moment, b: Moment {
    if from.floor_div(1_000_000) <= a.ms() <= b.ms() <= until.floor_div(1_000_000) {
      local.offset_at(a).seconds == local.offset_at(b).seconds
    }
  }
}

// Returns whether the clocks are put forward or back.
pub fn time_changes_in(span: Range, local: Zone) -> Bool {
  claim if result {
    span.low < span.high and not keeps_time(local, span.low, span.high)
  }

  (some(first), some(last)) = (moment_of(span.low), moment_of(span.high)) else return false
  var from = first
  while local.next_change(from) is some(change) and change <= last {
    if local.offset_at(change).seconds != local.offset_at(first).seconds { return true }
    from = change
  }

  false
}
