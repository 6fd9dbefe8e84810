// Learns the clocks from the identical files, and applies them to the files that differ.
part comparison_rules

import zone { Zone }
import ./clock_model { Model }
import ./copies { CopiedSide, NewTimes }
import ./offsets { MinFiles, Witness, is_under_one_of }
import ./order { Order, holds_under }
import ./rivals
import ./sides { Side }
import ./stamps { Stamps, is_known, second }
import ./survey { Item }

// Why a file's times can't be taken for those of its edits.
pub type Distrust = unknown(Side) | both_unknown | copied(CopiedSide)

// Any distrust leaves the order unclear.
pub data Edit { name: Text, times: Stamps, order: Order, distrust: Distrust? }

pub data Comparison { model: Model, edits: List<Edit> }

pub fn compare(items: [Item], min_files: MinFiles, local: Zone) -> Comparison {
  // Rule 1: a file with the same contents on both sides is never an edit.
  claim are_the_differing_files(result.edits, items)

  // Rule 2: an offset is adopted only when enough identical files support it.
  claim adopts_by_support(result.model, min_files)
  claim makes_up_no_evidence(result.model, items)
  claim drops_no_evidence(result.model, items)

  // Rule 3: no side is newer if rounding or a rival offset could reverse the order.
  claim every change in result.edits { is_safe(change.order, change.times, result.model) }

  // Rule 4: a time before 1981 never makes a side newer, and never supports an offset.
  claim ignores_times_before_1981(result.edits, result.model)
  claim every change in result.edits { says_which_times_are_unknown(change) }

  // The time of a known copy gives no verdict.
  claim every change in result.edits { heeds_known_copies(change, result.model) }
  claim makes_up_no_copy(result.edits, result.model)

  // Each edit has the verdict that its times give, unless one of them is distrusted.
  claim every change in result.edits {
    if change.distrust is none {
      change.order == judge(result.model, change.times)
    } else {
      change.order is :unclear
    }
  }

  witnesses = items.filter_map(witness_in)
  model = Model(witnesses, min_files, local)

  // No evidence is dropped. This is much quicker to prove here than after the loop.
  prove every item in items {
    every file: Witness {
      if stands_behind(item, file) { witnesses.has(file) and is_under_one_of(file, model.offsets) }
    }
  }

  prove every file: Witness {
    if is_under_one_of(file, model.offsets) {
      witnesses.has(file) and not predates_1981(file.times)
    }
  }

  new_times = NewTimes(model.offsets, rivals.fallback(model).range, min_files)
  var edits = List<Edit>()
  for at, item in items {
    invariant are_the_differing_files(edits, items[..at])

    if item.finding is :compared(pair) and not pair.is_identical {
      distrust = distrust_of(pair.times, new_times)
      verdict = if distrust is none { judge(model, pair.times) } else { :unclear }
      edits.push(Edit { name: item.name, times: pair.times, order: verdict, distrust })
    }
  }

  Comparison { model, edits }
}

fn distrust_of(times: Stamps, new_times: NewTimes) -> Distrust? {
  match (is_known(times.stick), is_known(times.depot)) {
    (false, false) => :both_unknown
    (false, true) => :unknown(:stick)
    (true, false) => :unknown(:depot)
    (true, true) => :copied(try new_times.copied_side(times))
  }
}

fn judge(model: Model, times: Stamps) -> Order {
  claim is_safe(result, times, model)

  // A side is named just when it leads by 6 seconds under every offset that's considered.
  claim (result is :stick_newer(_)) == rivals.candidates(model, times.stick)
    .all(candidate => times.gap().low - candidate.range.high >= 6 * second)
  claim (result is :depot_newer(_)) == rivals.candidates(model, times.stick)
    .all(candidate => candidate.range.low - times.gap().high >= 6 * second)

  order.decide(times, rivals.candidates(model, times.stick).map(candidate => candidate.range))
}

// Empty files match by accident, and a file that's linked into both folders has only one time, so
// neither says anything about the clocks. Nor does a file with an unknown time.
fn witness_in(item: Item) -> Witness? {
  claim if result is some(file) { stands_behind(item, file) }
  claim every file: Witness {
    if stands_behind(item, file) { result == file }
  }

  :compared(pair) = item.finding else return none
  if not pair.is_identical or pair.is_empty or pair.stick_id == pair.depot_id { return none }
  if not is_known(pair.times.stick) or not is_known(pair.times.depot) { return none }
  Witness { name: item.name, times: pair.times, stick_id: pair.stick_id, depot_id: pair.depot_id }
}
