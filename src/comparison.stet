// Learns the clocks from the identical files, and applies them to the files that differ.
import zone { Zone }
import ./clock_model { Model }
import ./copies { CopiedSide, NewTimes }
import ./offsets { MinFiles, Witness, is_under_one_of }
import ./order { Order, holds_under }
import ./rivals
import ./sides { Side }
import ./stamps { Stamps, is_known, second }
import ./survey { Item }

// Why a file's times can't be taken for those of its edits.
pub type Distrust = unknown(Side) | both_unknown | copied(CopiedSide)

// Any distrust leaves the order unclear.
pub data Edit { name: Text, times: Stamps, order: Order, distrust: Distrust? }

pub data Comparison { model: Model, edits: List<Edit> }

// The time is before 1981-01-01 00:00:00 UTC.
spec fn is_before_1981(time: Int) -> Bool { time < 347_155_200 * second }

spec fn predates_1981(times: Stamps) -> Bool {
  is_before_1981(times.stick) or is_before_1981(times.depot)
}

// The item's copies were found identical, and the witness has their name, times and ids.
spec fn stands_behind(item: Item, file: Witness) -> Bool {
  item.finding is :compared(pair)
    and pair.is_identical
    and not pair.is_empty
    and pair.stick_id != pair.depot_id
    and not predates_1981(pair.times)
    and file.name == item.name
    and file.times == pair.times
    and file.stick_id == pair.stick_id
    and file.depot_id == pair.depot_id
}

spec fn name_and_times_if_edited(item: Item) -> (Text, Stamps)? {
  if item.finding is :compared(pair) and not pair.is_identical {
    (item.name, pair.times)
  } else {
    none
  }
}

// The verdict is true under each offset that the evidence leaves open.
spec fn is_safe(verdict: Order, times: Stamps, model: Model) -> Bool {
  opaque

  claim if verdict is :unclear { result }

  (every offset in model.offsets {
    if not offset.is_stray() and rivals.was_in_use(offset, times.stick) {
      holds_under(verdict, times, offset.range)
    }
  })
    and (every season in model.seasons {
      if rivals.may_apply(model, season, times.stick) {
        holds_under(verdict, times, model.offsets[season.offset_index].range)
      }
    })
    and (every at, offset in model.offsets {
      if rivals.is_still_in_use(model, at, times.stick) {
        holds_under(verdict, times, offset.range)
      }
    })
    and (holds_under(verdict, times, rivals.fallback(model).range) or any season in model.seasons {
      rivals.vouches(model, season, times.stick)
        and holds_under(verdict, times, model.offsets[season.offset_index].range)
    })
}

spec fn is_near_a_copy(times: Stamps, side: Side, model: Model) -> Bool {
  time = if side is :stick { times.stick } else { times.depot }
  copies.shows_copy(model.offsets, rivals.fallback(model).range, side, time)
}

pub fn compare(items: [Item], min_files: MinFiles, local: Zone) -> Comparison {
  // Only a file whose contents differ is reported as edited, and every such file is.
  claim every change in result.edits {
    any item in items {
      item.name == change.name and item.finding is :compared(pair) and not pair.is_identical
    }
  }

  claim result.edits.size
    == items.count(item => item.finding is :compared(pair) and not pair.is_identical)

  // Each edit has its own file's times, and the verdict that they give unless one is distrusted.
  claim result.edits.map(change => (change.name, change.times))
    == items.filter_map(name_and_times_if_edited)
  claim every change in result.edits {
    if change.distrust is none {
      change.order == judge(result.model, change.times)
    } else {
      change.order is :unclear
    }
  }

  claim every change in result.edits { is_safe(change.order, change.times, result.model) }

  // A time before 1981 never makes a side newer, and is under no offset.
  claim every change in result.edits {
    if predates_1981(change.times) { change.order is :unclear }
  }

  claim every file: Witness {
    if is_under_one_of(file, result.model.offsets) { not predates_1981(file.times) }
  }

  // A time is called unknown just when it's before 1981.
  claim every change in result.edits {
    (change.distrust is some(:unknown(:stick) | :both_unknown))
        == is_before_1981(change.times.stick)
      and (change.distrust is some(:unknown(:depot) | :both_unknown))
        == is_before_1981(change.times.depot)
  }

  // No verdict rests on a time at which even one file is known to have been copied to that side.
  claim every change in result.edits {
    every side: Side {
      if is_near_a_copy(change.times, side, result.model) { change.order is :unclear }
    }
  }

  // A side is only said to have got new times if it did so whatever the offset.
  claim every change in result.edits {
    if change.distrust is some(:copied(:sure(side))) {
      is_near_a_copy(change.times, side, result.model)
    }
  }

  // No time is taken for a copy's if a clock explains every identical file.
  claim if every offset in result.model.offsets { copies.explains_its_files(offset) } {
    every change in result.edits { change.distrust is not some(:copied(_)) }
  }

  // The offsets come from identical files alone, and from all of those that can be evidence.
  claim every offset in result.model.offsets {
    every file in offset.support {
      any item in items { stands_behind(item, file) }
    }
  }

  claim every item in items {
    every file: Witness {
      if stands_behind(item, file) { is_under_one_of(file, result.model.offsets) }
    }
  }

  claim every offset in result.model.offsets {
    if offset.is_adopted() {
      offset.support.size >= min_files
    } else {
      offset.kind is :irregular or offset.support.size < min_files
    }
  }

  witnesses = items.filter_map(witness_in)
  model = Model(witnesses, min_files, local)

  // No evidence is dropped. This is much quicker to prove here than after the loop.
  prove every item in items {
    every file: Witness {
      if stands_behind(item, file) { witnesses.has(file) and is_under_one_of(file, model.offsets) }
    }
  }

  prove every file: Witness {
    if is_under_one_of(file, model.offsets) {
      witnesses.has(file) and not predates_1981(file.times)
    }
  }

  new_times = NewTimes(model.offsets, rivals.fallback(model).range, min_files)
  var edits = List<Edit>()
  for at, item in items {
    invariant edits.map(change => (change.name, change.times))
      == items[..at].filter_map(name_and_times_if_edited)

    if item.finding is :compared(pair) and not pair.is_identical {
      distrust = distrust_of(pair.times, new_times)
      verdict = if distrust is none { judge(model, pair.times) } else { :unclear }
      edits.push(Edit { name: item.name, times: pair.times, order: verdict, distrust })
    }
  }

  Comparison { model, edits }
}

fn distrust_of(times: Stamps, new_times: NewTimes) -> Distrust? {
  match (is_known(times.stick), is_known(times.depot)) {
    (false, false) => :both_unknown
    (false, true) => :unknown(:stick)
    (true, false) => :unknown(:depot)
    (true, true) => :copied(try new_times.copied_side(times))
  }
}

fn judge(model: Model, times: Stamps) -> Order {
  claim is_safe(result, times, model)

  // A side is named just when it leads by 6 seconds under every offset that's considered.
  claim (result is :stick_newer(_)) == rivals.candidates(model, times.stick)
    .all(candidate => times.gap().low - candidate.range.high >= 6 * second)
  claim (result is :depot_newer(_)) == rivals.candidates(model, times.stick)
    .all(candidate => candidate.range.low - times.gap().high >= 6 * second)

  order.decide(times, rivals.candidates(model, times.stick).map(candidate => candidate.range))
}

// Empty files match by accident, and a file that's linked into both folders has only one time, so
// neither says anything about the clocks. Nor does a file with an unknown time.
fn witness_in(item: Item) -> Witness? {
  claim if result is some(file) { stands_behind(item, file) }
  claim every file: Witness {
    if stands_behind(item, file) { result == file }
  }

  :compared(pair) = item.finding else return none
  if not pair.is_identical or pair.is_empty or pair.stick_id == pair.depot_id { return none }
  if not is_known(pair.times.stick) or not is_known(pair.times.depot) { return none }
  Witness { name: item.name, times: pair.times, stick_id: pair.stick_id, depot_id: pair.depot_id }
}
