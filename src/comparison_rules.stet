// Spells out what `compare` claims. The numbers are those of the rules in NOTES.md.
part of comparison

// Rule 1. Each file whose contents differ is an edit, with its own times, and no other file is.
spec fn are_the_differing_files(edits: [Edit], items: [Item]) -> Bool {
  edits.map(change => (change.name, change.times)) == items.filter_map(name_and_times_if_edited)
}

spec fn name_and_times_if_edited(item: Item) -> (Text, Stamps)? {
  if item.finding is :compared(pair) and not pair.is_identical {
    (item.name, pair.times)
  } else {
    none
  }
}

// Rule 2. An adopted offset has enough files, and a time zone's needs no more. Offset's own claims
// add that they're separate.
spec fn adopts_by_support(model: Model, min_files: MinFiles) -> Bool {
  every offset in model.offsets {
    if offset.is_adopted() {
      offset.support.size >= min_files
    } else {
      offset.kind is :irregular or offset.support.size < min_files
    }
  }
}

// The offsets come from identical files alone.
spec fn makes_up_no_evidence(model: Model, items: [Item]) -> Bool {
  every offset in model.offsets {
    every file in offset.support {
      any item in items { stands_behind(item, file) }
    }
  }
}

// Every identical file that can be evidence is under some offset.
spec fn drops_no_evidence(model: Model, items: [Item]) -> Bool {
  every item in items {
    every file: Witness {
      if stands_behind(item, file) { is_under_one_of(file, model.offsets) }
    }
  }
}

// The item's copies were found identical, and the witness has their name, times and ids.
spec fn stands_behind(item: Item, file: Witness) -> Bool {
  item.finding is :compared(pair)
    and pair.is_identical
    and not pair.is_empty
    and pair.stick_id != pair.depot_id
    and not predates_1981(pair.times)
    and file.name == item.name
    and file.times == pair.times
    and file.stick_id == pair.stick_id
    and file.depot_id == pair.depot_id
}

// Rule 3. The verdict is true under each offset that the evidence leaves open.
spec fn is_safe(verdict: Order, times: Stamps, model: Model) -> Bool {
  opaque

  claim if verdict is :unclear { result }

  (every offset in model.offsets {
    if not offset.is_stray() and rivals.was_in_use(offset, times.stick) {
      holds_under(verdict, times, offset.range)
    }
  })
    and (every season in model.seasons {
      if rivals.may_apply(model, season, times.stick) {
        holds_under(verdict, times, model.offsets[season.offset_index].range)
      }
    })
    and (every at, offset in model.offsets {
      if rivals.is_still_in_use(model, at, times.stick) {
        holds_under(verdict, times, offset.range)
      }
    })
    and (holds_under(verdict, times, rivals.fallback(model).range) or any season in model.seasons {
      rivals.vouches(model, season, times.stick)
        and holds_under(verdict, times, model.offsets[season.offset_index].range)
    })
}

// Rule 4. A time before 1981 never makes a side newer, and is under no offset.
spec fn ignores_times_before_1981(edits: [Edit], model: Model) -> Bool {
  (every change in edits {
    if predates_1981(change.times) { change.order is :unclear }
  })
    and every file: Witness {
      if is_under_one_of(file, model.offsets) { not predates_1981(file.times) }
    }
}

// A time is called unknown just when it's before 1981.
spec fn says_which_times_are_unknown(change: Edit) -> Bool {
  (change.distrust is some(:unknown(:stick) | :both_unknown)) == is_before_1981(change.times.stick)
    and (change.distrust is some(:unknown(:depot) | :both_unknown))
      == is_before_1981(change.times.depot)
}

// The time is before 1981-01-01 00:00:00 UTC.
spec fn is_before_1981(time: Int) -> Bool { time < 347_155_200 * second }

spec fn predates_1981(times: Stamps) -> Bool {
  is_before_1981(times.stick) or is_before_1981(times.depot)
}

// No verdict rests on a time at which even one file is known to have been copied to that side. A
// side is only said for certain to have got new times if it did so whatever the offset.
spec fn heeds_known_copies(change: Edit, model: Model) -> Bool {
  (every side: Side {
    if is_near_a_copy(change.times, side, model) { change.order is :unclear }
  })
    and if change.distrust is some(:copied(:sure(side))) {
      is_near_a_copy(change.times, side, model)
    }
}

// No time is taken for a copy's if a clock explains every identical file.
spec fn makes_up_no_copy(edits: [Edit], model: Model) -> Bool {
  if every offset in model.offsets { copies.explains_its_files(offset) } {
    every change in edits { change.distrust is not some(:copied(_)) }
  }
}

spec fn is_near_a_copy(times: Stamps, side: Side, model: Model) -> Bool {
  time = if side is :stick { times.stick } else { times.depot }
  copies.shows_copy(model.offsets, rivals.fallback(model).range, side, time)
}
