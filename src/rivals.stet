// Says which offsets may have applied to an edit.
import ./clock_model { Model, allows_for_adopted, is_established }
import ./local_clocks { time_or_name_changes_in }
import ./offsets { Offset, Witness, widest_zone_shift }
import ./seasons { Season, follows, is_near_one_of, precedes }
import ./stamps { Nanos, Range, day, hour, second, year }

// Clocks change on a set weekday, so the date can differ by this much between two years.
const date_drift: Nanos = 8 * day

// Why an offset has to be considered for an edit.
pub type Source =
  | season(Size)     // the model's season at this position
  | alongside(Size)  // the season at this position, as it overlaps one that's considered
  | copied(Size)     // the one at this position in the model's `copied_seasons`
  | returning(Size)  // the model's offset at this position, whose season may have come again
  | unseen_season    // no adopted offset was seen at that time of year
  | any_zone         // no offset is adopted at all

pub data Candidate { range: Range, source: Source }

// Under the season's offset, the edit may have been made before any established season took over.
pub spec fn may_apply(model: Model, season: Season, stick: Int) -> Bool {
  model.offsets.get(season.offset_index) is some(offset) and every other in model.seasons {
    if is_established(other, model.offsets) {
      not follows(other.span, season.span, stick - offset.range.high - 4 * second)
        and not precedes(other.span, season.span, stick - offset.range.low + 4 * second)
    }
  }
}

// The season's offset is an adopted clock, and puts the edit within 45 days of the season.
pub spec fn vouches(model: Model, season: Season, stick: Int) -> Bool {
  model.offsets.get(season.offset_index) is some(offset)
    and offset.is_adopted_clock_spec()
    and season.span.low - 45 * day <= stick - offset.range.low + 4 * second
    and stick - offset.range.high - 4 * second <= season.span.high + 45 * day
}

// The edit falls between two of the offset's files that are at most 90 days apart.
pub spec fn was_in_use(offset: Offset, stick: Int) -> Bool {
  any first in offset.support {
    any last in offset.support {
      0 <= last.times.depot - first.times.depot <= 90 * day
        and first.times.depot + offset.range.low - 4 * second <= stick
        and stick <= last.times.depot + offset.range.high + 4 * second
    }
  }
}

// Under this offset and any rounding, the edit may have been made near one of the files.
spec fn puts_near(model: Model, files: [Witness], offset: Range, stick: Int) -> Bool {
  is_near_one_of(
    files,
    stick - offset.high - 4 * second,
    stick - offset.low + 4 * second,
    model.local,
  )
}

// The offset is an adopted clock, and was seen near the edit or alongside a season that's
// considered for it.
pub spec fn is_still_in_use(model: Model, at: Int, stick: Int) -> Bool {
  opaque
  model.offsets.get(at) is some(offset)
    and offset.is_adopted_clock_spec()
    and (puts_near(model, offset.support, offset.range, stick) or any own in model.seasons {
      own.offset_index == at and any other in model.seasons {
        own.span.overlaps(other.span) and considers(model, other, stick)
      }
    })
}

// The season's offset is an adopted clock, and the season hasn't been taken over or has a file near
// the edit.
spec fn considers(model: Model, season: Season, stick: Int) -> Bool {
  model.offsets.get(season.offset_index) is some(offset)
    and offset.is_adopted_clock_spec()
    and (may_apply(model, season, stick) or puts_near(model, season.files, offset.range, stick))
}

spec fn has_range(candidates: [Candidate], range: Range) -> Bool {
  any candidate in candidates { candidate.range == range }
}

// Returns the offsets that may have applied to an edit with this time on the stick.
pub fn candidates(model: Model, stick: Nanos) -> List<Candidate> {
  claim result.size > 0

  // No rival is left out, adopted or not, until a season with enough files has taken over.
  claim every at, season in model.seasons {
    if may_apply(model, season, stick) {
      result.has(Candidate { range: model.offsets[season.offset_index].range, source: :season(at) })
    }
  }

  // However the seasons fall, a clock that was seen both before and after the edit is allowed for.
  claim every offset in model.offsets {
    if not offset.is_stray() and was_in_use(offset, stick) { has_range(result, offset.range) }
  }

  // So is a clock that's still in use, even if another has taken over from its season.
  claim every at, offset in model.offsets {
    if is_still_in_use(model, at, stick) { has_range(result, offset.range) }
  }

  // An offset with too little support is never all that a verdict rests on.
  claim result.has(fallback(model)) or any at, season in model.seasons {
    vouches(model, season, stick) and result.has(Candidate {
      range: model.offsets[season.offset_index].range,
      source: :season(at),
    })
  }

  var rivals = List<Candidate>(), is_spoken_for = false, returning = List<Size>()
  for at, season in model.seasons {
    offset = model.offsets[season.offset_index]
    edited = real_time(stick, offset)
    if season.is_ruled_out(edited) { continue }

    rivals.push(Candidate { range: offset.range, source: :season(at) })
    if offset.is_adopted_clock() and season.speaks_for(edited, model.local) {
      is_spoken_for = true
      if may_be_over(model, season, edited) {
        returning.append(offsets_an_hour_from(model, offset.range))
      }
    }
  }

  if not is_spoken_for { rivals.push(fallback(model)) }
  for at in returning {
    add_rival(edit rivals, model.offsets[at].range, :returning(at))
  }

  in_use = clocks_in_use(model, stick)
  for at, rival in in_use {
    invariant every done in in_use[..at] { has_range(rivals, done.range) }

    add_rival(edit rivals, rival.range, rival.source)
  }

  for at, season in model.copied_seasons {
    invariant every rival in in_use { has_range(rivals, rival.range) }

    offset = model.offsets[season.offset_index]
    if not season.is_ruled_out(real_time(stick, offset)) {
      add_rival(edit rivals, offset.range, :copied(at))
    }
  }

  rivals
}

// Two clocks may both stamp files, such as the crew's and the depot's, so one that seems to have
// been taken over may be used again. Returns the adopted clocks that were seen near the edit or
// haven't been taken over, and then those that were in use alongside them.
fn clocks_in_use(model: Model, stick: Nanos) -> List<Candidate> {
  claim every at, offset in model.offsets {
    if is_still_in_use(model, at, stick) { has_range(result, offset.range) }
  }

  var rivals = List<Candidate>(), considered = List<Range>(), others = List<Size>()
  for at, season in model.seasons {
    invariant every i in 0..at {
      if considers(model, model.seasons[i], stick) {
        considered.has(model.seasons[i].span)
          and has_range(rivals, model.offsets[model.seasons[i].offset_index].range)
      }
    }

    invariant every i in 0..at {
      if model.offsets[model.seasons[i].offset_index].is_adopted_clock_spec() {
        others.has(i) or has_range(rivals, model.offsets[model.seasons[i].offset_index].range)
      }
    }

    offset = model.offsets[season.offset_index]
    if not offset.is_adopted_clock() { continue }

    edited = real_time(stick, offset)
    if not season.is_ruled_out(edited) or season.has_file_near(edited, model.local) {
      rivals.push(Candidate { range: offset.range, source: :season(at) })
      considered.push(season.span)
    } else {
      others.push(at)
    }
  }

  for done, at in others {
    invariant every i in others[..done] {
      if considered.any(span => span.overlaps(model.seasons[i].span)) {
        has_range(rivals, model.offsets[model.seasons[i].offset_index].range)
      }
    }

    season = model.seasons[at]
    if considered.any(span => span.overlaps(season.span)) {
      rivals.push(Candidate {
        range: model.offsets[season.offset_index].range,
        source: :alongside(at),
      })
    }
  }

  rivals
}

// An edit's real time depends on the offset, so each season is tried with its own. Both the edit's
// time and the season's may have been rounded.
fn real_time(stick: Nanos, offset: Offset) -> Range {
  Range { low: stick - offset.range.high, high: stick - offset.range.low }.widened(4 * second)
}

// Adds an offset, unless it's there already for another reason.
fn add_rival(edit rivals: List<Candidate>, range: Range, source: Source) {
  claim has_range(rivals, range) and every candidate in old rivals { rivals.has(candidate) }

  if not rivals.any(candidate => candidate.range == range) {
    rivals.push(Candidate { range, source })
  }
}

// Beyond a season's own files, only the local clocks or another year's files can tell that it
// lasted. If it didn't, the time was worked out with the wrong offset, and is an hour out.
fn may_be_over(model: Model, season: Season, time: Range) -> Bool {
  if season.span.covers(time.widened(hour)) { return false }
  if time_or_name_changes_in(Range { low: time.low, high: time.high + year }, model.local) {
    return false
  }

  not model.seasons.any(other => {
    other.offset_index == season.offset_index
      and other.covers_in_some_year(time.widened(date_drift))
  })
}

// Returns the positions of the offsets that may be this one's summer or winter.
fn offsets_an_hour_from(model: Model, range: Range) -> List<Size> {
  var positions = List<Size>()
  for at, other in model.offsets {
    is_an_hour_off = [-hour, hour].any(change => other.range.overlaps(range.shifted(change)))
    if is_an_hour_off and not other.is_stray() { positions.push(at) }
  }

  positions
}

// Returns what the offset may be at a time that no identical file speaks for.
pub fn fallback(model: Model) -> Candidate {
  claim allows_for_adopted(result.range, model.offsets)
  claim if every offset in model.offsets { not offset.is_adopted() } {
    result.range.low == -26 * hour and result.range.high == 26 * hour
  }

  if model.unseen is some(range) { return Candidate { range, source: :unseen_season } }
  Candidate { range: Range.exactly(0).widened(widest_zone_shift), source: :any_zone }
}
