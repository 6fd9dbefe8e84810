// Spells out what `candidates` claims, apart from the code that finds the rivals.
part of rivals

// Under the season's offset, the edit may have been made before any established season took over.
pub spec fn may_apply(model: Model, season: Season, stick: Int) -> Bool {
  model.offsets.get(season.offset_index) is some(offset) and every other in model.seasons {
    if is_established(other, model.offsets) {
      not follows(other.span, season.span, stick - offset.range.high - 4 * second)
        and not precedes(other.span, season.span, stick - offset.range.low + 4 * second)
    }
  }
}

// The season's offset is an adopted clock, and puts the edit within 45 days of the season.
pub spec fn vouches(model: Model, season: Season, stick: Int) -> Bool {
  model.offsets.get(season.offset_index) is some(offset)
    and offset.is_adopted_clock_spec()
    and season.span.low - 45 * day <= stick - offset.range.low + 4 * second
    and stick - offset.range.high - 4 * second <= season.span.high + 45 * day
}

// The edit falls between two of the offset's files that are at most 90 days apart.
pub spec fn was_in_use(offset: Offset, stick: Int) -> Bool {
  any first in offset.support {
    any last in offset.support {
      0 <= last.times.depot - first.times.depot <= 90 * day
        and first.times.depot + offset.range.low - 4 * second <= stick
        and stick <= last.times.depot + offset.range.high + 4 * second
    }
  }
}

// Two files that are at most 90 days apart are in one season, and nothing takes over between them.
proof fn has_open_season(model: Model, stick: Nanos) {
  claim every at, offset in model.offsets {
    if not offset.is_stray() and was_in_use(offset, stick) {
      any season in model.seasons {
        season.offset_index == at and may_apply(model, season, stick)
      }
    }
  }
}

// Under this offset and any rounding, the edit may have been made near one of the files.
spec fn puts_near(model: Model, files: [Witness], offset: Range, stick: Int) -> Bool {
  is_near_one_of(
    files,
    stick - offset.high - 4 * second,
    stick - offset.low + 4 * second,
    model.local,
  )
}

// The offset is an adopted clock, and was seen near the edit or alongside a season that's
// considered for it.
pub spec fn is_still_in_use(model: Model, at: Int, stick: Int) -> Bool {
  opaque
  model.offsets.get(at) is some(offset)
    and offset.is_adopted_clock_spec()
    and (puts_near(model, offset.support, offset.range, stick) or any own in model.seasons {
      own.offset_index == at and any other in model.seasons {
        own.span.overlaps(other.span) and considers(model, other, stick)
      }
    })
}

// The season's offset is an adopted clock, and the season hasn't been taken over or has a file near
// the edit.
spec fn considers(model: Model, season: Season, stick: Int) -> Bool {
  model.offsets.get(season.offset_index) is some(offset)
    and offset.is_adopted_clock_spec()
    and (may_apply(model, season, stick) or puts_near(model, season.files, offset.range, stick))
}

spec fn has_range(candidates: [Candidate], range: Range) -> Bool {
  any candidate in candidates { candidate.range == range }
}
