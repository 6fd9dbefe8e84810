// Gathers what the identical files say of the stick's clock: its offsets, and their seasons.
import zone { Zone }
import ./offsets { MinFiles, Offset, Witness, infer }
import ./order
import ./seasons { Season, follows, is_season_of, limit_seasons, precedes, spans_all }
import ./seasons { split_into_seasons }
import ./stamps { Range, hour }

// What the identical files say of the stick's clock.
// - `copied_seasons`: the seasons that offsets would have if the files that may be a copy's all
//   counted. They can only withhold a verdict.
// - `unseen`: covers what the offset may be at a time that no identical file speaks for. It's none
//   if no offset is adopted.
pub type Model {
  pub readonly offsets: List<Offset>,
  pub readonly seasons: List<Season>,
  pub readonly copied_seasons: List<Season>,
  pub readonly unseen: Range?,
  pub readonly local: Zone,
}
  claim every season in @seasons { is_drawn_from(season, @offsets) }
  claim every season in @copied_seasons { season.offset_index < @offsets.size }
  // Every offset but a stray has seasons for all of its files.
  claim every at, offset in @offsets {
    offset.is_stray() or spans_all(@seasons, at, offset.support)
  }
  // Only a season with enough files of its own puts an end to another.
  claim every season in @seasons { has_fair_limits(season, @seasons, @offsets) }
  claim (@unseen is none) == every offset in @offsets { not offset.is_adopted() }
  claim if @unseen is some(range) { allows_for_adopted(range, @offsets) }

spec fn is_drawn_from(season: Season, offsets: [Offset]) -> Bool {
  season.offset_index < offsets.size and is_season_of(season, offsets[season.offset_index].support)
}

// The season has enough files of its own, and its offset is an adopted clock.
pub spec fn is_established(season: Season, offsets: [Offset]) -> Bool {
  offsets.get(season.offset_index) is some(offset)
    and offset.is_adopted_clock_spec()
    and season.files.size >= offset.min_files
}

spec fn has_fair_limits(season: Season, seasons: [Season], offsets: [Offset]) -> Bool {
  (if season.from is some(from) {
    any other in seasons {
      is_established(other, offsets) and precedes(other.span, season.span, from - 1)
    }
  })
    and (if season.until is some(until) {
      any other in seasons {
        is_established(other, offsets) and follows(other.span, season.span, until + 1)
      }
    })
}

spec fn adopts(offsets: [Offset], low: Int) -> Bool {
  any offset in offsets { offset.is_adopted() and offset.range.low == low }
}

// The range has every adopted offset, and an hour either side of one that has no such neighbor.
pub spec fn allows_for_adopted(range: Range, offsets: [Offset]) -> Bool {
  every offset in offsets {
    if offset.is_adopted() {
      range.low <= offset.range.low
        and offset.range.high <= range.high
        and ((range.low <= offset.range.low - hour and offset.range.high + hour <= range.high)
          or adopts(offsets, offset.range.low - hour)
          or adopts(offsets, offset.range.low + hour))
    }
  }
}

// `local` is the depot's time zone, which can cast doubt on an offset but never supplies one.
pub fn Model.new(witnesses: [Witness], min_files: MinFiles, local: Zone) -> Model {
  claim identical(result.offsets, infer(witnesses, min_files))

  offsets = infer(witnesses, min_files)
  var seasons = List<Season>()
  for at, offset in offsets {
    invariant every season in seasons { is_drawn_from(season, offsets) }
    invariant every done in 0..at {
      offsets[done].is_stray() or spans_all(seasons, done, offsets[done].support)
    }

    if not offset.is_stray() { seasons.append(split_into_seasons(at, offset.support)) }
  }

  seasons.sort_by(season => season.span.low)

  // One or two odd files mustn't end a season, even if their offset is adopted from another year.
  established = seasons
    .filter(season => {
      offset = offsets[season.offset_index]
      offset.is_adopted_clock() and season.files.size >= offset.min_files
    })
    .map(season => season.span)
  spec unlimited = seasons
  prove every span in established {
    any other in unlimited { is_established(other, offsets) and other.span == span }
  }

  limit_seasons(edit seasons, established)
  var copied_seasons = seasons_if_copies_counted(offsets)
  limit_seasons(edit copied_seasons, established)
  Model { unseen: unseen_range(offsets), offsets, seasons, copied_seasons, local }
}

// A file that may be a copy's may as well show a real clock, long after the one that counts.
fn seasons_if_copies_counted(offsets: [Offset]) -> List<Season> {
  claim every season in result { season.offset_index < offsets.size }

  var seasons = List<Season>()
  for at, offset in offsets {
    if offset.copied.is_empty() { continue }
    files = (offset.support + offset.copied).sorted_by(file => file.times.depot)
    seasons.append(split_into_seasons(at, files))
  }

  seasons
}

// An unseen season may have any adopted offset, or be an hour from one, unless an offset that's an
// hour from that one is adopted too. Then both its summer and its winter are known.
fn unseen_range(offsets: [Offset]) -> Range? {
  claim (result is none) == every offset in offsets { not offset.is_adopted() }
  claim if result is some(range) { allows_for_adopted(range, offsets) }

  adopted = offsets.filter(offset => offset.is_adopted()).map(offset => offset.range)
  if adopted.is_empty() { return none }

  known = Set.of(adopted.map(range => range.low))
  prove every offset in offsets {
    if offset.is_adopted() { adopted.has(offset.range) }
  }

  prove every low in known { adopts(offsets, low) }

  allowed = adopted.map(range => {
    is_paired = known.has(range.low - hour) or known.has(range.low + hour)
    if is_paired { range } else { range.widened(hour) }
  })

  all = order.hull(allowed)
  prove every at, range in adopted {
    all.low <= allowed[at].low <= range.low and range.high <= allowed[at].high <= all.high
  }

  prove every at, range in adopted {
    known.has(range.low - hour)
      or known.has(range.low + hour)
      or (allowed[at].low == range.low - hour and allowed[at].high == range.high + hour)
  }

  prove every range in adopted {
    all.low <= range.low
      and range.high <= all.high
      and (known.has(range.low - hour)
        or known.has(range.low + hour)
        or (all.low <= range.low - hour and range.high + hour <= all.high))
  }

  all
}
