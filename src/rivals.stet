// Says which offsets may have applied to an edit. `Source` lists the kinds of rival, and
// `candidates` gathers them in that order.
part rival_rules

import ./clock_model { Model, allows_for_adopted, is_established }
import ./local_clocks { time_or_name_changes_in }
import ./offsets { Offset, Witness, widest_zone_shift }
import ./seasons { Season, follows, is_near_one_of, precedes }
import ./stamps { Nanos, Range, day, hour, second, year }

// Clocks change on a set weekday, so the date can differ by this much between two years.
const date_drift: Nanos = 8 * day

// Why an offset has to be considered for an edit. A number is a position in the model's seasons,
// offsets or copied seasons.
pub type Source =
  | open(season: Size)           // no other season has taken over from this one
  | unseen_season                // no adopted offset was seen at that time of year
  | any_zone                     // no offset is adopted at all
  | returning(offset: Size)      // it's an hour from an open season, which may be over
  | nearby(season: Size)         // it was taken over, but has a file near the edit
  | alongside(season: Size)      // it was taken over, but overlaps an open or a nearby season
  | copied(copied_season: Size)  // its files may be a copy's, but may also show a real clock

pub data Candidate { range: Range, source: Source }

// Returns the offsets that may have applied to an edit with this time on the stick.
pub fn candidates(model: Model, stick: Nanos) -> List<Candidate> {
  claim result.size > 0

  // No rival is left out, adopted or not, until a season with enough files has taken over.
  claim every at, season in model.seasons {
    if may_apply(model, season, stick) {
      result.has(Candidate { range: model.offsets[season.offset_index].range, source: :open(at) })
    }
  }

  // However the seasons fall, a clock that was seen both before and after the edit is allowed for.
  claim every offset in model.offsets {
    if not offset.is_stray() and was_in_use(offset, stick) { has_range(result, offset.range) }
  }

  // So is a clock that's still in use, even if another has taken over from its season.
  claim every at, offset in model.offsets {
    if is_still_in_use(model, at, stick) { has_range(result, offset.range) }
  }

  // An offset with too little support is never all that a verdict rests on.
  claim result.has(fallback(model)) or any at, season in model.seasons {
    vouches(model, season, stick) and result.has(Candidate {
      range: model.offsets[season.offset_index].range,
      source: :open(at),
    })
  }

  standing = Standing(model, stick)
  var rivals = open_rivals(model, standing)
  if standing.vouching.is_empty() { rivals.push(fallback(model)) }
  add_new(edit rivals, returning_rivals(model, standing, stick))
  add_new(edit rivals, nearby_rivals(model, standing))
  add_new(edit rivals, alongside_rivals(model, standing))
  add_new(edit rivals, copied_rivals(model, stick))

  prove every at, season in model.seasons {
    if standing.open.has(at) {
      rivals.has(Candidate { range: model.offsets[season.offset_index].range, source: :open(at) })
    }
  }

  prove every season in model.seasons {
    offset = model.offsets[season.offset_index]
    if offset.is_adopted_clock_spec() and standing.in_use.any(span => span.overlaps(season.span)) {
      has_range(rivals, offset.range)
    }
  }

  prove standing.vouching.is_empty()
    or standing.is_open_and_vouches(model, standing.vouching[0], stick)
  proof has_open_season(model, stick)
  rivals
}

// How the model's seasons stand toward one edit, by their positions.
// - `open`: those that haven't been taken over, adopted or not.
// - `vouching`: the open seasons of adopted clocks whose files reach the edit.
// - `nearby`: the other seasons of adopted clocks that have a file near the edit.
// - `distant`: the rest of the adopted clocks' seasons.
// - `in_use`: the spans of the adopted clocks' seasons that are open or nearby.
type Standing {
  open: List<Size> = [],
  vouching: List<Size> = [],
  nearby: List<Size> = [],
  distant: List<Size> = [],
  in_use: List<Range> = [],
}

// The season at this position is in each list that could make it, or one that it overlaps, a rival.
spec fn Standing.accounts_for(self, model: Model, at: Size, stick: Int) -> Bool {
  model.seasons.get(at) is some(season)
    and (if may_apply(model, season, stick) { @open.has(at) })
    and (if considers(model, season, stick) { @in_use.has(season.span) })
    and if model.offsets[season.offset_index].is_adopted_clock_spec() {
      @open.has(at) or @nearby.has(at) or @distant.has(at)
    }
}

spec fn Standing.is_open_and_vouches(self, model: Model, at: Size, stick: Int) -> Bool {
  @open.has(at) and model.seasons.get(at) is some(season) and vouches(model, season, stick)
}

fn Standing.new(model: Model, stick: Nanos) -> Standing {
  claim every at in 0..model.seasons.size { result.accounts_for(model, at, stick) }
  claim every at in result.vouching { result.is_open_and_vouches(model, at, stick) }

  var standing = Standing {}
  for at, season in model.seasons {
    invariant every done in 0..at { standing.accounts_for(model, done, stick) }

    offset = model.offsets[season.offset_index]
    edited = real_time(stick, offset)
    is_open = not season.is_ruled_out(edited)
    if is_open { standing.open.push(at) }
    if not offset.is_adopted_clock() { continue }

    if is_open {
      standing.in_use.push(season.span)
      if season.speaks_for(edited, model.local) { standing.vouching.push(at) }
    } else if season.has_file_near(edited, model.local) {
      standing.in_use.push(season.span)
      standing.nearby.push(at)
    } else {
      standing.distant.push(at)
    }
  }

  standing
}

// An edit's real time depends on the offset, so each season is tried with its own. Both the edit's
// time and the season's may have been rounded.
fn real_time(stick: Nanos, offset: Offset) -> Range {
  Range { low: stick - offset.range.high, high: stick - offset.range.low }.widened(4 * second)
}

// Returns the offset of the season at this position.
fn season_rival(model: Model, at: Size, source: Source) -> Candidate {
  Candidate { range: model.offsets[model.seasons[at].offset_index].range, source }
}

// Adds each offset that isn't there already for another reason.
fn add_new(edit rivals: List<Candidate>, more: [Candidate]) {
  claim every rival in old rivals { rivals.has(rival) }
  claim every rival in more { has_range(rivals, rival.range) }

  for rival in more {
    if not rivals.any(other => other.range == rival.range) { rivals.push(rival) }
  }
}

fn open_rivals(model: Model, standing: Standing) -> List<Candidate> {
  claim every at, season in model.seasons {
    if standing.open.has(at) {
      result.has(Candidate { range: model.offsets[season.offset_index].range, source: :open(at) })
    }
  }

  standing.open.map(at => season_rival(model, at, :open(at)))
}

// Returns what the offset may be at a time that no identical file speaks for.
pub fn fallback(model: Model) -> Candidate {
  claim allows_for_adopted(result.range, model.offsets)
  claim if every offset in model.offsets { not offset.is_adopted() } {
    result.range.low == -26 * hour and result.range.high == 26 * hour
  }

  if model.unseen is some(range) { return Candidate { range, source: :unseen_season } }
  Candidate { range: Range.exactly(0).widened(widest_zone_shift), source: :any_zone }
}

// Returns the offsets that may be the summer or the winter of a season that may be over.
fn returning_rivals(model: Model, standing: Standing, stick: Nanos) -> List<Candidate> {
  var rivals = List<Candidate>()
  for position in standing.vouching {
    season = model.seasons[position]
    offset = model.offsets[season.offset_index]
    if not may_be_over(model, season, real_time(stick, offset)) { continue }

    for at, other in model.offsets {
      if are_an_hour_apart(offset.range, other.range) and not other.is_stray() {
        rivals.push(Candidate { range: other.range, source: :returning(at) })
      }
    }
  }

  rivals
}

// Beyond a season's own files, only the local clocks or another year's files can tell that it
// lasted. If it didn't, the time was worked out with the wrong offset, and is an hour out.
fn may_be_over(model: Model, season: Season, time: Range) -> Bool {
  if season.span.covers(time.widened(hour)) { return false }
  if time_or_name_changes_in(Range { low: time.low, high: time.high + year }, model.local) {
    return false
  }

  not model.seasons.any(other => {
    other.offset_index == season.offset_index
      and other.covers_in_some_year(time.widened(date_drift))
  })
}

fn are_an_hour_apart(a: Range, b: Range) -> Bool {
  b.overlaps(a.shifted(-hour)) or b.overlaps(a.shifted(hour))
}

// Two clocks may both stamp files, such as the crew's and the depot's, so one that seems to have
// been taken over may be used again.
fn nearby_rivals(model: Model, standing: Standing) -> List<Candidate> {
  claim every at, season in model.seasons {
    if standing.nearby.has(at) { has_range(result, model.offsets[season.offset_index].range) }
  }

  standing.nearby.map(at => season_rival(model, at, :nearby(at)))
}

// A clock that was used alongside another may be in use for as long as that one is.
fn alongside_rivals(model: Model, standing: Standing) -> List<Candidate> {
  claim every at, season in model.seasons {
    if standing.distant.has(at) and standing.in_use.any(span => span.overlaps(season.span)) {
      has_range(result, model.offsets[season.offset_index].range)
    }
  }

  standing.distant
    .filter(at => standing.in_use.any(span => span.overlaps(model.seasons[at].span)))
    .map(at => season_rival(model, at, :alongside(at)))
}

fn copied_rivals(model: Model, stick: Nanos) -> List<Candidate> {
  var rivals = List<Candidate>()
  for at, season in model.copied_seasons {
    offset = model.offsets[season.offset_index]
    if not season.is_ruled_out(real_time(stick, offset)) {
      rivals.push(Candidate { range: offset.range, source: :copied(at) })
    }
  }

  rivals
}
