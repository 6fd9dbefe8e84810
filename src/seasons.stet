// Places the offsets in time, and says which of them may apply to an edit.
import zone { Zone }
import ./offsets { MinFiles, Offset, Witness, widest_zone_shift }
import ./order
import ./stamps { Nanos, Range, day, hour, moment_of, second }

// An identical file speaks for this long before and after its time. Twice this is still shorter
// than a summer or a winter, so a whole season can't hide between two files that are joined.
pub const reach: Nanos = 45 * day

// A stretch of the depot's time in which an offset was seen.
// - `offset`: its position in the model's offsets.
// - `files`: the part of the offset's support that's in the stretch, from the oldest.
// - `from` and `until`: where the evidence for other seasons rules this one out, if it does.
pub data Season {
  offset: Size,
  files: List<Witness>,
  span: Range,
  from: Nanos? = none,
  until: Nanos? = none,
}

// `unseen` covers what the offset may be at a time that no identical file speaks for. It's none
// if no offset is adopted.
pub type Model {
  pub readonly offsets: List<Offset>,
  pub readonly seasons: List<Season>,
  unseen: Range?,
  local: Zone,
}

// Why an offset has to be considered for an edit.
pub type Source =
  | season(Size)   // the model's season at this position
  | unseen_season  // no adopted offset was seen at that time of year
  | any_zone       // no offset is adopted at all

pub data Candidate { range: Range, source: Source }

// `local` is the depot's time zone, which can cast doubt on an offset but never supplies one.
pub fn Model.new(witnesses: [Witness], min_files: MinFiles, local: Zone) -> Model {
  found = offsets.infer(witnesses, min_files)
  var seasons = List<Season>()
  for at, offset in found {
    if not offset.is_stray() { seasons.append(split_into_seasons(at, offset.support)) }
  }

  seasons.sort_by(season => season.span.low)

  // One or two odd files mustn't end a season, even if their offset is adopted from another year.
  established = seasons
    .filter(season => season.files.size >= found[season.offset].min_files)
    .map(season => season.span)
  for edit season in seasons {
    season.from = established.filter_map(other => preceded_at(season.span, other)).max()
    season.until = established.filter_map(other => replaced_at(season.span, other)).min()
  }

  Model { unseen: unseen_range(found), offsets: found, seasons, local }
}

fn split_into_seasons(offset: Size, support: [Witness]) -> List<Season> {
  var seasons = List<Season>()
  for file in support {
    time = Range.exactly(file.times.depot)
    if edit seasons.last() is some(season) and time.low - season.span.high <= 2 * reach {
      season.files.push(file)
      season.span = season.span.joined(time)
    } else {
      seasons.push(Season { offset, files: [file], span: time })
    }
  }

  seasons
}

// Returns when `other` shows that the season is over. Seasons that overlap are two clocks in use
// at once, such as two crews' laptops, so then the season's last file keeps its full reach.
fn replaced_at(season: Range, other: Range) -> Nanos? {
  time = if other.low > season.high { other.low } else { season.high + reach }
  if time <= other.high { time } else { none }
}

// This is `replaced_at` with time running backward.
fn preceded_at(season: Range, other: Range) -> Nanos? {
  time = if other.high < season.low { other.high } else { season.low - reach }
  if time >= other.low { time } else { none }
}

// An unseen season may have any adopted offset, or be an hour from one, unless an offset that's an
// hour from that one is adopted too. Then both its summer and its winter are known.
fn unseen_range(found: [Offset]) -> Range? {
  adopted = found.filter(offset => offset.is_adopted()).map(offset => offset.range)
  if adopted.is_empty() { return none }

  known = Set.of(adopted.map(range => range.low))
  order.hull(adopted.map(range => {
    is_paired = known.has(range.low - hour) or known.has(range.low + hour)
    if is_paired { range } else { range.widened(hour) }
  }))
}

// Returns the offsets that may have applied to an edit with this time on the stick.
pub fn Model.candidates(self, stick: Nanos) -> List<Candidate> {
  claim result.size > 0

  var found = List<Candidate>(), is_spoken_for = false
  for at, season in @seasons {
    offset = @offsets[season.offset]

    // The edit's real time depends on the offset, so each season is tried with its own. Both the
    // edit's time and the season's may have been rounded.
    edited =
      Range { low: stick - offset.range.high, high: stick - offset.range.low }.widened(4 * second)
    if season.is_ruled_out(edited) { continue }

    found.push(Candidate { range: offset.range, source: :season(at) })
    if offset.is_adopted() and season.speaks_for(edited, @local) { is_spoken_for = true }
  }

  if not is_spoken_for { found.push(@fallback()) }
  found
}

fn Season.is_ruled_out(self, time: Range) -> Bool {
  (@from is some(from) and time.high < from) or (@until is some(until) and until < time.low)
}

// A season's reach stops where the local clocks change. If the season is over, the edit's time was
// worked out with the wrong offset, so a change within an hour of it counts too.
fn Season.speaks_for(self, time: Range, local: Zone) -> Bool {
  if not @span.widened(reach).overlaps(time) { return false }

  nearest = Range.exactly(time.low.clamp(@span.low, @span.high))
  not clocks_change_in(time.widened(hour).joined(nearest), local)
}

fn clocks_change_in(span: Range, local: Zone) -> Bool {
  (some(first), some(last)) = (moment_of(span.low), moment_of(span.high)) else return false
  local.next_change(first) is some(change) and change <= last
}

// Returns what the offset may be at a time that no identical file speaks for.
pub fn Model.fallback(self) -> Candidate {
  if @unseen is some(range) { return Candidate { range, source: :unseen_season } }
  Candidate { range: Range.exactly(0).widened(widest_zone_shift), source: :any_zone }
}
