// Splits an offset's files into seasons, and says how far in time each of them reaches.
import zone { Zone }
import ./local_clocks { keeps_time, time_changes_in, time_or_name_changes_in }
import ./offsets { Witness }
import ./stamps { Nanos, Range, day, hour, year }

// An identical file speaks for this long before and after its time. Twice this is still shorter
// than a summer or a winter, so neither can hide between two files that are joined.
const reach: Nanos = 45 * day

// A stretch of the depot's time in which an offset was seen.
// - `offset_index`: that offset's position in the model's offsets.
// - `files`: the part of the offset's support that's in the stretch, from the oldest.
// - `from` and `until`: where the evidence for other seasons rules this one out, if it does.
pub data Season {
  offset_index: Size,
  files: List<Witness>,
  span: Range,
  from: Nanos? = none,
  until: Nanos? = none,
}

spec fn is_from_the_oldest(files: [Witness]) -> Bool {
  every j in 0..files.size {
    every i in 0..j { files[i].times.depot <= files[j].times.depot }
  }
}

// The season's files support its offset, and its span runs from the first of them to the last.
pub spec fn is_season_of(season: Season, support: [Witness]) -> Bool {
  0 < season.files.size <= support.size
    and (every file in season.files { support.has(file) })
    and season.span.low == season.files[0].times.depot
    and season.span.high == season.files[season.files.size - 1].times.depot
    and is_from_the_oldest(season.files)
    and every i in 1..season.files.size {
      0 <= season.files[i].times.depot - season.files[i - 1].times.depot <= 90 * day
    }
}

// Two of the offset's files are in one season if they're at most 90 days apart, or are the same.
pub spec fn spans_all(seasons: [Season], offset_index: Int, support: [Witness]) -> Bool {
  every first in support {
    every last in support {
      if 0 <= last.times.depot - first.times.depot <= 90 * day {
        any season in seasons {
          season.offset_index == offset_index
            and season.files.has(first)
            and season.span.low <= first.times.depot
            and last.times.depot <= season.span.high
        }
      }
    }
  }
}

pub fn split_into_seasons(offset_index: Size, support: [Witness]) -> List<Season> {
  proved require is_from_the_oldest(support)
  claim every season in result {
    season.offset_index == offset_index and is_season_of(season, support)
  }

  claim spans_all(result, offset_index, support)

  var seasons = List<Season>()
  for at, file in support {
    invariant every season in seasons {
      season.offset_index == offset_index and is_season_of(season, support[..at])
    }

    invariant if seasons.last() is some(season) {
      every done in support[..at] {
        (season.span.low <= done.times.depot) == season.files.has(done)
      }
    }

    invariant if seasons.last() is some(season) {
      every done in support[..at] {
        season.span.low <= done.times.depot or done.times.depot + 90 * day < season.span.low
      }
    }

    time = Range.exactly(file.times.depot)
    if edit seasons.last() is some(season) and time.low - season.span.high <= 2 * reach {
      season.files.push(file)
      season.span = season.span.joined(time)
    } else {
      seasons.push(Season { offset_index, files: [file], span: time })
    }
  }

  seasons
}

// `other` took over before this time. If the two overlap, it has to outlast `season` by 45 days.
pub spec fn follows(other: Range, season: Range, time: Int) -> Bool {
  if season.high < other.low {
    other.low < time
  } else {
    season.high + 45 * day <= other.high and season.high + 45 * day < time
  }
}

// This is `follows` with time running backward.
pub spec fn precedes(other: Range, season: Range, time: Int) -> Bool {
  if other.high < season.low {
    time < other.high
  } else {
    other.low <= season.low - 45 * day and time < season.low - 45 * day
  }
}

// Ends each season where one of the `established` ones takes over, both forward and backward.
pub fn limit_seasons(edit seasons: List<Season>, established: [Range]) {
  claim seasons.size == (old seasons).size
  claim every i in 0..seasons.size {
    seasons[i].offset_index == (old seasons)[i].offset_index
      and seasons[i].span == (old seasons)[i].span
      and identical(seasons[i].files, (old seasons)[i].files)
  }

  claim every season in seasons {
    season.from == latest_start(season.span, established)
      and season.until == earliest_end(season.span, established)
  }

  for edit season in seasons {
    season.from = latest_start(season.span, established)
    season.until = earliest_end(season.span, established)
  }
}

fn latest_start(season: Range, others: [Range]) -> Nanos? {
  claim if result is some(from) {
    any other in others { precedes(other, season, from - 1) }
  }

  others.filter_map(other => preceded_at(season, other)).max()
}

fn earliest_end(season: Range, others: [Range]) -> Nanos? {
  claim if result is some(until) {
    any other in others { follows(other, season, until + 1) }
  }

  others.filter_map(other => replaced_at(season, other)).min()
}

// Returns when `other` shows that the season is over. Seasons that overlap are two clocks in use
// at once, such as two crews' laptops, so then the season's last file keeps its full reach.
fn replaced_at(season: Range, other: Range) -> Nanos? {
  time = if other.low > season.high { other.low } else { season.high + reach }
  if time <= other.high { time } else { none }
}

// This is `replaced_at` with time running backward.
fn preceded_at(season: Range, other: Range) -> Nanos? {
  time = if other.high < season.low { other.high } else { season.low - reach }
  if time >= other.low { time } else { none }
}

pub fn Season.covers_in_some_year(self, time: Range) -> Bool {
  years = (time.low - @span.low).floor_div(year)
  @span.covers(time.shifted(-years * year))
}

pub fn Season.is_ruled_out(self, time: Range) -> Bool {
  (@from is some(from) and time.high < from) or (@until is some(until) and until < time.low)
}

// A file's reach stops where the local clocks change, even on the way to the season's next file. If
// the edit is past a change, its time was worked out with the wrong offset, so a change within an
// hour of it counts too.
pub fn Season.speaks_for(self, time: Range, local: Zone) -> Bool {
  if not @span.widened(reach).overlaps(time) { return false }

  @neighbors_of(time)
    .any(seen => not time_or_name_changes_in(time.widened(hour).joined(Range.exactly(seen)), local))
}

// Some time from `low` to `high` is within 45 days of one of these files, with no change of the
// depot's clocks between them.
pub spec fn is_near_one_of(files: [Witness], low: Int, high: Int, local: Zone) -> Bool {
  any file in files {
    seen = file.times.depot
    low - 45 * day <= seen <= high + 45 * day
      and (low <= seen or keeps_time(local, seen, low))
      and (seen <= high or keeps_time(local, high, seen))
  }
}

// Unlike `speaks_for`, this makes a rival, so a change of the clocks only counts if it's surely
// between the file and the edit.
pub fn Season.has_file_near(self, time: Range, local: Zone) -> Bool {
  claim if is_from_the_oldest(@files) and is_near_one_of(@files, time.low, time.high, local) {
    result
  }

  @neighbors_of(time).any(seen => {
    between = Range.exactly(seen).joined(Range.exactly(max(time.low, min(seen, time.high))))
    between.high - between.low <= reach and not time_changes_in(between, local)
  })
}

// Returns the depot's times of the last file before this time, and of the next.
fn Season.neighbors_of(self, time: Range) -> List<Nanos> {
  claim if is_from_the_oldest(@files) {
    every file in @files {
      any seen in result {
        file.times.depot <= seen < time.low or time.low <= seen <= file.times.depot
      }
    }
  }

  next = @files.partition_point(file => file.times.depot < time.low)
  [next - 1, next].filter_map(at => @files.get(at)?.times.depot)
}
