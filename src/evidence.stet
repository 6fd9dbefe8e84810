// Writes the parts of the report that say what the identical files show.
part of report

// Without `lists_all`, a list of evidence stops after this many items.
const few = 4

fn clock_section(model: Model, style: Style) -> Text {
  var out = "Clock offsets (how far the stick's times are ahead of the depot's)\n"
  if not model.offsets.any(offset => offset.is_adopted()) {
    out.add("  none is adopted: too few identical files agree\n")
  }

  var by_offset = Map<Size, List<Season>>()
  for season in model.seasons {
    by_offset.get_or_insert(season.offset_index, []).push(season)
  }

  var strays = List<Witness>(), unadopted = 0
  for at, offset in model.offsets {
    if offset.is_stray() {
      strays.extend(offset.support + offset.repeats)
      continue
    }

    if not offset.is_adopted() { unadopted += 1 }
    if offset.is_adopted() or style.lists_all or unadopted <= few {
      out.add(offset_entry(offset, by_offset[at], style))
    }
  }

  if unadopted > few and not style.lists_all {
    out.add("  and {unadopted - few} more with too little support\n")
  }

  if not strays.is_empty() {
    out.add(
      "  ignored, as probably touched or copied without their times:{file_list(strays, style)}"
    )
  }

  out + "\n"
}

fn offset_entry(offset: Offset, own_seasons: [Season], style: Style) -> Text {
  status = if offset.is_adopted() { "adopted" } else { "not adopted" }
  support = wording.count(offset.support.size, "separate file")
  var out = "  {wording.offset(offset.range)}: {status}, {support} ({offset.min_files} needed)\n"
  for season in own_seasons {
    out.add("    {dates(season, style)}:{file_list(season.files, style)}")
  }

  if not offset.repeats.is_empty() {
    what = if offset.kind is :zone { "hard links" } else { "hard links or one batch" }
    out.add("    not counted again, as {what}:{file_list(offset.repeats, style)}")
  }

  if not offset.copied.is_empty() {
    files = file_list(offset.copied, style)
    out.add("    not counted again, as a copy may have stamped them:{files}")
  }

  for seen in rounding.seen_in(offset) {
    how = if seen.direction is :either { "rounded" } else { "rounded {seen.direction.name}" }
    out.add(
      "    {wording.count(seen.files, "time")} {how} to {seen.grain.label} {seen.side.place}\n"
    )
  }

  out
}

fn dates(season: Season, style: Style) -> Text {
  first = wording.date(season.span.low, style.local)
  last = wording.date(season.span.high, style.local)
  if first == last { first } else { "{first} to {last}" }
}

// Returns the rest of a line that introduces these files, and any lines below it.
fn file_list(files: [Witness], style: Style) -> Text {
  if style.lists_all {
    lines = files.map(file => "      {wording.name(file.name)}: {both_times(file.times, style)}\n")
    return "\n" + lines.join("")
  }

  names = files.first_items(few).map(file => wording.name(file.name)).join(", ")
  if files.size > few { " {names} and {files.size - few} more\n" } else { " {names}\n" }
}

// Returns a line for each offset that was considered for an edit. If there are many, the lowest and
// the highest stand for them all, since those two settle the order.
fn candidate_lines(times: Stamps, candidates: [Candidate], model: Model, style: Style) -> Text {
  if candidates is [only] { return "    offset {basis(only, model, style)}\n" }

  all = order.hull(candidates.map(candidate => candidate.range))
  shown = candidates.filter(candidate => {
    candidates.size <= few or candidate.range.low == all.low or candidate.range.high == all.high
  })

  var out = ""
  for candidate in shown {
    outcome = lead_text(order.decide(times, [candidate.range])) else "either edit may be later"
    out.add("    with offset {basis(candidate, model, style)}: {outcome}\n")
  }

  if shown.size < candidates.size {
    out.add("    and {candidates.size - shown.size} more between those\n")
  }

  out
}

// Names an offset, and the evidence for considering it.
fn basis(candidate: Candidate, model: Model, style: Style) -> Text {
  limits = "{wording.shift(candidate.range.low)} to {wording.shift(candidate.range.high)}"
  match candidate.source {
    :any_zone => "{limits} (any time zone's)"
    :unseen_season => "{limits} (no adopted offset was seen in this season)"
    :open(at) | :nearby(at) | :alongside(at) => {
      season = model.seasons[at]
      files = backing(model.offsets[season.offset_index], season.files)
      why = if candidate.source is :alongside(_) { ", in use alongside another" } else { "" }
      "{wording.offset(candidate.range)} ({files}, {dates(season, style)}{why})"
    }
    :copied(at) => {
      files = "files that may be a copy's, {dates(model.copied_seasons[at], style)}"
      "{wording.offset(candidate.range)} ({files})"
    }
    :returning(at) => {
      offset = model.offsets[at]
      files = backing(offset, offset.support)
      "{wording.offset(candidate.range)} ({files} in another season, which may be back)"
    }
  }
}

// Counts some of an offset's files, and says so if it isn't adopted.
fn backing(offset: Offset, files: [Witness]) -> Text {
  status = if offset.is_adopted() { "" } else { "not adopted, " }
  "{status}{wording.count(files.size, "file")}"
}
