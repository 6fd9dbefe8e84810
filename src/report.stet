// Writes what the storekeeper reads.
part evidence

import zone { Zone }
import ./comparison { Comparison, Edit }
import ./offsets { Offset, Witness }
import ./order { Order }
import ./rounding
import ./seasons { Candidate, Model, Season }
import ./stamps { Stamps }
import ./survey { Item }
import ./wording

// The parts of the report, in order.
table Section  | heading: Str                                 | in_summary: Str {
  stick_newer  | "Newer on the stick"                         | "newer on the stick"
  depot_newer  | "Newer at the depot"                         | "newer at the depot"
  unclear      | "Different, but neither can be called newer" | "unclear"
  only_stick   | "Only on the stick"                          | "only on the stick"
  only_depot   | "Only at the depot"                          | "only at the depot"
  renamed      | "Identical, under another name at the depot" | "renamed"
  not_compared | "Not compared"                               | "not compared"
  identical    | "Identical"                                  | "identical"
}

table section_of(verdict: Order) -> Section {
  :stick_newer(_) => :stick_newer
  :depot_newer(_) => :depot_newer
  :too_close      => :unclear
  :unclear        => :unclear
}

// `lists_all` names the identical files too, which are otherwise only counted, and gives all of the
// evidence.
pub data Style { local: Zone, lists_all: Bool }

pub fn write(items: [Item], found: Comparison, style: Style) -> Text {
  var entries = Map<Section, List<Text>>()
  for change in found.edits {
    entries.get_or_insert(section_of(change.order), []).push(edit_entry(change, found.model, style))
  }

  for item in items {
    (section, note) = place(item) else continue
    entries.get_or_insert(section, []).push("  {wording.name(item.name)}{note}\n")
  }

  var out = clock_section(found.model, style), totals = List<Text>()
  for section in Section.all {
    listed = entries.get(section) else continue
    totals.push("{listed.size} {section.in_summary}")
    if section is :identical and not style.lists_all { continue }
    out.add("{section.heading}\n{listed.join("")}\n")
  }

  out
    + if totals.is_empty() {
      "There are no files on either side.\n"
    } else {
      "{totals.join(", ")}.\n"
    }
}

// Returns the line that --remember prints in place of the report.
pub fn remembered(items: [Item]) -> Text {
  in_step = items.count(item => item.is_in_step())
  "{in_step} remembered, {items.size - in_step} not in step.\n"
}

// Returns an item's section, and what follows the name there. It's none for an edit.
fn place(item: Item) -> (Section, Text)? {
  // What wasn't read goes in no section that says what a file holds, or that it's missing.
  claim match result {
    none => item.finding is :compared(pair) and not pair.is_identical
    some((:identical | :renamed, _)) => item.finding is :compared(pair) and pair.is_identical
    some((:only_stick, _)) => item.finding is :only(:stick, _)
    some((:only_depot, _)) => item.finding is :only(:depot, _)
    some((:not_compared, _)) => item.finding is not (:compared(_) | :only(_, _))
    else => false
  }

  renaming = if item.depot_name is some(name) { " -> {wording.name(name)}" } else { "" }
  match item.finding {
    :compared(pair) if not pair.is_identical => none
    :compared(_) => (if item.depot_name is none { :identical } else { :renamed }, renaming)
    :only(:stick, _) => (:only_stick, "")
    :only(:depot, _) => (:only_depot, "")
    :not_a_file(side) => (:not_compared, ": it isn't a regular file {side.place}")
    :out_of_sight(side) => (:not_compared, ": its folder is a link or can't be read {side.place}")
    :unreadable(e) => (:not_compared, "{renaming}: can't read {wording.name(e.path)}: {e.reason}")
  }
}

fn edit_entry(change: Edit, model: Model, style: Style) -> Text {
  (name, times) = (wording.name(change.name), both_times(change.times, style))
  (conclusion, grounds) = explain(change, model, style)
  "  {name}: {conclusion}\n    {times}\n{grounds}"
}

// Returns what's concluded of an edit, and the lines of evidence for that.
fn explain(change: Edit, model: Model, style: Style) -> (Text, Text) {
  match change.distrust {
    some(:unknown(side)) => ("the {side.name}'s time is unknown, as it's before 1981", "")
    some(:both_unknown) => ("both times are unknown, as they're before 1981", "")
    some(:restamped(:sure(side))) => (
      "its time {side.place} seems to be that of a copy, not an edit",
      "    identical files were given new times {side.place} within a minute of it\n",
    )
    some(:restamped(:unsure(side))) => (
      "its time {side.place} may be a copy's, not an edit's",
      "    identical files within a minute of it got new times on one side or the other\n",
    )
    none => {
      candidates = model.candidates(change.times.stick)
      conclusion = lead_text(change.order) else doubt(candidates)
      (conclusion, candidate_lines(change.times, candidates, model, style))
    }
  }
}

fn both_times(times: Stamps, style: Style) -> Text {
  on_stick = wording.date_and_time(times.stick, style.local)
  "stick {on_stick}, depot {wording.date_and_time(times.depot, style.local)}"
}

fn lead_text(verdict: Order) -> Text? {
  match verdict {
    :stick_newer(lead) => "the stick's edit is later by {wording.lead(lead)}"
    :depot_newer(lead) => "the depot's edit is later by {wording.lead(lead)}"
    :too_close => "the edits are too close to call"
    :unclear => none
  }
}

// Says why neither side is called newer.
fn doubt(candidates: [Candidate]) -> Text {
  if candidates.any(candidate => candidate.source is :any_zone) {
    "no offset is adopted, and an unknown one could reverse the order"
  } else if candidates.any(candidate => candidate.range != candidates[0].range) {
    "rival offsets could reverse the order"
  } else {
    "the corrected times are equal, or within rounding"
  }
}
