// Writes what the storekeeper reads.
part evidence, whole_folders

import zone { Zone }
import ./clock_model { Model }
import ./comparison { Comparison, Edit }
import ./fates { Fate }
import ./offsets { Offset, Witness }
import ./order { Order }
import ./rivals { Candidate }
import ./rounding
import ./seasons { Season }
import ./sides { Side }
import ./stamps { Stamps }
import ./survey { Item }
import ./warnings { Warning }
import ./wording

// The parts of the report, in order.
table Section   | heading: Str                                 | in_summary: Str {
  both_changed  | "Changed on both sides"                      | "changed on both sides"
  stick_changed | "Changed only on the stick"                  | "changed only on the stick"
  depot_changed | "Changed only at the depot"                  | "changed only at the depot"
  stick_removed | "Removed from the stick"                     | "removed from the stick"
  depot_removed | "Removed from the depot"                     | "removed from the depot"
  stick_newer   | "Newer on the stick"                         | "newer on the stick"
  depot_newer   | "Newer at the depot"                         | "newer at the depot"
  unclear       | "Different, but neither can be called newer" | "unclear"
  only_stick    | "Only on the stick"                          | "only on the stick"
  only_depot    | "Only at the depot"                          | "only at the depot"
  renamed       | "Identical, under another name at the depot" | "renamed"
  not_compared  | "Not compared"                               | "not compared"
  identical     | "Identical"                                  | "identical"
}

// If the times call the unchanged side newer, the change may be an old copy that was put back.
table section_of(fate: Fate?, verdict: Order) -> Section {
  some(:changed_only(:stick)) | :depot_newer(_)        => :unclear
  some(:changed_only(:depot)) | :stick_newer(_)        => :unclear
  some(:changed_only(:stick)) | _                      => :stick_changed
  some(:changed_only(:depot)) | _                      => :depot_changed
  some(_)                     | _                      => :both_changed
  none                        | :stick_newer(_)        => :stick_newer
  none                        | :depot_newer(_)        => :depot_newer
  none                        | :too_close or :unclear => :unclear
}

// A file is listed as changed on one side just when that's its fate, and the times allow it.
claim every fate: Fate?, verdict: Order {
  (section_of(fate, verdict) is :stick_changed)
      == (fate is some(:changed_only(:stick)) and verdict is not :depot_newer(_))
    and (section_of(fate, verdict) is :depot_changed)
      == (fate is some(:changed_only(:depot)) and verdict is not :stick_newer(_))
}

// No recorded file is listed as just newer, which would invite overwriting an edit.
claim every fate: Fate, verdict: Order {
  section_of(fate, verdict) is :both_changed | :stick_changed | :depot_changed | :unclear
}

// `lists_all` names the identical files and those in whole folders, which are otherwise only
// counted, and gives all of the evidence.
pub data Style { local: Zone, lists_all: Bool }

// `lone` has the folders that are on one side only.
pub fn write(
  items: [Item],
  compared: Comparison,
  fates: Map<Text, Fate>,
  warned: Map<Text, Warning>,
  lone: Set<Text>,
  style: Style,
) -> Text {
  var entries = Map<Section, List<(Str, Text)>>()
  for change in compared.edits {
    fate = fates.get(change.name)
    entry = edit_entry(change, fate, compared.model, style)
    entries.get_or_insert(section_of(fate, change.order), []).push((change.name, entry))
  }

  for item in items {
    (section, note) = place(item, fates.get(item.name)) else continue
    ending = warned.get(item.name).map(warning => warning_text(warning)) else note
    entries.get_or_insert(section, []).push((item.name, "  {wording.name(item.name)}{ending}\n"))
  }

  // Only this section has both kinds of entry.
  if edit entries.get(:both_changed) is some(listed) { listed.sort() }

  whole = if style.lists_all {
    Map<Text, Tally>()
  } else {
    whole_folders(items, fates, warned, lone)
  }

  var out = clock_section(compared.model, style), totals = List<Text>()
  for section in Section.all {
    listed = entries.get(section) else continue
    totals.push("{listed.size} {section.in_summary}")
    if section is :identical and not style.lists_all { continue }
    out.add("{section.heading}\n{lines_of(listed, whole)}\n")
  }

  out
    + if totals.is_empty() {
      "There are no files on either side.\n"
    } else {
      "{totals.join(", ")}.\n"
    }
}

// Returns the line that --remember prints in place of the report.
pub fn remembered(items: [Item]) -> Text {
  in_step = items.count(item => item.is_in_step())
  "{in_step} remembered, {items.size - in_step} not in step.\n"
}

// Returns an item's section, and what follows the name there. It's none for an edit.
fn place(item: Item, fate: Fate?) -> (Section, Text)? {
  // What wasn't read goes in no section that says what a file holds, or that it's missing.
  claim match result {
    none => item.finding is :compared(pair) and not pair.is_identical
    some((:identical | :renamed, _)) => item.finding is :compared(pair) and pair.is_identical
    some((:only_stick, _)) => item.finding is :only(:stick, _) and fate is none
    some((:only_depot, _)) => item.finding is :only(:depot, _) and fate is none
    some((:stick_removed, _)) =>
      item.finding is :only(:depot, _) and fate is some(:removed_from(:stick))
    some((:depot_removed, _)) =>
      item.finding is :only(:stick, _) and fate is some(:removed_from(:depot))
    some((:both_changed, _)) => item.finding is :only(_, _) and fate is not none
    some((:not_compared, _)) => item.finding is not (:compared(_) | :only(_, _))
    else => false
  }

  renaming = if item.depot_name is some(name) { " -> {wording.name(name)}" } else { "" }
  match item.finding {
    :compared(pair) if not pair.is_identical => none
    :compared(_) => (if item.depot_name is none { :identical } else { :renamed }, renaming)
    :only(side, _) => place_alone(side, fate)
    :not_a_file(side) => (:not_compared, ": it isn't a regular file {side.place}")
    :out_of_sight(side) => (:not_compared, ": its folder is a link or can't be read {side.place}")
    :unreadable(e) => (:not_compared, "{renaming}: can't read {wording.name(e.path)}: {e.reason}")
  }
}

table place_alone(side: Side, fate: Fate?) -> (Section, Str) {
  :stick | none                        => (:only_stick, "")
  :depot | none                        => (:only_depot, "")
  :depot | some(:removed_from(:stick)) => (:stick_removed, "")
  :stick | some(:removed_from(:depot)) => (:depot_removed, "")
  :stick | some(_)                     => (:both_changed, ": changed on the stick, removed from the depot")
  :depot | some(_)                     => (:both_changed, ": changed at the depot, removed from the stick")
}

fn warning_text(warning: Warning) -> Text {
  (other, side) = (wording.name(warning.other), warning.side)
  match warning.likeness {
    :path => ": may be the same file as {other} {side.place}"
    :contents =>
      ": the {side.name} kept these contents as {other}, which the {side.opposite().name} removed"
  }
}

fn edit_entry(change: Edit, fate: Fate?, model: Model, style: Style) -> Text {
  (name, times) = (wording.name(change.name), both_times(change.times, style))
  if fate is some(:changed_only(side)) {
    if section_of(fate, change.order) is not :unclear { return "  {name}\n" }
    return "  {name}: an old copy may have been put back {side.place}\n    {times}\n"
      + "    only the {side.name}'s copy has changed, but the times call it the older\n"
  }

  (conclusion, grounds) = explain(change, model, style)
  "  {name}: {conclusion}\n    {times}\n{grounds}"
}

// Returns what's concluded of an edit, and the lines of evidence for that.
fn explain(change: Edit, model: Model, style: Style) -> (Text, Text) {
  match change.distrust {
    some(:unknown(side)) => ("the {side.name}'s time is unknown, as it's before 1981", "")
    some(:both_unknown) => ("both times are unknown, as they're before 1981", "")
    some(:copied(:sure(side))) => (
      "its time {side.place} seems to be that of a copy, not an edit",
      "    identical files were given new times {side.place} within a minute of it\n",
    )
    some(:copied(:unsure(side))) => (
      "its time {side.place} may be a copy's, not an edit's",
      "    identical files within a minute of it got new times on one side or the other\n",
    )
    none => {
      candidates = rivals.candidates(model, change.times.stick)
      conclusion = lead_text(change.order) else doubt(candidates)
      (conclusion, candidate_lines(change.times, candidates, model, style))
    }
  }
}

fn both_times(times: Stamps, style: Style) -> Text {
  on_stick = wording.date_and_time(times.stick, style.local)
  "stick {on_stick}, depot {wording.date_and_time(times.depot, style.local)}"
}

fn lead_text(verdict: Order) -> Text? {
  match verdict {
    :stick_newer(lead) => "the stick's edit is later by {wording.lead(lead)}"
    :depot_newer(lead) => "the depot's edit is later by {wording.lead(lead)}"
    :too_close => "the edits are too close to call"
    :unclear => none
  }
}

// Says why neither side is called newer.
fn doubt(candidates: [Candidate]) -> Text {
  if candidates.any(candidate => candidate.source is :any_zone) {
    "no offset is adopted, and an unknown one could reverse the order"
  } else if candidates.any(candidate => candidate.range != candidates[0].range) {
    "rival offsets could reverse the order"
  } else {
    "the corrected times are equal, or within rounding"
  }
}
