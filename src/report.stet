// Writes what the storekeeper reads.
part evidence, whole_folders

import zone { Zone }
import ./clock_model { Model }
import ./comparison { Comparison, Edit }
import ./fates { Fate }
import ./offsets { Offset, Witness }
import ./order { Order }
import ./rivals { Candidate }
import ./rounding
import ./seasons { Season }
import ./sections { Section, section_of_edit, section_unless_edited }
import ./stamps { Stamps }
import ./survey { Item }
import ./warnings { Warning }
import ./wording

// `lists_all` names the identical files and those in whole folders, which are otherwise only
// counted, and gives all of the evidence.
pub data Style { local: Zone, lists_all: Bool }

// All that the report tells of. `fates` and `warned` go by the files' names, and `lone_folders` has
// the folders that are on one side only.
pub data Findings {
  items: List<Item>,
  compared: Comparison,
  fates: Map<Text, Fate>,
  warned: Map<Text, Warning>,
  lone_folders: Set<Text>,
}

// A file's lines in its section.
data Entry { name: Str, text: Text }

pub fn write(findings: Findings, style: Style) -> Text {
  entries = entries_by_section(findings, style)
  clock_section(findings.compared.model, style)
    + file_sections(entries, findings, style)
    + summary(entries)
}

// Returns each section's entries, in order of name.
fn entries_by_section(findings: Findings, style: Style) -> Map<Section, List<Entry>> {
  var entries = Map<Section, List<Entry>>()
  for change in findings.compared.edits {
    fate = findings.fates.get(change.name)
    section = section_of_edit(fate, change.order)
    text = edit_entry(change, fate, findings.compared.model, style)
    entries.get_or_insert(section, []).push(Entry { name: change.name, text })
  }

  for item in findings.items {
    section = section_unless_edited(item, findings.fates.get(item.name)) else continue
    text = item_entry(item, section, findings.warned.get(item.name))
    entries.get_or_insert(section, []).push(Entry { name: item.name, text })
  }

  // The edits and the items are each in order, and only this section has some of both.
  if edit entries.get(:both_changed) is some(listed) { listed.sort_by(entry => entry.name) }
  entries
}

fn file_sections(entries: Map<Section, List<Entry>>, findings: Findings, style: Style) -> Text {
  whole = if style.lists_all {
    Map<Text, Tally>()
  } else {
    whole_folders(findings.items, findings.fates, findings.warned, findings.lone_folders)
  }

  var out = ""
  for section in Section.all {
    listed = entries.get(section) else continue
    if section is :identical and not style.lists_all { continue }
    out.add("{section.heading}\n{lines_of(listed, whole)}\n")
  }

  out
}

fn summary(entries: Map<Section, List<Entry>>) -> Text {
  if entries.is_empty() { return "There are no files on either side.\n" }

  totals = Section.all.filter_map(section => {
    listed = try entries.get(section)
    "{listed.size} {section.in_summary}"
  })

  "{totals.join(", ")}.\n"
}

// Returns the line that --remember prints in place of the report.
pub fn remembered(items: [Item]) -> Text {
  in_step = items.count(item => item.is_in_step())
  "{in_step} remembered, {items.size - in_step} not in step.\n"
}

// Returns the line for a file that isn't an edit.
fn item_entry(item: Item, section: Section, warning: Warning?) -> Text {
  renaming = if item.depot_name is some(name) { " -> {wording.name(name)}" } else { "" }
  note = match item.finding {
    :only(side, _) if section is :both_changed =>
      ": changed {side.place}, removed from the {side.opposite().name}"
    :only(_, _) | :compared(_) => ""
    :not_a_file(side) => ": it isn't a regular file {side.place}"
    :out_of_sight(side) => ": its folder is a link or can't be read {side.place}"
    :unreadable(e) => ": can't read {wording.name(e.path)}: {e.reason}"
  }

  // Only files under "Only" and "Removed" get warnings, and they have no note, so no line has both.
  caution = warning.map(given => warning_text(given)) else ""
  "  {wording.name(item.name)}{renaming}{note}{caution}\n"
}

fn warning_text(warning: Warning) -> Text {
  (other, side) = (wording.name(warning.other), warning.side)
  match warning.likeness {
    :path => ": may be the same file as {other} {side.place}"
    :contents =>
      ": the {side.name} kept these contents as {other}, which the {side.opposite().name} removed"
  }
}

fn edit_entry(change: Edit, fate: Fate?, model: Model, style: Style) -> Text {
  (name, times) = (wording.name(change.name), both_times(change.times, style))
  if fate is some(:changed_only(side)) {
    if section_of_edit(fate, change.order) is not :unclear { return "  {name}\n" }
    return "  {name}: an old copy may have been put back {side.place}\n    {times}\n"
      + "    only the {side.name}'s copy has changed, but the times call it the older\n"
  }

  (conclusion, grounds) = explain(change, model, style)
  "  {name}: {conclusion}\n    {times}\n{grounds}"
}

// Returns what's concluded of an edit, and the lines of evidence for that.
fn explain(change: Edit, model: Model, style: Style) -> (Text, Text) {
  match change.distrust {
    some(:unknown(side)) => ("the {side.name}'s time is unknown, as it's before 1981", "")
    some(:both_unknown) => ("both times are unknown, as they're before 1981", "")
    some(:copied(:sure(side))) => (
      "its time {side.place} seems to be that of a copy, not an edit",
      "    identical files were given new times {side.place} within a minute of it\n",
    )
    some(:copied(:unsure(side))) => (
      "its time {side.place} may be a copy's, not an edit's",
      "    identical files within a minute of it got new times on one side or the other\n",
    )
    none => {
      candidates = rivals.candidates(model, change.times.stick)
      conclusion = lead_text(change.order) else doubt(candidates)
      (conclusion, candidate_lines(change.times, candidates, model, style))
    }
  }
}

fn both_times(times: Stamps, style: Style) -> Text {
  on_stick = wording.date_and_time(times.stick, style.local)
  "stick {on_stick}, depot {wording.date_and_time(times.depot, style.local)}"
}

fn lead_text(verdict: Order) -> Text? {
  match verdict {
    :stick_newer(lead) => "the stick's edit is later by {wording.lead(lead)}"
    :depot_newer(lead) => "the depot's edit is later by {wording.lead(lead)}"
    :too_close => "the edits are too close to call"
    :unclear => none
  }
}

// Says why neither side is called newer.
fn doubt(candidates: [Candidate]) -> Text {
  if candidates.any(candidate => candidate.source is :any_zone) {
    "no offset is adopted, and an unknown one could reverse the order"
  } else if candidates.any(candidate => candidate.range != candidates[0].range) {
    "rival offsets could reverse the order"
  } else {
    "the corrected times are equal, or within rounding"
  }
}
