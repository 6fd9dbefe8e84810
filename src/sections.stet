// Chooses the section of the report that each file is listed in.
import ./fates { Fate }
import ./order { Order }
import ./survey { Item }

// The parts of the report, in order.
pub table Section | heading: Str                                 | in_summary: Str {
  both_changed    | "Changed on both sides"                      | "changed on both sides"
  stick_changed   | "Changed only on the stick"                  | "changed only on the stick"
  depot_changed   | "Changed only at the depot"                  | "changed only at the depot"
  stick_removed   | "Removed from the stick"                     | "removed from the stick"
  depot_removed   | "Removed from the depot"                     | "removed from the depot"
  stick_newer     | "Newer on the stick"                         | "newer on the stick"
  depot_newer     | "Newer at the depot"                         | "newer at the depot"
  unclear         | "Different, but neither can be called newer" | "unclear"
  only_stick      | "Only on the stick"                          | "only on the stick"
  only_depot      | "Only at the depot"                          | "only at the depot"
  renamed         | "Identical, under another name at the depot" | "renamed"
  not_compared    | "Not compared"                               | "not compared"
  identical       | "Identical"                                  | "identical"
}

pub fn Section.has_folder_lines(self) -> Bool {
  self is :only_stick | :only_depot | :stick_removed | :depot_removed
}

// If the times call the unchanged side newer, the change may be an old copy that was put back.
pub table section_of_edit(fate: Fate?, verdict: Order) -> Section {
  some(:changed_only(:stick)) | :depot_newer(_)        => :unclear
  some(:changed_only(:depot)) | :stick_newer(_)        => :unclear
  some(:changed_only(:stick)) | _                      => :stick_changed
  some(:changed_only(:depot)) | _                      => :depot_changed
  some(_)                     | _                      => :both_changed
  none                        | :stick_newer(_)        => :stick_newer
  none                        | :depot_newer(_)        => :depot_newer
  none                        | :too_close or :unclear => :unclear
}

// A file is listed as changed on one side just when that's its fate, and the times allow it.
claim every fate: Fate?, verdict: Order {
  (section_of_edit(fate, verdict) is :stick_changed)
      == (fate is some(:changed_only(:stick)) and verdict is not :depot_newer(_))
    and (section_of_edit(fate, verdict) is :depot_changed)
      == (fate is some(:changed_only(:depot)) and verdict is not :stick_newer(_))
}

// No recorded file is listed as just newer, which would invite overwriting an edit.
claim every fate: Fate, verdict: Order {
  section_of_edit(fate, verdict) is :both_changed | :stick_changed | :depot_changed | :unclear
}

// Returns none for an edit, since its section depends on its verdict.
pub fn section_unless_edited(item: Item, fate: Fate?) -> Section? {
  // What wasn't read goes in no section that says what a file holds, or that it's missing.
  claim match result {
    none => item.finding is :compared(pair) and not pair.is_identical
    some(:identical | :renamed) => item.finding is :compared(pair) and pair.is_identical
    some(:only_stick) => item.finding is :only(:stick, _) and fate is none
    some(:only_depot) => item.finding is :only(:depot, _) and fate is none
    some(:stick_removed) => item.finding is :only(:depot, _) and fate is some(:removed_from(:stick))
    some(:depot_removed) => item.finding is :only(:stick, _) and fate is some(:removed_from(:depot))
    some(:both_changed) => item.finding is :only(_, _) and fate is not none
    some(:not_compared) => item.finding is not (:compared(_) | :only(_, _))
    else => false
  }

  match (item.finding, fate) {
    (:compared(pair), _) if not pair.is_identical => none
    (:compared(_), _) => if item.depot_name is none { :identical } else { :renamed }
    (:only(:stick, _), none) => :only_stick
    (:only(:depot, _), none) => :only_depot
    (:only(:depot, _), some(:removed_from(:stick))) => :stick_removed
    (:only(:stick, _), some(:removed_from(:depot))) => :depot_removed
    (:only(_, _), some(_)) => :both_changed
    (:not_a_file(_) | :out_of_sight(_) | :unreadable(_), _) => :not_compared
  }
}
