// Finds the folders that get one line of the report, in place of a line for each of their files.
part of report

const min_folder_files = 3

// What's listed below a folder. `section` is none unless all of it is in one section.
data Tally { section: Section?, files: Int }

spec fn is_below(name: Str, folder: Str) -> Bool {
  folder.size < name.size
    and name.bytes[folder.size] == '/'
    and name.bytes[..folder.size] == folder.bytes
}

spec fn is_in(item: Item, folder: Str) -> Bool {
  is_below(item.name, folder) or (item.depot_name is some(name) and is_below(name, folder))
}

// Everything in the folder belongs in this section.
spec fn is_all_in(section: Section?, folder: Str, items: [Item], fates: Map<Text, Fate>) -> Bool {
  section is not none and every item in items {
    if is_in(item, folder) { section_unless_edited(item, fates.get(item.name)) == section }
  }
}

spec fn is_only_or_removed(section: Section?) -> Bool {
  section is some(:only_stick | :only_depot | :stick_removed | :depot_removed)
}

spec fn holds_no_warning(folder: Str, warned: Map<Text, Warning>) -> Bool {
  every name, _ in warned { not is_below(name, folder) }
}

// Returns those of the `lone` folders that could have a line. The storekeeper copies or deletes
// such a folder in one go, so its heading has to be true of everything in it, with no warning.
fn whole_folders(
  items: [Item],
  fates: Map<Text, Fate>,
  warned: Map<Text, Warning>,
  lone: Set<Text>,
) -> Map<Text, Tally> {
  claim every folder, tally in result {
    lone.has(folder)
      and is_only_or_removed(tally.section)
      and is_all_in(tally.section, folder, items, fates)
      and tally.files == items.count(item => is_in(item, folder))
      and tally.files >= 3
      and holds_no_warning(folder, warned)
  }

  claim every folder: Text, section: Section {
    if lone.has(folder)
        and is_only_or_removed(section)
        and is_all_in(section, folder, items, fates)
        and items.count(item => is_in(item, folder)) >= 3
        and holds_no_warning(folder, warned) {
      result.has(folder)
    }
  }

  // Nothing in such a folder is on the other side, unreadable or changed since it was recorded. If
  // the folder is called removed, nothing in it is new either.
  claim every folder, tally in result {
    every item in items {
      if is_in(item, folder) {
        match (item.finding, fates.get(item.name)) {
          (:only(_, _), none) => tally.section is some(:only_stick | :only_depot)
          (:only(_, _), some(:removed_from(_))) => true
          else => false
        }
      }
    }
  }

  var tallies = Map<Text, Tally>()
  for at, item in items {
    invariant every folder: Text {
      is_tally(tallies.get(folder), folder, items[..at], fates, lone)
    }

    section = section_unless_edited(item, fates.get(item.name))
    count_in(edit tallies, folders_holding(item, lone), section)
  }

  var with_warnings = Set<Text>()
  for name, _ in warned {
    invariant every folder: Text {
      with_warnings.has(folder)
        == (lone.has(folder)
          and any done, _ in warned { not _rest.has(done) and is_below(done, folder) })
    }

    with_warnings.add_all(folders_above(name, lone))
  }

  tallies.retain((folder, tally) => {
    tally.section is some(section)
      and section.has_folder_lines()
      and tally.files >= min_folder_files
      and not with_warnings.has(folder)
  })

  tallies
}

spec fn is_tally(
  so_far: Tally?,
  folder: Str,
  items: [Item],
  fates: Map<Text, Fate>,
  lone: Set<Text>,
) -> Bool {
  files = items.count(item => is_in(item, folder))
  tally = so_far else return not lone.has(folder) or files == 0
  lone.has(folder) and tally.files == files and files > 0 and every section: Section {
    (tally.section == section) == is_all_in(section, folder, items, fates)
  }
}

// Adds a file of this section to each of these folders' tallies.
fn count_in(edit tallies: Map<Text, Tally>, folders: Set<Text>, section: Section?) {
  claim every folder: Text {
    if folders.has(folder) {
      is_one_more(tallies.get(folder), (old tallies).get(folder), section)
    } else {
      tallies.get(folder) == (old tallies).get(folder)
    }
  }

  for folder in folders {
    edit tally = tallies.get_or_insert(folder, Tally { section, files: 0 })
    tally.files += 1
    if tally.section != section { tally.section = none }
  }
}

spec fn is_one_more(after: Tally?, before: Tally?, section: Section?) -> Bool {
  tally = after else return false
  was = before else return tally.files == 1 and tally.section == section
  tally.files == was.files + 1
    and if was.section == section { tally.section == section } else { tally.section is none }
}

// Returns those of these folders that hold the item, at any depth and by either of its names.
fn folders_holding(item: Item, among: Set<Text>) -> Set<Text> {
  claim every folder: Text {
    result.has(folder) == (among.has(folder) and is_in(item, folder))
  }

  folders = folders_above(item.name, among)
  if item.depot_name is some(name) { folders.union(folders_above(name, among)) } else { folders }
}

fn folders_above(name: Str, among: Set<Text>) -> Set<Text> {
  claim every folder: Text {
    result.has(folder) == (among.has(folder) and is_below(name, folder))
  }

  var folders = Set<Text>()
  for at, byte in name.bytes {
    if byte == '/' and among.has(name[..at]) { folders.add(name[..at]) }
  }

  folders
}

// Returns the outermost of the whole folders that hold this name.
fn outermost(name: Str, whole: Map<Text, Tally>) -> Str? {
  claim if result is some(folder) { whole.has(folder) and is_below(name, folder) }
  claim every other: Text {
    if whole.has(other) and is_below(name, other) {
      result is some(folder) and folder.size <= other.size
    }
  }

  for at, byte in name.bytes {
    if byte == '/' and whole.has(name[..at]) { return name[..at] }
  }

  none
}

// Joins a section's entries. A whole folder's line takes the place of its first file's.
fn lines_of(entries: [Entry], whole: Map<Text, Tally>) -> Text {
  var lines = "", written = Set<Text>()
  for entry in entries {
    if outermost(entry.name, whole) is some(folder) {
      if written.add(folder) {
        lines.add("  {wording.name(folder)}/ ({whole[folder].files} files)\n")
      }
    } else {
      lines.add(entry.text)
    }
  }

  lines
}
