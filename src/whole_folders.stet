// Finds the folders that get one line of the report, in place of a line for each of their files.
part of report

const min_folder_files = 3

// What's listed below a folder. `section` is none unless all of it is in one section that has lines
// for folders.
data Tally { section: Section?, files: Int }

// Returns those of the `lone` folders that could have a line. The storekeeper copies or deletes
// such a folder in one go, so its heading has to be true of everything in it.
fn whole_folders(items: [Item], fates: Map<Text, Fate>, lone: Set<Text>) -> Map<Text, Tally> {
  var tallies = Map<Text, Tally>()
  for item in items {
    section = section_with_folders(item, fates.get(item.name))
    for folder in folders_holding(item, lone) {
      edit tally = tallies.get_or_insert(folder, Tally { section, files: 0 })
      tally.files += 1
      if tally.section != section { tally.section = none }
    }
  }

  tallies.retain((_, tally) => tally.section is not none and tally.files >= min_folder_files)
  tallies
}

// Returns the item's section, if it's one that has lines for folders.
fn section_with_folders(item: Item, fate: Fate?) -> Section? {
  :only(side, _) = item.finding else return none
  (section, _) = place_alone(side, fate)
  if section is :only_stick | :only_depot | :stick_removed | :depot_removed {
    section
  } else {
    none
  }
}

// Returns those of these folders that hold the item, at any depth and by either of its names.
fn folders_holding(item: Item, among: Set<Text>) -> Set<Text> {
  folders = folders_above(item.name, among)
  if item.depot_name is some(name) { folders.union(folders_above(name, among)) } else { folders }
}

fn folders_above(name: Str, among: Set<Text>) -> Set<Text> {
  var folders = Set<Text>()
  for at, byte in name.bytes {
    if byte == '/' and among.has(name[..at]) { folders.add(name[..at]) }
  }

  folders
}

// Returns the outermost of the whole folders that hold this name.
fn outermost(name: Str, whole: Map<Text, Tally>) -> Str? {
  for at, byte in name.bytes {
    if byte == '/' and whole.has(name[..at]) { return name[..at] }
  }

  none
}

// Joins a section's entries. A whole folder's line takes the place of its first file's.
fn lines_of(entries: [(Str, Text)], whole: Map<Text, Tally>) -> Text {
  var lines = "", written = Set<Text>()
  for (name, entry) in entries {
    if outermost(name, whole) is some(folder) {
      if written.add(folder) {
        lines.add("  {wording.name(folder)}/ ({whole[folder].files} files)\n")
      }
    } else {
      lines.add(entry)
    }
  }

  lines
}
