// Lists both folders, and compares the files that have the same path in each.
import io
import system { FsError }
import ./contents { Pair }
import ./sides { Side }

pub type Finding =
  | compared(Pair)
  | only(Side, size: Int)
  | not_a_file(Side)    // a link, a pipe or a device, or a folder where the other side has a file
  | out_of_sight(Side)  // below a link or an unreadable folder there, so it may or may not exist
  | unreadable(io.Error)

// `depot_name` is set if the depot has the file under another name.
pub data Item { name: Text, finding: Finding, depot_name: Text? = none }

pub fn Item.is_in_step(self) -> Bool {
  @finding is :compared(pair) and pair.is_identical and @depot_name is none
}

// Everything below one folder, by its path from there.
type Listing { side: Side, entries: Map<Text, io.Stat>, failures: Map<Text, io.Error> }

pub type Survey { pub items: List<Item>, on_stick: Listing, at_depot: Listing }

fn list(side: Side, folder: io.Folder) -> Listing {
  claim if succeeds { result.side == side }

  var failures = Map<Text, io.Error>()
  entries = folder.walk(enter: _ => true, on_failure: (name, e) => { failures[name] = e })
  Listing { side, entries: Map.of(entries, entry => (entry.name, entry.stat)), failures }
}

fn Listing.has(self, name: Str, kind: system.FileKind) -> Bool { @entries.get(name)?.kind == kind }

// No folder on the way to this name is a link, or couldn't be read.
spec fn Listing.has_in_sight_spec(self, name: Str) -> Bool {
  every at in 0..name.size {
    if name.bytes[at] == '/' {
      not @failures.has(name[..at]) and not @has(name[..at], :link)
    }
  }
}

fn Listing.has_in_sight(self, name: Str) -> Bool {
  claim result == @has_in_sight_spec(name)

  var path = name
  while path.cut_last('/') is (parent, some(_)) {
    invariant path.size <= name.size and path.bytes == name.bytes[..path.size]
    invariant every at in path.size..name.size {
      if name.bytes[at] == '/' {
        not @failures.has(name[..at]) and not @has(name[..at], :link)
      }
    }

    if @failures.has(parent) or @has(parent, :link) { return false }
    path = parent
  }

  true
}

// The listing would have shown anything with this name, and has nothing.
spec fn Listing.rules_out_anything(self, name: Str) -> Bool {
  not @entries.has(name) and not @failures.has(name) and @has_in_sight_spec(name)
}

// The listing would have shown anything with this name, and has nothing or a readable folder.
spec fn Listing.rules_out_file_spec(self, name: Str) -> Bool {
  @rules_out_anything(name)
    or (@has(name, :folder) and not @failures.has(name) and @has_in_sight_spec(name))
}

fn Listing.rules_out_file(self, name: Str) -> Bool {
  (not @entries.has(name) or @has(name, :folder))
    and not @failures.has(name)
    and @has_in_sight(name)
}

// Returns true if it's known that neither side has a file at this path.
pub fn Survey.is_gone(self, name: Str) -> Bool {
  claim result == (@on_stick.rules_out_file_spec(name) and @at_depot.rules_out_file_spec(name))

  @on_stick.rules_out_file(name) and @at_depot.rules_out_file(name)
}

spec fn Listing.has_folder_alone(self, name: Str, other: Listing) -> Bool {
  @has(name, :folder) and not @failures.has(name) and other.rules_out_anything(name)
}

// Returns the readable folders at whose paths the other side is known to have nothing.
pub fn Survey.lone_folders(self) -> Set<Text> {
  claim every name: Text {
    result.has(name)
      == (@on_stick.has_folder_alone(name, @at_depot)
        or @at_depot.has_folder_alone(name, @on_stick))
  }

  @on_stick.folders_not_in(@at_depot).union(@at_depot.folders_not_in(@on_stick))
}

fn Listing.folders_not_in(self, other: Listing) -> Set<Text> {
  claim every name: Text { result.has(name) == @has_folder_alone(name, other) }

  var folders = Set<Text>()
  for name, stat in @entries {
    if stat.kind is not :folder or @failures.has(name) { continue }
    if not other.entries.has(name) and other.rules_out_file(name) { folders.add(name) }
  }

  folders
}

// The listing of that side has a regular file with this name.
pub spec fn Survey.has_file(self, side: Side, name: Str) -> Bool {
  if side is :stick { @on_stick.has(name, :file) } else { @at_depot.has(name, :file) }
}

// Returns the names of a side's regular files, whatever was found of them.
pub fn Survey.files_on(self, side: Side) -> List<Text> {
  claim every name: Text { result.has(name) == @has_file(side, name) }

  listing = if side is :stick { @on_stick } else { @at_depot }
  listing.entries.keys().filter(name => listing.has(name, :file))
}

// Returns true if this file or folder was seen below either folder, by any name.
pub fn Survey.lists(self, device: Int, inode: Int) -> Bool {
  @on_stick.entries.any((_, stat) => stat.device == device and stat.inode == inode)
    or @at_depot.entries.any((_, stat) => stat.device == device and stat.inode == inode)
}

// A file is said to be on one side only just when it's there, and is known not to be on the other.
spec fn is_fair(finding: Finding?, name: Str, stick: Listing, depot: Listing) -> Bool {
  (finding is some(:only(:stick, _)))
      == (stick.has(name, :file)
        and not stick.failures.has(name)
        and depot.rules_out_anything(name))
    and (finding is some(:only(:depot, _)))
      == (depot.has(name, :file)
        and not depot.failures.has(name)
        and stick.rules_out_anything(name))
}

// The two files were opened and compared without a failure, and this is what was found.
pub spec fn was_compared(pair: Pair, stick_name: Str, depot_name: Str) -> Bool {
  any contents.compare(stick, depot, _) returned outcome {
    outcome == pair and stick.name == stick_name and depot.name == depot_name
  }
}

// Says what to report of a file that only the other side's listing has.
fn Listing.finding_for_unmatched(self, name: Str, other: Listing) -> Finding {
  claim (result is :only(_, _)) == (not @entries.has(name) and @has_in_sight_spec(name))
  claim if result is :only(side, _) { side == other.side }
  claim result is not :compared(_)

  if @entries.has(name) { return :not_a_file(@side) }
  if not @has_in_sight(name) { return :out_of_sight(@side) }
  :only(other.side, other.entries[name].size)
}

pub spec fn is_one_per_path(items: [Item]) -> Bool {
  (every item in items { item.depot_name is none }) and every j in 0..items.size {
    every i in 0..j { items[i].name != items[j].name }
  }
}

spec fn needs_an_item(name: Str, stick: Listing, depot: Listing) -> Bool {
  stick.has(name, :file)
    or depot.has(name, :file)
    or ((stick.entries.has(name) or depot.entries.has(name))
      and (stick.failures.has(name) or depot.failures.has(name)))
}

spec fn accounts_for(items: [Item], stick: Listing, depot: Listing) -> Bool {
  (every item in items { is_fair(item.finding, item.name, stick, depot) }) and every name: Text {
    if needs_an_item(name, stick, depot) {
      any item in items { item.name == name }
    }
  }
}

// Finds an item for every path that isn't just a readable folder, sorted by name. `with_digests`
// asks for the digest of each identical pair.
pub fn survey(stick: io.Folder, depot: io.Folder, with_digests: Bool = false) -> Survey
    fails io.Error {
  // Each name is listed once.
  claim if succeeds { is_one_per_path(result.items) }

  // A file is identical or edited only if both copies were read.
  claim if succeeds {
    every item in result.items {
      if item.finding is :compared(pair) {
        was_compared(pair, stick.name_of(item.name), depot.name_of(item.name))
      }
    }
  }

  // Every file that was listed has an item, which calls it missing just when it's known to be.
  claim if succeeds {
    any list(_, first) returned on_stick {
      any list(_, second) returned at_depot {
        identical(first, stick)
          and identical(second, depot)
          and identical(result.on_stick, on_stick)
          and identical(result.at_depot, at_depot)
          and accounts_for(result.items, on_stick, at_depot)
      }
    }
  }

  (on_stick, at_depot) = (list(:stick, stick), list(:depot, depot))
  names = names_in(on_stick, at_depot)
  var items = List<Item>()
  for at, name in names {
    invariant is_one_per_path(items)
    invariant every item in items { names[..at].has(item.name) }
    invariant every item in items { is_fair(item.finding, item.name, on_stick, at_depot) }
    invariant every done in names[..at] {
      if needs_an_item(done, on_stick, at_depot) {
        any item in items { item.name == done }
      }
    }

    invariant every item in items {
      if item.finding is :compared(pair) {
        was_compared(pair, stick.name_of(item.name), depot.name_of(item.name))
      }
    }

    if on_stick.has(name, :file) and at_depot.has(name, :file) {
      items.push(Item { name, finding: compare_files(stick, name, depot, name, with_digests) })
    } else if unpaired(name, on_stick, at_depot) is some(finding) {
      items.push(Item { name, finding })
    }
  }

  prove every name: Text {
    if needs_an_item(name, on_stick, at_depot) { names.has(name) }
  }

  prove accounts_for(items, on_stick, at_depot)
  Survey { items, on_stick, at_depot }
}

// Returns the names that either listing has, in order.
fn names_in(stick: Listing, depot: Listing) -> List<Text> {
  claim every j in 0..result.size {
    every i in 0..j { result[i] != result[j] }
  }

  claim every name: Text {
    result.has(name) == (stick.entries.has(name) or depot.entries.has(name))
  }

  var names = stick.entries.keys() + depot.entries.keys()
  names.sort()
  names.dedup()
  names
}

pub fn compare_files(
  stick: io.Folder,
  stick_name: Str,
  depot: io.Folder,
  depot_name: Str,
  with_digest: Bool = false,
) -> Finding {
  claim match result {
    :compared(pair) => was_compared(pair, stick.name_of(stick_name), depot.name_of(depot_name))
    :unreadable(_) => io.Folder.open failed _ or contents.compare failed _
    else => false
  }

  pair = contents.compare(stick.open(stick_name), depot.open(depot_name), with_digest) catch e {
    return :unreadable(e)
  }

  :compared(pair)
}

// Says what to report of a path that isn't a file on both sides. A folder needs no report.
fn unpaired(name: Str, stick: Listing, depot: Listing) -> Finding? {
  proved require stick.side is :stick and depot.side is :depot
  claim is_fair(result, name, stick, depot)
  claim result is not some(:compared(_))
  claim if needs_an_item(name, stick, depot) { result is not none }
  claim if stick.failures.has(name) or depot.failures.has(name) { result is some(:unreadable(_)) }

  if (stick.failures.get(name) else depot.failures.get(name)) is some(e) { return :unreadable(e) }
  if stick.has(name, :file) { return depot.finding_for_unmatched(name, stick) }
  if depot.has(name, :file) { return stick.finding_for_unmatched(name, depot) }
  if stick.entries.has(name) and not stick.has(name, :folder) { return :not_a_file(:stick) }
  if depot.entries.has(name) and not depot.has(name, :folder) { return :not_a_file(:depot) }
  none
}
