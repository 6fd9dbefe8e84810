// Lists both folders, and compares the files that have the same path in each.
import io
import system { FsError }
import ./contents { Pair }

pub table Side | place: Str {
  stick        | "on the stick"
  depot        | "at the depot"
}

pub type Finding =
  | compared(Pair)
  | only(Side, size: Int)
  | not_a_file(Side)    // a link, a pipe or a device, or a folder where the other side has a file
  | out_of_sight(Side)  // below a link or an unreadable folder there, so it may or may not exist
  | unreadable(io.Error)

// `depot_name` is set if the depot has the file under another name.
pub data Item { name: Text, finding: Finding, depot_name: Text? = none }

// Everything below one folder, by its path from there.
type Listing { side: Side, entries: Map<Text, io.Stat>, failures: Map<Text, io.Error> }

fn list(side: Side, folder: io.Folder) -> Listing {
  var failures = Map<Text, io.Error>()
  entries = folder.walk(enter: _ => true, on_failure: (name, e) => { failures[name] = e })
  Listing { side, entries: Map.of(entries, entry => (entry.name, entry.stat)), failures }
}

fn Listing.has(self, name: Str, kind: system.FileKind) -> Bool { @entries.get(name)?.kind == kind }

// Says what to report of a file that only the other side's listing has.
fn Listing.lacking(self, name: Str, other: Listing) -> Finding {
  if @entries.has(name) { return :not_a_file(@side) }

  var path = name
  while path.cut_last('/') is (parent, some(_)) {
    if @failures.has(parent) or @has(parent, :link) { return :out_of_sight(@side) }
    path = parent
  }

  :only(other.side, other.entries[name].size)
}

// Returns an item for every path that isn't just a readable folder, sorted by name.
pub fn survey(stick: io.Folder, depot: io.Folder) -> List<Item> fails io.Error {
  (on_stick, at_depot) = (list(:stick, stick), list(:depot, depot))
  var names = on_stick.entries.keys() + at_depot.entries.keys()
  names.sort()
  names.dedup()

  var items = List<Item>()
  for name in names {
    if on_stick.has(name, :file) and at_depot.has(name, :file) {
      items.push(Item { name, finding: compare_files(stick, name, depot, name) })
    } else if unpaired(name, on_stick, at_depot) is some(finding) {
      items.push(Item { name, finding })
    }
  }

  items
}

pub fn compare_files(
  stick: io.Folder,
  stick_name: Str,
  depot: io.Folder,
  depot_name: Str,
) -> Finding {
  pair = contents.compare(stick.open(stick_name), depot.open(depot_name)) catch e {
    return :unreadable(e)
  }

  :compared(pair)
}

// Says what to report of a path that isn't a file on both sides. A folder needs no report.
fn unpaired(name: Str, stick: Listing, depot: Listing) -> Finding? {
  if (stick.failures.get(name) else depot.failures.get(name)) is some(e) { return :unreadable(e) }
  if stick.has(name, :file) { return depot.lacking(name, stick) }
  if depot.has(name, :file) { return stick.lacking(name, depot) }
  if stick.entries.has(name) and not stick.has(name, :folder) { return :not_a_file(:stick) }
  if depot.entries.has(name) and not depot.has(name, :folder) { return :not_a_file(:depot) }
  none
}
