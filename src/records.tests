import file_details
import io
import system { FakeDisk }
import ./renames

with Fs, Disk, FileInfo, FileControl = FakeDisk.new()

fn record_of(files: [(Str, Str)]) -> Record {
  Record { digests: Map.of(files, ((name, text)) => (Text(name), sha256.sha256(text))) }
}

fn renewed(take record: Record) -> Record {
  (stick, depot) = (io.Folder.open_to_read("stick"), io.Folder.open_to_read("depot"))
  var surveyed = survey.survey(stick, depot, with_digests: true)
  renames.pair_up(edit surveyed.items, stick, depot)
  record.renew(surveyed)
  record
}

fn write(name: Str, on_stick: Str?, at_depot: Str?) {
  if on_stick is some(text) { Fs.write_file("stick/{name}", text) }
  if at_depot is some(text) { Fs.write_file("depot/{name}", text) }
}

test "only the paths that are in step are recorded, even if they're empty" {
  write("blank", "", "")
  write("north/same", "1", "1")
  write("edited", "2", "3")
  write("new name", "4", none)
  write("old name", none, "4")
  expect renewed(record_of([("blank", "0")])) == record_of([("blank", ""), ("north/same", "1")])
}

test "every other path keeps its entry, unless it's known to be gone" {
  write("edited", "1", "2")
  write("alone", none, "three")
  write("new name", "4", none)
  write("old name", none, "4")
  write("locked", "5", "5")
  write("north/a", "6", none)
  file_details.chmod("depot/locked", 0)
  file_details.chmod("stick/north", 0)
  kept = ["edited", "alone", "new name", "old name", "locked", "north/b"].map(name => (name, "0"))
  expect renewed(record_of(kept + [("gone", "0"), ("south/a", "0")])) == record_of(kept)
}

test "a record reads back as it was written" (record: Record) {
  expect decode(record.encode()) == record
}

test "a record that's cut short, added to or has a wrong bit isn't read" {
  saved = record_of([("a", "1"), ("north/b", "")]).encode()
  expect decode(saved + [0]) is none
  for at in 0..saved.size {
    expect decode(saved[..at]) is none
    for bit in 0..8 {
      var damaged = copy saved
      damaged[at] ^= 1 << bit
      expect decode(damaged) is none
    }
  }
}
