import system { FakeDisk }

with Fs, Disk, FileInfo, FileControl = FakeDisk.new()

// Records the file "a" as "lamp", and then gives it these contents.
fn record_and_write(on_stick: Str?, at_depot: Str?) -> Record {
  for path in ["stick/a", "depot/a"] { Fs.write_file(path, "lamp") }
  var record = Record()
  (stick, depot) = folders()
  record.renew(survey.survey(stick, depot, with_digests: true))
  if on_stick is some(text) { io.save("stick/a", text) } else { io.remove("stick/a") }
  if at_depot is some(text) { io.save("depot/a", text) } else { io.remove("depot/a") }
  record
}

fn folders() -> (io.Folder, io.Folder) {
  (io.Folder.open_to_read("stick"), io.Folder.open_to_read("depot"))
}

// Returns the file's fate, and whether it's marked as unreadable.
fn outcome(record: Record, after_survey: fn()) -> (Fate?, Bool) {
  (stick, depot) = folders()
  var items = survey.survey(stick, depot).items
  after_survey()
  fates = find(edit items, record, stick, depot)
  Fs.failing_calls = []
  (fates.get("a"), items.any(item => item.finding is :unreadable(_)))
}

const cases: List<(Text?, Text?, Fate)> = [
  ("bell", "mast", :changed_on_both),
  ("bell", none, :changed_and_removed(:stick)),
  (none, "", :changed_and_removed(:depot)),
  ("bell", "lamp", :changed_only(:stick)),
  ("lamp", "lamp replaced", :changed_only(:depot)),
  (none, "lamp", :removed_from(:stick)),
  ("lamp", none, :removed_from(:depot)),
]

test "a recorded file's contents decide its fate, and no other file has one" {
  (on_stick, at_depot, fate) = each(cases)
  record = record_and_write(on_stick, at_depot)
  expect outcome(record, () => {}) == (fate, false)
  expect outcome(Record(), () => {}) == (none, false)
}

test "identical copies have no fate, even if both have changed" {
  text = each("lamp", "bell")
  expect outcome(record_and_write(text, text), () => {}) == (none, false)
}

test "whichever call to the disk fails, the file is unreadable and has no fate" {
  (on_stick, at_depot, fate) = each(cases)
  record = record_and_write(on_stick, at_depot)
  var outcomes = List.filled_by(30, call => outcome(record, () => { Fs.failing_calls = [call] }))
  outcomes.dedup()
  expect outcomes == [(none, true), (fate, false)]
}

test "copies that come into step while they're looked at have no fate" {
  text = each("lamp", "bell")
  record = record_and_write(text, "mast")
  expect outcome(record, () => Fs.write_file("depot/a", text)) == (none, true)
}

test "a copy that changes while it's read isn't called unchanged" {
  record = record_and_write("lamp", none)
  earlier = io.Stat { ..io.open("stick/a").stat(), modified: system.FileTime.from_seconds(7) }
  expect outcome(record, () => Disk.stat_file.answer_next(:ok(earlier))) == (none, true)
}
