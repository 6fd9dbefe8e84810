import system { FakeDisk }

with Fs, Disk, FileInfo, FileControl = FakeDisk.new()

fn paired_if_call_fails(call: Int) -> Text {
  (stick, depot) = (io.Folder.open_to_read("stick"), io.Folder.open_to_read("depot"))
  var items = survey.survey(stick, depot).items
  Fs.failing_calls = [call]
  pair_up(edit items, stick, depot)
  Fs.failing_calls = []
  items.map(survey.describe).join(", ")
}

test "whichever call to the disk fails, both names are kept, and the failure is reported" {
  Fs.write_file("stick/new", "same")
  Fs.write_file("depot/old", "same")
  var outcomes = List.filled_by(40, paired_if_call_fails)
  outcomes.dedup()
  expect outcomes == [
    "new unreadable (other), old only depot",
    "new only stick, old unreadable (other)",
    "new -> old unreadable (other)",
    "new -> old identical",
  ]
}
