import system { FakeDisk }

with Fs, Disk, FileInfo, FileControl = FakeDisk.new()

fn describe(item: Item) -> Text {
  what = match item.finding {
    :compared(pair) => if pair.is_identical { "identical" } else { "different" }
    :only(side, _) => "only {side.name}"
    :unreadable(_) => "unreadable"
    :not_a_file(_) | :out_of_sight(_) => "not compared"
  }

  if item.depot_name is some(name) { "{item.name} -> {name} {what}" } else { "{item.name} {what}" }
}

fn paired_if_call_fails(call: Int) -> Text {
  (stick, depot) = (io.Folder.open_to_read("stick"), io.Folder.open_to_read("depot"))
  var items = survey.survey(stick, depot).items
  Fs.failing_calls = [call]
  pair_up(edit items, stick, depot)
  Fs.failing_calls = []
  items.map(describe).join(", ")
}

test "whichever call to the disk fails, both names are kept, and the failure is reported" {
  Fs.write_file("stick/new", "same")
  Fs.write_file("depot/old", "same")
  var outcomes = List.filled_by(40, paired_if_call_fails)
  outcomes.dedup()
  expect outcomes == [
    "new unreadable, old only depot",
    "new only stick, old unreadable",
    "new -> old unreadable",
    "new -> old identical",
  ]
}
