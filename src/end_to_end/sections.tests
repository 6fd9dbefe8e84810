// Checks the section of each file against a plain version of the rules, for generated folders.
import file_details
import io
import server/scenarios { run_command }
import /src/main { with_folders }
import ./files { Sheet, put }
import ./reports { entries_in }

// With so few paths, generated folders often share them.
const paths: List<Text> = ["a", "b", "c", "d/a", "d/e/a"]
type Slot = absent | readable(Sheet) | locked(Sheet)
type Slots = [Slot; 5]

fn Slot.text(self) -> Str? {
  match self {
    :absent => none
    :readable(sheet) | :locked(sheet) => if sheet is :blank { "" } else { sheet.name }
  }
}

fn fill(folder: Path, slots: Slots) {
  for at, slot in slots {
    text = slot.text() else continue
    path = folder.inside(paths[at]) else panic("a bad path")
    if paths[at].cut_last('/') is (parent, some(_)) {
      io.make_folders(folder.inside(parent) else panic("a bad path"))
    }

    put(path, text, "07-01T10:00:00")
    if slot is :locked(_) { file_details.chmod(path, 0) }
  }
}

// Returns the positions that only `here` has a file at.
fn alone(here: Slots, there: Slots) -> List<Int> {
  [0, 1, 2, 3, 4].filter(at => here[at] is not :absent and there[at] is :absent)
}

// Returns the position in `there` of the file that `here[at]` was renamed to or from.
fn twin_of(at: Int, here: Slots, there: Slots) -> Int? {
  if here[at] is not :readable(_) or here[at].text() == "" { return none }
  if alone(here, there).count(other => here[other] == here[at]) > 1 { return none }
  [twin] = alone(there, here).filter(other => there[other] == here[at]) else return none
  twin
}

// A file with no partner is only opened if one on the other side has its size.
fn fails_alone(at: Int, here: Slots, there: Slots) -> Bool {
  size = here[at].text()?.size
  here[at] is :locked(_)
    and size != 0
    and alone(there, here).any(other => there[other].text()?.size == size)
}

// A plain version of the rules. It returns a path's heading and entry, if it should have one.
fn expected_entry(at: Int, stick: Slots, depot: Slots) -> Text? {
  heading = match (stick[at], depot[at]) {
    (:absent, :absent) => return none
    (:absent, _) if twin_of(at, depot, stick) is not none => return none
    (_, :absent) if twin_of(at, stick, depot) is some(twin) =>
      return "Identical, under another name at the depot: {paths[at]} -> {paths[twin]}"
    (:absent, _) if not fails_alone(at, depot, stick) => "Only at the depot"
    (_, :absent) if not fails_alone(at, stick, depot) => "Only on the stick"
    (:readable(a), :readable(b)) if a == b => "Identical"
    (:readable(_), :readable(_)) => "Different, but neither can be called newer"
    else => "Not compared"
  }

  "{heading}: {paths[at]}"
}

fn exit_code_for(entries: [Text]) -> Int {
  if entries.any(entry => entry.starts_with("Not compared:")) { return 2 }
  if entries.all(entry => entry.starts_with("Identical:")) { 0 } else { 1 }
}

test "the report lists each file once, where a plain version puts it" (stick: Slots, depot: Slots)
    with scenarios {
  with_folders(() => {
    fill("stick", stick)
    fill("depot", depot)
    expected = [0, 1, 2, 3, 4].filter_map(at => expected_entry(at, stick, depot))
    result = run_command("stick depot --all")
    expect entries_in(result.stdout).sorted() == expected.sorted()
    expect result.exit_code == exit_code_for(expected)
  })
}

// The two folders, as they are on one return of the stick.
data Visit { stick: Slots, depot: Slots, copied: [Bool; 5] }

// Some of the stick's files were copied from the depot, so that many paths are in step.
fn Visit.on_stick(self) -> Slots {
  var slots = @stick
  for at, is_copied in @copied {
    if is_copied { slots[at] = @depot[at] }
  }

  slots
}

// A plain version of the rules for --since. `recorded` is what the path held when it was in step.
fn expected_entry_since(at: Int, stick: Slots, depot: Slots, recorded: Sheet?) -> Text? {
  usual = try expected_entry(at, stick, depot)
  sheet = recorded else return usual
  if usual.starts_with("Identical") or usual.starts_with("Not compared") { return usual }

  heading = match (stick[at], depot[at]) {
    (:locked(_), _) | (_, :locked(_)) => "Not compared"
    (:absent, :readable(kept)) if kept == sheet => "Removed from the stick"
    (:readable(kept), :absent) if kept == sheet => "Removed from the depot"
    (:readable(_), :readable(kept)) if kept == sheet => "Changed only on the stick"
    (:readable(kept), :readable(_)) if kept == sheet => "Changed only at the depot"
    else => "Changed on both sides"
  }

  "{heading}: {paths[at]}"
}

test "over several trips, each file is listed where a plain version puts it" (visits: [Visit; 3])
    with scenarios {
  with_folders(() => {
    var recorded: [Sheet?; 5] = [none; 5]
    for number, visit in visits {
      (stick, depot) = (visit.on_stick(), visit.depot)
      for (name, slots) in [("stick{number}", stick), ("depot{number}", depot)] {
        io.make_folders("./{name}")
        fill("./{name}", slots)
      }

      if number > 0 {
        expected =
          [0, 1, 2, 3, 4].filter_map(at => expected_entry_since(at, stick, depot, recorded[at]))
        result = run_command("stick{number} depot{number} --since crew.rec --all")
        expect entries_in(result.stdout).sorted() == expected.sorted()
        expect result.exit_code == exit_code_for(expected)
      }

      usual = [0, 1, 2, 3, 4].filter_map(at => expected_entry(at, stick, depot))
      same = usual.count(entry => entry.starts_with("Identical:"))
      result = run_command("stick{number} depot{number} --remember crew.rec")
      expect result.stdout == "{same} remembered, {usual.size - same} not in step.\n"
      expect result.exit_code == exit_code_for(usual)

      for at in 0..5 {
        if stick[at] is :readable(sheet) and depot[at] == stick[at] { recorded[at] = sheet }
        if stick[at] is :absent and depot[at] is :absent { recorded[at] = none }
      }
    }
  })
}
