import file_details
import system { FakeDisk }

with Fs, Disk, FileInfo, FileControl = FakeDisk.new()

fn write(files: [(Str, Str)]) {
  io.make_folders("stick")
  io.make_folders("depot")
  for (path, text) in files { Fs.write_file(path, text) }
}

fn surveyed() -> Survey {
  survey(io.Folder.open_to_read("stick"), io.Folder.open_to_read("depot"))
}

// Returns the item's names, and what was found of it.
pub fn describe(item: Item) -> Text {
  what = match item.finding {
    :compared(pair) => if pair.is_identical { "identical" } else { "different" }
    :only(side, _) => "only {side.name}"
    :not_a_file(side) => "not a file {side.name}"
    :out_of_sight(side) => "out of sight {side.name}"
    :unreadable(e) => "unreadable ({e.reason.name})"
  }

  if item.depot_name is some(name) { "{item.name} -> {name} {what}" } else { "{item.name} {what}" }
}

fn findings() -> List<Text> { surveyed().items.map(describe) }

test "files are paired by their paths" {
  write([("stick/a/b", "1"), ("depot/a/b", "1"), ("stick/c", "2"), ("depot/c", "3")])
  write([("stick/d/e", "4"), ("depot/f", "5")])
  expect findings() == ["a/b identical", "c different", "d/e only stick", "f only depot"]
}

test "a file that faces a folder isn't compared" {
  write([("stick/a", "1"), ("depot/a/b", "2")])
  expect findings() == ["a not a file depot", "a/b only depot"]
}

test "links aren't followed, and what's behind them isn't called missing" {
  write([("stick/a/b", "1"), ("elsewhere/b", "1")])
  file_details.make_symlink("../elsewhere", "depot/a")
  file_details.make_symlink(".", "stick/loop")
  expect findings() == ["a not a file depot", "a/b out of sight depot", "loop not a file stick"]
}

test "what can't be read is neither identical, different nor missing" {
  write([("stick/a/b/c", "1"), ("depot/a/b/c", "1"), ("stick/d", "2"), ("depot/d", "2")])
  write([("stick/e", "3"), ("depot/e", "3")])
  file_details.chmod("stick/a", 0)
  file_details.chmod("depot/d", 0)
  expect findings()
    == ["a unreadable (denied)", "a/b/c out of sight stick", "d unreadable (denied)", "e identical"]
}

test "whichever call to the disk fails, nothing false is found" {
  write([("stick/a/b", "1"), ("depot/a/b", "1"), ("stick/c", "2"), ("depot/c", "3")])
  Fs.failing_calls = [each(0..80)]
  described = findings() catch io.Error(_) { return }
  for finding in described {
    expect ["a/b identical", "c different"].has(finding)
      or finding.ends_with(" unreadable (other)")
      or finding.starts_with("a/b out of sight")
  }

  expect described.any(finding => finding.starts_with("a/b "))
    and described.last()?.starts_with("c ") == true
}

test "nothing is called missing from a folder whose names can be listed, but not looked up" {
  write([("stick/a/b", "1"), ("depot/a/b", "1"), ("depot/a/c/d", "2")])
  file_details.chmod("stick/a", 0x100)
  expect findings()
    == ["a unreadable (denied)", "a/b out of sight stick", "a/c/d out of sight stick"]

  file_details.chmod("stick", 0x100)
  expect findings() fails io.Error { reason: :denied, .. }
}

test "a file is only gone if both sides are known not to have it" {
  side: Path = each("stick", "depot")
  write([("{side}/file", "1"), ("{side}/folder/a", "2"), ("{side}/locked/a", "3")])
  file_details.make_symlink("folder", "{side}/link")
  file_details.chmod("{side}/locked", 0)
  both_sides = surveyed()
  for name in ["a", "a/b", "file/a", "folder", "folder/b", "locked2/a"] {
    expect both_sides.is_gone(name)
  }

  for name in ["file", "folder/a", "link", "link/b", "locked", "locked/b/c"] {
    expect not both_sides.is_gone(name)
  }
}

test "a folder is only on one side if the other is known to have nothing at its path" {
  here: Path = each("stick", "depot")
  there: Path = if "{here}" == "stick" { "depot" } else { "stick" }
  for folder in ["alone", "empty", "file", "link", "locked"] {
    write([("{here}/{folder}/inner/a", "1")])
  }

  write([("{here}/unreadable/a", "1"), ("{there}/file", "2"), ("{there}/locked/a", "3")])
  io.make_folders("{there}/empty")
  file_details.make_symlink("empty", "{there}/link")
  file_details.chmod("{there}/locked", 0)
  file_details.chmod("{here}/unreadable", 0)
  expect surveyed().lone_folders() == Set.of(["alone", "alone/inner", "empty/inner", "file/inner"])
}
