// The one line that a folder gets if all of it is on one side only.
import file_details
import io
import server/scenarios { CommandResult, run_command, write_file }
import /src/main { with_folders }
import ./files { put_both, put_named }
import ./reports { entries_in, expect_report, since }

test "a folder on one side gets one line, unless all is asked for" with scenarios {
  with_folders(() => {
    put_named("stick", ["new.txt", "photos/1.jpg", "photos/2.jpg", "photos/3.jpg", "rota.txt"])
    put_named("depot", ["tides.txt"])
    expect_report(
      "stick depot",
      """
        Only on the stick
          new.txt
          photos/ (3 files)
          rota.txt

        Only at the depot
          tides.txt

        5 only on the stick, 1 only at the depot.
        """,
    )
    expect_report(
      "stick depot --all",
      """
        Only on the stick
          new.txt
          photos/1.jpg
          photos/2.jpg
          photos/3.jpg
          rota.txt

        Only at the depot
          tides.txt

        5 only on the stick, 1 only at the depot.
        """,
    )
  })
}

test "the outermost folder gets the line, and it takes three files" with scenarios {
  with_folders(() => {
    put_named("stick", ["rota.txt"])
    put_named("depot", ["2025/north/a.txt", "2025/north/b.txt", "2025/north/c.txt"])
    put_named("depot", ["2025/south/d.txt", "old/x.txt", "old/y.txt"])
    expect_report(
      "stick depot",
      """
        Only on the stick
          rota.txt

        Only at the depot
          2025/ (4 files)
          old/x.txt
          old/y.txt

        1 only on the stick, 6 only at the depot.
        """,
    )
  })
}

test "a folder that's on both sides gets no line, but one inside it may" with scenarios {
  with_folders(() => {
    put_named("stick", ["north/a.txt", "north/b.txt", "north/c.txt"])
    put_named("stick", ["north/photos/1.jpg", "north/photos/2.jpg", "north/photos/3.jpg"])
    put_named("depot", ["north/d.txt"])
    expect_report(
      "stick depot",
      """
        Only on the stick
          north/a.txt
          north/b.txt
          north/c.txt
          north/photos/ (3 files)

        Only at the depot
          north/d.txt

        6 only on the stick, 1 only at the depot.
        """,
    )
  })
}

test "a folder's line stands where its first file would, among names that begin alike"
    with scenarios {
  with_folders(() => {
    put_named("stick", ["north-east/a.txt", "north-east/b.txt", "north.txt", "north2/a.txt"])
    put_named("stick", ["north/a.txt", "north/b.txt", "north/c.txt"])
    put_named("depot", ["tides.txt"])
    expect_report(
      "stick depot",
      """
        Only on the stick
          north-east/a.txt
          north-east/b.txt
          north.txt
          north/ (3 files)
          north2/a.txt

        Only at the depot
          tides.txt

        7 only on the stick, 1 only at the depot.
        """,
    )
  })
}

test "a folder that was removed gets one line" with scenarios {
  with_folders(() => {
    archived = ["2025/a.txt", "2025/b.txt", "2025/south/c.txt", "rota.txt"]
    forms = ["forms/x.txt", "forms/y.txt", "forms/z.txt"]
    for side in ["stick", "depot", "stick2"] { put_named(side, archived) }
    for side in ["stick", "depot", "depot2"] { put_named(side, forms) }
    put_named("stick2", ["photos/1.jpg", "photos/2.jpg", "photos/3.jpg", "photos/4.jpg"])
    expect run_command("stick depot --remember crew.rec")
      == CommandResult { stdout: "7 remembered, 0 not in step.\n" }
    expect_report(
      "stick2 depot2 --since crew.rec",
      """
        Removed from the stick
          forms/ (3 files)

        Removed from the depot
          2025/ (3 files)
          rota.txt

        Only on the stick
          photos/ (4 files)

        3 removed from the stick, 4 removed from the depot, 4 only on the stick.
        """,
    )
  })
}

test "a folder isn't called removed if deleting it would lose anything" with scenarios {
  with_folders(() => {
    for name in ["a", "b", "c", "d", "north/a", "north/b", "north/c"] {
      put_both("2025/{name}", name)
    }

    expect run_command("stick depot --remember crew.rec").exit_code == 0
    side: Path = each("stick", "depot")
    other: Path = if "{side}" == "stick" { "depot" } else { "stick" }
    io.remove_tree("{other}/2025")
    match each("changed", "new", "locked file", "locked folder", "link") {
      "changed" => write_file("{side}/2025/d", "lamp replaced")
      "new" => write_file("{side}/2025/e", "lamp replaced")
      "locked file" => file_details.chmod("{side}/2025/d", 0)
      "locked folder" => {
        write_file("{side}/2025/south/a", "lamp replaced")
        file_details.chmod("{side}/2025/south", 0)
      }
      else => file_details.make_symlink("a", "{side}/2025/link")
    }

    printed = since().stdout
    expect printed.contains("Removed from the {other}\n  2025/a\n  2025/b\n  2025/c\n")
    expect printed.contains("  2025/north/ (3 files)\n\n") and printed.count(" files)") == 1
  })
}

test "a folder that holds a renamed file gets no line, on either side" with scenarios {
  with_folders(() => {
    put_named("stick", ["new/a", "new/b", "new/c"])
    put_named("depot", ["old/a", "old/b", "old/c"])
    for path in ["stick/new/d", "depot/old/d"] { write_file(path, "moved") }
    expect run_command("stick depot").stdout.ends_with("""
      Only on the stick
        new/a
        new/b
        new/c

      Only at the depot
        old/a
        old/b
        old/c

      Identical, under another name at the depot
        new/d -> old/d

      3 only on the stick, 3 only at the depot, 1 renamed.

      """)
  })
}

test "a folder gets no line if it faces an empty folder or a file" with scenarios {
  with_folders(() => {
    put_named("stick", ["photos/1", "photos/2", "photos/3"])
    if each(true, false) { io.make_folders("depot/photos") } else { put_named("depot", ["photos"]) }
    expect run_command("stick depot").stdout
      .contains("Only on the stick\n  photos/1\n  photos/2\n  photos/3\n\n")
  })
}

// Nested folders, and names that begin like theirs, in the report's order.
const tree: List<Text> = [
  "a-b/1", "a-b/2", "a-b/3", "a.txt", "a/1", "a/b/1", "a/b/c/1", "a/b/c/2", "a/b/c/3", "a/b/d/1",
  "a/b/d/2", "a/e/1", "a/e/2", "a/e/3", "ab/1", "ab/2",
]

const tree_folders: List<Text> = ["a", "a-b", "ab", "a/b", "a/e", "a/b/c", "a/b/d"]

// What has become of a file that one side has, or would have.
type History = nothing | in_step | added | removed | changed | locked | linked | moved | opposite
type TreeIndex = Int where 0 <= it < 16

// Most files share one history, so that many folders are whole or nearly so.
data Tree { is_on_stick: Bool, was_recorded: Bool, exceptions: [(TreeIndex, History); 3] }

fn Tree.history(self, at: Int) -> History {
  exception = @exceptions.first_where(other => other.0 == at)
  exception?.1 else if @was_recorded { :removed } else { :added }
}

// Makes the folders stick and depot, and the record crew.rec.
fn Tree.plant(self) {
  here: Path = if @is_on_stick { "stick" } else { "depot" }
  there: Path = if @is_on_stick { "depot" } else { "stick" }
  for side in ["stick0", "depot0"] {
    io.make_folders("./{side}")
    for at, name in tree {
      if @history(at) is :removed | :changed | :locked { put_named(side, [name]) }
    }
  }

  expect run_command("stick0 depot0 --remember crew.rec").exit_code == 0
  for at, name in tree {
    if @history(at) is not (:nothing | :opposite) { put_named("{here}", [name]) }
    path = here.inside(name) else panic("a bad path")
    match @history(at) {
      :nothing | :added | :removed => {}
      :in_step | :opposite => put_named("{there}", [name])
      :changed => io.save(path, "changed {name}")
      :locked => file_details.chmod(path, 0)
      :moved => write_file("{there}/moved{at}", "{name}\n")
      :linked => {
        io.remove(path)
        file_details.make_symlink("1", path)
      }
    }
  }
}

// A plain version of the rules for folders. It's given all the entries that --all lists.
fn folder_entry(entry: Str, all: [Text]) -> Text? {
  (heading, some(name)) = entry.cut_text(": ") else panic("a bad entry")
  other: Path = match heading {
    "Only on the stick" | "Removed from the depot" => "depot"
    "Only at the depot" | "Removed from the stick" => "stick"
    else => return none
  }

  for folder in tree_folders.filter(outer => name.starts_with("{outer}/")) {
    below = all.filter(each => each.contains(": {folder}/") or each.contains(" -> {folder}/"))
    if not io.exists(other.inside(folder) else panic("a bad path"))
        and below.size >= 3
        and below.all(each => each.starts_with("{heading}: ")) {
      return "{heading}: {folder}/ ({below.size} files)"
    }
  }

  none
}

test "folders get their lines where a plain version puts them" (planted: Tree) with scenarios {
  with_folders(() => {
    planted.plant()
    for arguments in ["stick depot", "stick depot --since crew.rec"] {
      (short, long) = (run_command(arguments), run_command("{arguments} --all"))
      all = entries_in(long.stdout)
      var expected = List<Text>()
      for entry in all.filter(each => not each.starts_with("Identical: ")) {
        expected.push_unique(folder_entry(entry, all) else entry)
      }

      expect entries_in(short.stdout) == expected
      expect short.stdout.lines().last() == long.stdout.lines().last()
      expect short.exit_code == long.exit_code
    }
  })
}
