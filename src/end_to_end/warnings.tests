// The warnings under "Only" and "Removed".
import file_details
import io
import server/scenarios { CommandResult, run_command, write_file }
import /src/main { after_remembering, with_folders }
import ./files { Sheet, put_both, put_named }
import ./reports { expect_report, lines_under, since }

test "a file may be one on the other side whose path differs only in capitals" with scenarios {
  with_folders(() => {
    write_file("stick/SHEET.TXT", "lamp replaced\n")
    write_file("stick/rota.txt", "Monday\n")
    write_file("depot/sheet.txt", "chain worn\n")
    expect_report(
      "stick depot",
      """
        Only on the stick
          SHEET.TXT: may be the same file as sheet.txt at the depot
          rota.txt

        Only at the depot
          sheet.txt: may be the same file as SHEET.TXT on the stick

        2 only on the stick, 1 only at the depot.
        """,
    )
  })
}

test "an accent may be encoded either way, but doesn't match a plain letter" with scenarios {
  with_folders(() => {
    write_file("stick/\u{c5}s.txt", "lamp replaced\n")
    write_file("depot/a\u{30a}s.txt", "chain worn\n")
    write_file("depot/as.txt", "sunk\n")
    expect_report(
      "stick depot",
      """
        Only on the stick
          \u{c5}s.txt: may be the same file as a\u{30a}s.txt at the depot

        Only at the depot
          as.txt
          a\u{30a}s.txt: may be the same file as \u{c5}s.txt on the stick

        1 only on the stick, 2 only at the depot.
        """,
    )
  })
}

test "SS matches the sharp s, and a backslash in a name is doubled" with scenarios {
  with_folders(() => {
    write_file("stick/STRASSE.TXT", "lamp replaced\n")
    write_file("stick/a\\b.txt", "sunk\n")
    write_file("depot/stra\u{df}e.txt", "chain worn\n")
    expect_report(
      "stick depot",
      """
        Only on the stick
          STRASSE.TXT: may be the same file as stra\u{df}e.txt at the depot
          a\\\\b.txt

        Only at the depot
          stra\u{df}e.txt: may be the same file as STRASSE.TXT on the stick

        2 only on the stick, 1 only at the depot.
        """,
    )
  })
}

test "a folder's line doesn't hide a file that may be one on the other side" with scenarios {
  with_folders(() => {
    put_named("stick", ["PHOTOS/1.jpg", "PHOTOS/2.jpg", "PHOTOS/3.jpg"])
    put_named("stick", ["PHOTOS/old/4.jpg", "PHOTOS/old/5.jpg", "PHOTOS/old/6.jpg"])
    put_named("depot", ["photos/1.jpg"])
    expect_report(
      "stick depot",
      """
        Only on the stick
          PHOTOS/1.jpg: may be the same file as photos/1.jpg at the depot
          PHOTOS/2.jpg
          PHOTOS/3.jpg
          PHOTOS/old/ (3 files)

        Only at the depot
          photos/1.jpg: may be the same file as PHOTOS/1.jpg on the stick

        6 only on the stick, 1 only at the depot.
        """,
    )
  })
}

test "a warning names the first file with a matching path, in whatever section" with scenarios {
  with_folders(() => {
    put_named("stick", ["a.txt"])
    put_named("depot", ["A.TXT", "A.txt", "BLANK.TXT"])
    put_both("blank.txt", "")
    expect_report(
      "stick depot",
      """
        Only on the stick
          a.txt: may be the same file as A.TXT at the depot

        Only at the depot
          A.TXT: may be the same file as a.txt on the stick
          A.txt: may be the same file as a.txt on the stick
          BLANK.TXT: may be the same file as blank.txt on the stick

        1 only on the stick, 3 only at the depot, 1 identical.
        """,
    )
  })
}

test "a file that can't be read or was renamed is named as it is on its own side" with scenarios {
  with_folders(() => {
    put_named("stick", ["LINK", "LOCKED", "NEW\n", "OLD\n", "folder"])
    put_both("locked", "chain")
    file_details.chmod("depot/locked", 0)
    write_file("stick/new\n", "moved")
    write_file("depot/old\n", "moved")
    write_file("depot/FOLDER/a", "bell")
    file_details.make_symlink("locked", "depot/link")
    expect lines_under("Only on the stick", run_command("stick depot").stdout) == [
      "LINK",
      "LOCKED: may be the same file as locked at the depot",
      `NEW\x0a`,
      `OLD\x0a: may be the same file as old\x0a at the depot`,
      "folder",
    ]
  })
}

test "with a record, a file under Only is warned of one that's under Removed" with scenarios {
  after_remembering(() => {
    io.remove("stick/a.txt")
    write_file("stick/A.TXT", "lamp replaced")
    expect since().stdout.contains("""
      Removed from the stick
        a.txt

      Only on the stick
        A.TXT: may be the same file as a.txt at the depot

      """)
  })
}

// Paths in the report's order. Those with the same number differ only in capitals or in how an
// accent is encoded.
const spellings: List<(Text, Int)> = [
  (" a", 0),
  ("A", 1),
  ("A\u{30a}", 2),
  ("D/1", 3),
  ("D/2", 4),
  ("D/e/1", 5),
  ("a", 1),
  ("a\u{30a}", 2),
  ("d/1", 3),
  ("d/E/1", 5),
  ("d/e/1", 5),
  ("\u{c5}", 2),
  ("\u{e4}", 6),
  ("\u{e5}", 2),
]

// What a side has at one of the `spellings`. Files with the same sheet may be identical or renamed.
type Holding = nothing | own_text | sheet(Sheet) | locked | link
type Spelled = [Holding; 14]

fn plant_spellings(side: Path, holdings: Spelled) {
  for at, holding in holdings {
    if holding is :nothing { continue }
    name = spellings[at].0
    write_file("{side}/{name}", if holding is :sheet(sheet) { sheet.name } else { "{side} {at}" })
    path = side.inside(name) else panic("a bad path")
    if holding is :locked { file_details.chmod(path, 0) }
    if holding is :link {
      io.remove(path)
      file_details.make_symlink("gone", path)
    }
  }
}

// Expects each of these files' lines to end as given, and no folder's line to hide one that has an
// ending.
fn expect_endings(arguments: Str, heading: Str, ending: fn(Str) -> Text) {
  short = lines_under(heading, run_command(arguments).stdout)
  for line in lines_under(heading, run_command("{arguments} --all").stdout) {
    name = line.cut(':').0
    expect line == name + ending(name)
    expect line == name or short.has(line)
  }
}

test "a file under Only has a warning just where a plain version gives it one" (
  stick: Spelled,
  depot: Spelled,
) with scenarios {
  with_folders(() => {
    plant_spellings("stick", stick)
    plant_spellings("depot", depot)
    sides = [("on the stick", depot, "at the depot"), ("at the depot", stick, "on the stick")]
    for (here, others, there) in sides {
      expect_endings("stick depot", "Only {here}", name => {
        (_, family) = spellings.first_where(each => each.0 == name) else panic("a stray name")
        for at, (other, its_family) in spellings {
          if its_family == family and others[at] is not (:nothing | :link) {
            return ": may be the same file as {other} {there}"
          }
        }

        ""
      })
    }
  })
}

const sheets: List<(Text, Text)> = [
  ("a.txt", "tides\n"),
  ("b.txt", "tides\n"),
  ("c.txt", "tides\n"),
  ("d.txt", "buoy 4\n"),
  ("e.txt", "buoy 5\n"),
  ("f.txt", ""),
  ("g.txt", ""),
  ("old/x.txt", "buoy 6\n"),
  ("old/y.txt", "buoy 7\n"),
  ("old/z.txt", "tides\n"),
]

// All of the sheets are remembered, and then each side keeps just these.
fn expect_after_keeping(on_stick: [Text], at_depot: [Text], sections: Str) {
  with_folders(() => {
    for (name, text) in sheets {
      put_both(name, text)
      if on_stick.has(name) { write_file("stick2/{name}", text) }
      if at_depot.has(name) { write_file("depot2/{name}", text) }
    }

    expect run_command("stick depot --remember crew.rec")
      == CommandResult { stdout: "10 remembered, 0 not in step.\n" }
    expect_report("stick2 depot2 --since crew.rec", sections)
  })
}

test "where each side removed a different duplicate, both lines say so" with scenarios {
  expect_after_keeping(["b.txt", "c.txt", "d.txt", "f.txt"], ["a.txt", "e.txt", "g.txt"], """
    Removed from the stick
      a.txt: the stick kept these contents as b.txt, which the depot removed
      e.txt
      g.txt

    Removed from the depot
      b.txt: the depot kept these contents as a.txt, which the stick removed
      c.txt: the depot kept these contents as a.txt, which the stick removed
      d.txt
      f.txt

    3 removed from the stick, 4 removed from the depot.
    """)
}

test "a folder's line doesn't hide a file whose duplicate the other side removed" with scenarios {
  expect_after_keeping(["b.txt", "old/x.txt", "old/y.txt", "old/z.txt"], ["a.txt"], """
    Removed from the stick
      a.txt: the stick kept these contents as b.txt, which the depot removed

    Removed from the depot
      b.txt: the depot kept these contents as a.txt, which the stick removed
      old/x.txt
      old/y.txt
      old/z.txt: the depot kept these contents as a.txt, which the stick removed

    1 removed from the stick, 4 removed from the depot.
    """)
}

test "duplicates that are all under one heading get no warning" with scenarios {
  expect_after_keeping(["a.txt", "b.txt", "old/x.txt", "old/y.txt", "old/z.txt"], ["d.txt"], """
    Removed from the stick
      d.txt

    Removed from the depot
      a.txt
      b.txt
      old/ (3 files)

    1 removed from the stick, 5 removed from the depot.
    """)
}

// What has become of one of the `sheets` since it was remembered.
type Keeping = both_keep | stick_keeps | depot_keeps | neither_keeps | stick_changes | depot_changes

test "a removed file has a warning just where a plain version gives it one" (
  contents: [Sheet; 10],
  keepings: [Keeping; 10],
) with scenarios {
  with_folders(() => {
    var text_of = Map<Text, Text>()
    for at, (name, _) in sheets {
      text_of[name] = if contents[at] is :blank { "" } else { contents[at].name }
      put_both(name, text_of[name])
    }

    expect run_command("stick depot --remember crew.rec").exit_code == 0

    for side in ["stick2", "depot2"] { io.make_folders("./{side}") }
    for at, (name, _) in sheets {
      text = text_of[name]
      match keepings[at] {
        :both_keep => for side in ["stick2", "depot2"] { write_file("{side}/{name}", text) }
        :stick_keeps => write_file("stick2/{name}", text)
        :depot_keeps => write_file("depot2/{name}", text)
        :neither_keeps => {}
        :stick_changes => write_file("stick2/{name}", "crew")
        :depot_changes => write_file("depot2/{name}", "shed")
      }
    }

    arguments = "stick2 depot2 --since crew.rec"
    printed = run_command("{arguments} --all").stdout
    for (here, there) in [("stick", "depot"), ("depot", "stick")] {
      others = lines_under("Removed from the {there}", printed).map(line => "{line.cut(':').0}")
      expect_endings(arguments, "Removed from the {here}", name => {
        if text_of[name] == "" { return "" }
        other = others.first_where(each => text_of[each] == text_of[name]) else return ""
        ": the {here} kept these contents as {other}, which the {there} removed"
      })
    }
  })
}
