// These tests run the real main on a simulated machine. They cover the command line and the
// report's outline, and end_to_end/ has a file for each other subject.
import file_details
import server/scenarios { CommandResult, run_command, write_file }
import ./end_to_end/files { put_both, put_edited, put_identical, put_july, put_summer }
import ./end_to_end/reports { expect_report }

pub fn with_folders(scene: fn()) {
  scenarios.run(main, autostart: false, () => {
    io.make_folders("stick")
    io.make_folders("depot")
    scene()
  })
}

// The stick is an hour ahead, and a.txt is among the four files that are remembered.
pub fn after_remembering(scene: fn()) {
  with_folders(() => {
    put_july()
    put_identical("a.txt", "07-03T13:00:00", "07-03T12:00:00")
    expect run_command("stick depot --remember crew.rec").stdout == "4 remembered, 0 not in step.\n"
    scene()
  })
}

test "each kind of file has its place in the report" with scenarios {
  with_folders(() => {
    put_summer()
    put_edited("chain", "07-10T11:30:00", "07-10T10:20:00.001")
    put_edited("lamp", "07-10T11:10:00", "07-10T10:20:00.001")
    put_edited("sinker", "07-10T11:20:00", "07-10T10:20:01.001")
    write_file("stick/new", "1")
    write_file("depot/old", "2")
    file_details.make_symlink("old", "depot/link")
    expect run_command("stick depot") == CommandResult {
      exit_code: 1,
      stdout: """
        Clock offsets (how far the stick's times are ahead of the depot's)
          +1h: adopted, 3 separate files (3 needed)
            2026-06-01 to 2026-08-01: june, july, august
            3 times rounded down to even seconds on the stick

        Newer on the stick
          chain: the stick's edit is later by 9m 57s to 10m 2s
            stick 2026-07-10 11:30:00 UTC, depot 2026-07-10 10:20:00.001 UTC
            offset +1h (3 files, 2026-06-01 to 2026-08-01)

        Newer at the depot
          lamp: the depot's edit is later by 9m 58s to 10m 3s
            stick 2026-07-10 11:10:00 UTC, depot 2026-07-10 10:20:00.001 UTC
            offset +1h (3 files, 2026-06-01 to 2026-08-01)

        Different, but neither can be called newer
          sinker: the corrected times are equal, or within rounding
            stick 2026-07-10 11:20:00 UTC, depot 2026-07-10 10:20:01.001 UTC
            offset +1h (3 files, 2026-06-01 to 2026-08-01)

        Only on the stick
          new

        Only at the depot
          old

        Not compared
          link: it isn't a regular file at the depot

        1 newer on the stick, 1 newer at the depot, 1 unclear, 1 only on the stick, 1 only at the depot, 1 not compared, 3 identical.

        """,
    }
  })
}

test "identical files aren't edits, whatever their times" with scenarios {
  with_folders(() => {
    put_identical("a", "12-01T00:00:00", "01-01T10:00:00")
    result = run_command("stick depot --all")
    expect result.exit_code == 0 and result.stdout.ends_with("Identical\n  a\n\n1 identical.\n")
  })
}

test "files aren't paired across names if they're empty, unlike or among several copies"
    with scenarios {
  with_folders(() => {
    for (name, text) in [("a", ""), ("b", "one"), ("c", "form")] {
      write_file("stick/{name}", text)
    }

    for (name, text) in [("d", ""), ("e", "two"), ("f", "form"), ("g", "form")] {
      write_file("depot/{name}", text)
    }

    expect run_command("stick depot").stdout
      .ends_with("3 only on the stick, 4 only at the depot.\n")

    file_details.chmod("depot/e", 0)
    expect run_command("stick depot").stdout.contains("  e: can't read depot/e: access is denied\n")
  })
}

test "a file that can't be read is named, and the rest are still compared" with scenarios {
  with_folders(() => {
    put_summer()
    file_details.chmod("depot/june", 0)
    result = run_command("stick depot")
    expect result.exit_code == 2
    expect result.stdout.contains("Not compared\n  june: can't read depot/june: access is denied\n")
    expect result.stdout.ends_with("1 not compared, 2 identical.\n")
  })
}

test "the files behind a folder that can't be read aren't called missing" with scenarios {
  with_folders(() => {
    write_file("stick/north/7", "1")
    write_file("depot/north/7", "1")
    file_details.chmod("depot/north", 0)
    result = run_command("stick depot")
    expect result.exit_code == 2
    expect result.stdout.ends_with("""
      Not compared
        north: can't read depot/north: access is denied
        north/7: its folder is a link or can't be read at the depot

      2 not compared.

      """)
  })
}

test "folders that can't be compared are refused" with scenarios {
  with_folders(() => {
    write_file("stick/inner/file", "1")
    for arguments in ["stick stick", "stick stick/inner", "stick/inner stick"] {
      expect run_command(arguments) == CommandResult {
        exit_code: 2,
        stderr: "shiftclock: the folders are the same, or one is inside the other\n",
      }
    }

    expect run_command("stick gone")
      == CommandResult { exit_code: 2, stderr: "shiftclock: \"gone\": no such file or folder\n" }
    expect run_command("stick/inner/file depot").exit_code == 2
  })
}

test "--min-files has to be at least 1" with scenarios {
  with_folders(() => {
    put_both("a.txt", "buoy 1\n")
    result = run_command("stick depot --min-files 0")
    expect result.exit_code == 2 and result.stdout == "" and result.stderr.contains("min-files")
  })
}

test "a file that faces a folder isn't compared, and that folder's files are on one side only"
    with scenarios {
  with_folders(() => {
    write_file("stick/north", "rota\n")
    write_file("depot/north/a.txt", "buoy 1\n")
    expect_report(
      "stick depot",
      """
        Only at the depot
          north/a.txt

        Not compared
          north: it isn't a regular file at the depot

        1 only at the depot, 1 not compared.
        """,
    )
  })
}
