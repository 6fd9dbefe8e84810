// These tests run the real main on a simulated machine.
import file_details
import server/scenarios { CommandResult, run_command, write_file }
import ./end_to_end/files { put_both, put_edited, put_identical, put_july, put_shifted, put_summer }
import ./end_to_end/reports { expect_report }

pub fn with_folders(scene: fn()) {
  scenarios.run(main, autostart: false, () => {
    io.make_folders("stick")
    io.make_folders("depot")
    scene()
  })
}

// The stick is an hour ahead, and a.txt is among the four files that are remembered.
pub fn after_remembering(scene: fn()) {
  with_folders(() => {
    put_july()
    put_identical("a.txt", "07-03T13:00:00", "07-03T12:00:00")
    expect run_command("stick depot --remember crew.rec").stdout == "4 remembered, 0 not in step.\n"
    scene()
  })
}

test "each kind of file has its place in the report" with scenarios {
  with_folders(() => {
    put_summer()
    put_edited("chain", "07-10T11:30:00", "07-10T10:20:00.001")
    put_edited("lamp", "07-10T11:10:00", "07-10T10:20:00.001")
    put_edited("sinker", "07-10T11:20:00", "07-10T10:20:01.001")
    write_file("stick/new", "1")
    write_file("depot/old", "2")
    file_details.make_symlink("old", "depot/link")
    expect run_command("stick depot") == CommandResult {
      exit_code: 1,
      stdout: """
        Clock offsets (how far the stick's times are ahead of the depot's)
          +1h: adopted, 3 separate files (3 needed)
            2026-06-01 to 2026-08-01: june, july, august
            3 times rounded down to even seconds on the stick

        Newer on the stick
          chain: the stick's edit is later by 9m 57s to 10m 2s
            stick 2026-07-10 11:30:00 UTC, depot 2026-07-10 10:20:00.001 UTC
            offset +1h (3 files, 2026-06-01 to 2026-08-01)

        Newer at the depot
          lamp: the depot's edit is later by 9m 58s to 10m 3s
            stick 2026-07-10 11:10:00 UTC, depot 2026-07-10 10:20:00.001 UTC
            offset +1h (3 files, 2026-06-01 to 2026-08-01)

        Different, but neither can be called newer
          sinker: the corrected times are equal, or within rounding
            stick 2026-07-10 11:20:00 UTC, depot 2026-07-10 10:20:01.001 UTC
            offset +1h (3 files, 2026-06-01 to 2026-08-01)

        Only on the stick
          new

        Only at the depot
          old

        Not compared
          link: it isn't a regular file at the depot

        1 newer on the stick, 1 newer at the depot, 1 unclear, 1 only on the stick, 1 only at the depot, 1 not compared, 3 identical.

        """,
    }
  })
}

test "the report shows what each rival offset would mean" with scenarios {
  with_folders(() => {
    put_summer()
    put_identical("november", "11-01T10:00:00", "11-01T10:00:00")
    put_identical("touched", "12-05T10:07:13", "11-01T10:00:00")
    put_edited("lamp", "09-01T10:30:00.001", "09-01T10:00:00.001")
    expect run_command("stick depot").stdout == """
      Clock offsets (how far the stick's times are ahead of the depot's)
        +0s: not adopted, 1 separate file (3 needed)
          2026-11-01: november
        +1h: adopted, 3 separate files (3 needed)
          2026-06-01 to 2026-08-01: june, july, august
          3 times rounded down to even seconds on the stick
        ignored, as probably touched or copied without their times: touched

      Different, but neither can be called newer
        lamp: rival offsets could reverse the order
          stick 2026-09-01 10:30:00.001 UTC, depot 2026-09-01 10:00:00.001 UTC
          with offset +1h (3 files, 2026-06-01 to 2026-08-01): the depot's edit is later by 30m
          with offset +0s (not adopted, 1 file, 2026-11-01): the stick's edit is later by 30m

      1 unclear, 5 identical.

      """
  })
}

test "after summer's last file, winter may be back, though the depot keeps UTC" with scenarios {
  with_folders(() => {
    for n in 1..=3 {
      put_identical("winter{n}", "0{n}-10T10:00:00", "0{n}-10T10:00:00")
      put_identical("summer{n}", "10-1{n}T11:00:00", "10-1{n}T10:00:00")
    }

    // The crew's clock has gone back, so their edit is 20 minutes after the depot's.
    put_edited("lamp", "11-10T10:20:00", "11-10T10:00:00")
    expect run_command("stick depot").stdout.ends_with("""
      Different, but neither can be called newer
        lamp: rival offsets could reverse the order
          stick 2026-11-10 10:20:00 UTC, depot 2026-11-10 10:00:00 UTC
          with offset +1h (3 files, 2026-10-11 to 2026-10-13): the depot's edit is later by 39m 56s to 40m 4s
          with offset +0s (3 files in another season, which may be back): the stick's edit is later by 19m 56s to 20m 4s

      1 unclear, 6 identical.

      """)
  })
}

// Each day gets an edit that's newer on the stick under +0s, and at the depot under +1h.
fn put_close_edits(days: [Text]) {
  for day in days { put_edited(day, "{day}T11:10:00", "{day}T10:20:00") }
}

fn report_in_london() -> Text {
  run_command("TZ=GMT0BST,M3.5.0/1,M10.5.0 stick depot").stdout
}

test "an adopted offset is a rival for 45 days after its files" with scenarios {
  with_folders(() => {
    put_shifted(1, ["07-01", "07-02", "07-03"])
    put_shifted(0, ["07-04", "07-05", "07-06"])
    put_close_edits(["07-07", "08-16", "08-19"])
    printed = report_in_london()
    expect printed.contains("""
        07-07: rival offsets could reverse the order
          stick 2026-07-07 12:10:00 BST, depot 2026-07-07 11:20:00 BST
          with offset +0s (3 files, 2026-07-04 to 2026-07-06): the stick's edit is later by 49m 56s to 50m 4s
          with offset +1h (3 files, 2026-07-01 to 2026-07-03): the depot's edit is later by 9m 56s to 10m 4s
        08-16: rival offsets could reverse the order

      """)
    expect printed.contains("  08-19: the stick's edit is later")
    expect printed.ends_with("\n1 newer on the stick, 2 unclear, 6 identical.\n")
  })
}

test "an adopted offset is a rival before its files too" with scenarios {
  with_folders(() => {
    put_shifted(0, ["07-01", "07-02", "07-03"])
    put_shifted(1, ["07-04", "07-05", "07-06"])
    put_close_edits(["07-02"])
    expect run_command("stick depot").stdout.ends_with("\n1 unclear, 6 identical.\n")
  })
}

test "an adopted offset's files make it no rival past a change of the clocks" with scenarios {
  with_folders(() => {
    put_shifted(1, ["10-20", "10-21", "10-22"])
    put_shifted(0, ["10-27", "10-28", "10-29"])
    put_close_edits(["10-30"])
    expect report_in_london().ends_with("\n1 newer on the stick, 6 identical.\n")
  })
}

test "a clock that was used alongside another is a rival all through that one's season"
    with scenarios {
  with_folders(() => {
    put_shifted(0, List.filled_by(8, n => "0{n + 1}-15"))
    put_shifted(1, ["02-02", "02-03", "02-04", "08-02", "08-03", "08-04"])
    put_close_edits(["05-04"])
    expect run_command("stick depot").stdout.ends_with("""
      Different, but neither can be called newer
        05-04: rival offsets could reverse the order
          stick 2026-05-04 11:10:00 UTC, depot 2026-05-04 10:20:00 UTC
          with offset +0s (8 files, 2026-01-15 to 2026-08-15): the stick's edit is later by 49m 56s to 50m 4s
          with offset +1h (3 files, 2026-02-02 to 2026-02-04, in use alongside another): the depot's edit is later by 9m 56s to 10m 4s

      1 unclear, 14 identical.

      """)
  })
}

// The stick is 1h 5s ahead, which rounding has made look like an hour.
fn put_nearly_an_hour() {
  for n in 1..=3 { put_identical("{n}", "07-0{n}T11:00:02", "07-0{n}T10:00:00") }
}

test "a lead that may be under 6 seconds is too close to call" with scenarios {
  with_folders(() => {
    put_nearly_an_hour()
    for n in [10, 12, 24, 28, 30] { put_edited("sheet{n}", "07-04T11:00:{n}", "07-04T10:00:20") }
    printed = run_command("stick depot").stdout
    for n in [12, 24, 28] {
      expect printed.contains("sheet{n}: the edits are too close to call\n")
    }

    expect printed.contains("sheet30: the stick's edit is later by 6s to 14s\n")
    expect printed.contains("sheet10: the depot's edit is later by 6s to 14s\n")
    expect printed.ends_with(
      "1 newer on the stick, 1 newer at the depot, 3 unclear, 3 identical.\n"
    )
  })
}

test "each rival offset's line needs 6 seconds too" with scenarios {
  with_folders(() => {
    put_nearly_an_hour()
    put_identical("rival", "07-02T10:00:00", "07-02T10:00:00")
    put_edited("bell", "07-04T11:00:24", "07-04T10:00:20")
    put_edited("lamp", "07-04T11:00:12", "07-04T10:00:20")
    expect run_command("stick depot").stdout.ends_with("""
      Different, but neither can be called newer
        bell: the edits are too close to call
          stick 2026-07-04 11:00:24 UTC, depot 2026-07-04 10:00:20 UTC
          with offset +1h (3 files, 2026-07-01 to 2026-07-03): the edits are too close to call
          with offset +0s (not adopted, 1 file, 2026-07-02): the stick's edit is later by 1h to 1h 8s
        lamp: rival offsets could reverse the order
          stick 2026-07-04 11:00:12 UTC, depot 2026-07-04 10:00:20 UTC
          with offset +1h (3 files, 2026-07-01 to 2026-07-03): the edits are too close to call
          with offset +0s (not adopted, 1 file, 2026-07-02): the stick's edit is later by 59m 48s to 59m 56s

      2 unclear, 4 identical.

      """)
  })
}

test "identical files aren't edits, whatever their times" with scenarios {
  with_folders(() => {
    put_identical("a", "12-01T00:00:00", "01-01T10:00:00")
    result = run_command("stick depot --all")
    expect result.exit_code == 0 and result.stdout.ends_with("Identical\n  a\n\n1 identical.\n")
  })
}

test "files aren't paired across names if they're empty, unlike or among several copies"
    with scenarios {
  with_folders(() => {
    for (name, text) in [("a", ""), ("b", "one"), ("c", "form")] {
      write_file("stick/{name}", text)
    }

    for (name, text) in [("d", ""), ("e", "two"), ("f", "form"), ("g", "form")] {
      write_file("depot/{name}", text)
    }

    expect run_command("stick depot").stdout
      .ends_with("3 only on the stick, 4 only at the depot.\n")

    file_details.chmod("depot/e", 0)
    expect run_command("stick depot").stdout.contains("  e: can't read depot/e: access is denied\n")
  })
}

test "a file with a time before 1981 gets no verdict" with scenarios {
  with_folders(() => {
    put_july()
    put_edited("bell", "1980-01-01T00:00:00", "07-04T10:20:00")
    put_edited("chain", "07-04T11:10:00", "1970-01-01T00:00:00")
    put_edited("lamp", "1980-12-31T23:59:59", "07-04T10:20:00")
    put_edited("mast", "1980-01-01T00:00:00", "1970-01-01T00:00:00")
    put_edited("sinker", "1981-01-01T00:00:00", "07-04T10:20:00")
    printed = run_command("stick depot").stdout
    expect printed.contains("sinker: the depot's edit is later")
    expect printed.ends_with("""
      Different, but neither can be called newer
        bell: the stick's time is unknown, as it's before 1981
          stick 1980-01-01 00:00:00 UTC, depot 2026-07-04 10:20:00 UTC
        chain: the depot's time is unknown, as it's before 1981
          stick 2026-07-04 11:10:00 UTC, depot 1970-01-01 00:00:00 UTC
        lamp: the stick's time is unknown, as it's before 1981
          stick 1980-12-31 23:59:59 UTC, depot 2026-07-04 10:20:00 UTC
        mast: both times are unknown, as they're before 1981
          stick 1980-01-01 00:00:00 UTC, depot 1970-01-01 00:00:00 UTC

      1 newer at the depot, 4 unclear, 3 identical.

      """)
  })
}

test "a touched file doesn't end a season, even when one file is enough" with scenarios {
  with_folders(() => {
    put_summer()
    put_identical("touched", "08-16T10:01:17", "08-02T10:00:00")

    // The crew's edit is two days after the depot's.
    put_edited("lamp", "08-20T11:00:00", "08-18T10:00:00")
    printed = run_command("stick depot --min-files 1").stdout
    expect printed.contains("lamp: rival offsets could reverse the order")
    expect printed.contains("offset +1h (3 files, 2026-06-01 to 2026-08-01): the stick's edit is")
  })
}

test "a file that can't be read is named, and the rest are still compared" with scenarios {
  with_folders(() => {
    put_summer()
    file_details.chmod("depot/june", 0)
    result = run_command("stick depot")
    expect result.exit_code == 2
    expect result.stdout.contains("Not compared\n  june: can't read depot/june: access is denied\n")
    expect result.stdout.ends_with("1 not compared, 2 identical.\n")
  })
}

test "the files behind a folder that can't be read aren't called missing" with scenarios {
  with_folders(() => {
    write_file("stick/north/7", "1")
    write_file("depot/north/7", "1")
    file_details.chmod("depot/north", 0)
    result = run_command("stick depot")
    expect result.exit_code == 2
    expect result.stdout.ends_with("""
      Not compared
        north: can't read depot/north: access is denied
        north/7: its folder is a link or can't be read at the depot

      2 not compared.

      """)
  })
}

test "folders that can't be compared are refused" with scenarios {
  with_folders(() => {
    write_file("stick/inner/file", "1")
    for arguments in ["stick stick", "stick stick/inner", "stick/inner stick"] {
      expect run_command(arguments) == CommandResult {
        exit_code: 2,
        stderr: "shiftclock: the folders are the same, or one is inside the other\n",
      }
    }

    expect run_command("stick gone")
      == CommandResult { exit_code: 2, stderr: "shiftclock: \"gone\": no such file or folder\n" }
    expect run_command("stick/inner/file depot").exit_code == 2
  })
}

test "--min-files has to be at least 1" with scenarios {
  with_folders(() => {
    put_both("a.txt", "buoy 1\n")
    result = run_command("stick depot --min-files 0")
    expect result.exit_code == 2 and result.stdout == "" and result.stderr.contains("min-files")
  })
}

test "a file that faces a folder isn't compared, and that folder's files are on one side only"
    with scenarios {
  with_folders(() => {
    write_file("stick/north", "rota\n")
    write_file("depot/north/a.txt", "buoy 1\n")
    expect_report(
      "stick depot",
      """
        Only at the depot
          north/a.txt

        Not compared
          north: it isn't a regular file at the depot

        1 only at the depot, 1 not compared.
        """,
    )
  })
}
