// When rival offsets, a short lead or an unknown time withhold a verdict.
import server/scenarios { run_command }
import /src/main { with_folders }
import ./files { put_edited, put_identical, put_july, put_shifted, put_summer }

test "the report shows what each rival offset would mean" with scenarios {
  with_folders(() => {
    put_summer()
    put_identical("november", "11-01T10:00:00", "11-01T10:00:00")
    put_identical("touched", "12-05T10:07:13", "11-01T10:00:00")
    put_edited("lamp", "09-01T10:30:00.001", "09-01T10:00:00.001")
    expect run_command("stick depot").stdout == """
      Clock offsets (how far the stick's times are ahead of the depot's)
        +0s: not adopted, 1 separate file (3 needed)
          2026-11-01: november
        +1h: adopted, 3 separate files (3 needed)
          2026-06-01 to 2026-08-01: june, july, august
          3 times rounded down to even seconds on the stick
        ignored, as probably touched or copied without their times: touched

      Different, but neither can be called newer
        lamp: rival offsets could reverse the order
          stick 2026-09-01 10:30:00.001 UTC, depot 2026-09-01 10:00:00.001 UTC
          with offset +1h (3 files, 2026-06-01 to 2026-08-01): the depot's edit is later by 30m
          with offset +0s (not adopted, 1 file, 2026-11-01): the stick's edit is later by 30m

      1 unclear, 5 identical.

      """
  })
}

test "after summer's last file, winter may be back, though the depot keeps UTC" with scenarios {
  with_folders(() => {
    for n in 1..=3 {
      put_identical("winter{n}", "0{n}-10T10:00:00", "0{n}-10T10:00:00")
      put_identical("summer{n}", "10-1{n}T11:00:00", "10-1{n}T10:00:00")
    }

    // The crew's clock has gone back, so their edit is 20 minutes after the depot's.
    put_edited("lamp", "11-10T10:20:00", "11-10T10:00:00")
    expect run_command("stick depot").stdout.ends_with("""
      Different, but neither can be called newer
        lamp: rival offsets could reverse the order
          stick 2026-11-10 10:20:00 UTC, depot 2026-11-10 10:00:00 UTC
          with offset +1h (3 files, 2026-10-11 to 2026-10-13): the depot's edit is later by 39m 56s to 40m 4s
          with offset +0s (3 files in another season, which may be back): the stick's edit is later by 19m 56s to 20m 4s

      1 unclear, 6 identical.

      """)
  })
}

test "a touched file doesn't end a season, even when one file is enough" with scenarios {
  with_folders(() => {
    put_summer()
    put_identical("touched", "08-16T10:01:17", "08-02T10:00:00")

    // The crew's edit is two days after the depot's.
    put_edited("lamp", "08-20T11:00:00", "08-18T10:00:00")
    printed = run_command("stick depot --min-files 1").stdout
    expect printed.contains("lamp: rival offsets could reverse the order")
    expect printed.contains("offset +1h (3 files, 2026-06-01 to 2026-08-01): the stick's edit is")
  })
}

// Each day gets an edit that's newer on the stick under +0s, and at the depot under +1h.
fn put_close_edits(days: [Text]) {
  for day in days { put_edited(day, "{day}T11:10:00", "{day}T10:20:00") }
}

fn report_in_london() -> Text {
  run_command("TZ=GMT0BST,M3.5.0/1,M10.5.0 stick depot").stdout
}

test "an adopted offset is a rival for 45 days after its files" with scenarios {
  with_folders(() => {
    put_shifted(1, ["07-01", "07-02", "07-03"])
    put_shifted(0, ["07-04", "07-05", "07-06"])
    put_close_edits(["07-07", "08-16", "08-19"])
    printed = report_in_london()
    expect printed.contains("""
        07-07: rival offsets could reverse the order
          stick 2026-07-07 12:10:00 BST, depot 2026-07-07 11:20:00 BST
          with offset +0s (3 files, 2026-07-04 to 2026-07-06): the stick's edit is later by 49m 56s to 50m 4s
          with offset +1h (3 files, 2026-07-01 to 2026-07-03): the depot's edit is later by 9m 56s to 10m 4s
        08-16: rival offsets could reverse the order

      """)
    expect printed.contains("  08-19: the stick's edit is later")
    expect printed.ends_with("\n1 newer on the stick, 2 unclear, 6 identical.\n")
  })
}

test "an adopted offset is a rival before its files" with scenarios {
  with_folders(() => {
    put_shifted(0, ["07-01", "07-02", "07-03"])
    put_shifted(1, ["07-04", "07-05", "07-06"])
    put_close_edits(["07-02"])
    expect run_command("stick depot").stdout.ends_with("\n1 unclear, 6 identical.\n")
  })
}

test "an adopted offset's files make it no rival past a change of the clocks" with scenarios {
  with_folders(() => {
    put_shifted(1, ["10-20", "10-21", "10-22"])
    put_shifted(0, ["10-27", "10-28", "10-29"])
    put_close_edits(["10-30"])
    expect report_in_london().ends_with("\n1 newer on the stick, 6 identical.\n")
  })
}

test "a clock that was used alongside another is a rival all through that one's season"
    with scenarios {
  with_folders(() => {
    put_shifted(0, List.filled_by(8, n => "0{n + 1}-15"))
    put_shifted(1, ["02-02", "02-03", "02-04", "08-02", "08-03", "08-04"])
    put_close_edits(["05-04"])
    expect run_command("stick depot").stdout.ends_with("""
      Different, but neither can be called newer
        05-04: rival offsets could reverse the order
          stick 2026-05-04 11:10:00 UTC, depot 2026-05-04 10:20:00 UTC
          with offset +0s (8 files, 2026-01-15 to 2026-08-15): the stick's edit is later by 49m 56s to 50m 4s
          with offset +1h (3 files, 2026-02-02 to 2026-02-04, in use alongside another): the depot's edit is later by 9m 56s to 10m 4s

      1 unclear, 14 identical.

      """)
  })
}

// The stick is 1h 5s ahead, which rounding has made look like an hour.
fn put_nearly_an_hour() {
  for n in 1..=3 { put_identical("{n}", "07-0{n}T11:00:02", "07-0{n}T10:00:00") }
}

test "a lead that may be under 6 seconds is too close to call" with scenarios {
  with_folders(() => {
    put_nearly_an_hour()
    for n in [10, 12, 24, 28, 30] { put_edited("sheet{n}", "07-04T11:00:{n}", "07-04T10:00:20") }
    printed = run_command("stick depot").stdout
    for n in [12, 24, 28] {
      expect printed.contains("sheet{n}: the edits are too close to call\n")
    }

    expect printed.contains("sheet30: the stick's edit is later by 6s to 14s\n")
    expect printed.contains("sheet10: the depot's edit is later by 6s to 14s\n")
    expect printed.ends_with(
      "1 newer on the stick, 1 newer at the depot, 3 unclear, 3 identical.\n"
    )
  })
}

test "each rival offset's line needs a lead of 6 seconds" with scenarios {
  with_folders(() => {
    put_nearly_an_hour()
    put_identical("rival", "07-02T10:00:00", "07-02T10:00:00")
    put_edited("bell", "07-04T11:00:24", "07-04T10:00:20")
    put_edited("lamp", "07-04T11:00:12", "07-04T10:00:20")
    expect run_command("stick depot").stdout.ends_with("""
      Different, but neither can be called newer
        bell: the edits are too close to call
          stick 2026-07-04 11:00:24 UTC, depot 2026-07-04 10:00:20 UTC
          with offset +1h (3 files, 2026-07-01 to 2026-07-03): the edits are too close to call
          with offset +0s (not adopted, 1 file, 2026-07-02): the stick's edit is later by 1h to 1h 8s
        lamp: rival offsets could reverse the order
          stick 2026-07-04 11:00:12 UTC, depot 2026-07-04 10:00:20 UTC
          with offset +1h (3 files, 2026-07-01 to 2026-07-03): the edits are too close to call
          with offset +0s (not adopted, 1 file, 2026-07-02): the stick's edit is later by 59m 48s to 59m 56s

      2 unclear, 4 identical.

      """)
  })
}

test "a file with a time before 1981 gets no verdict" with scenarios {
  with_folders(() => {
    put_july()
    put_edited("bell", "1980-01-01T00:00:00", "07-04T10:20:00")
    put_edited("chain", "07-04T11:10:00", "1970-01-01T00:00:00")
    put_edited("lamp", "1980-12-31T23:59:59", "07-04T10:20:00")
    put_edited("mast", "1980-01-01T00:00:00", "1970-01-01T00:00:00")
    put_edited("sinker", "1981-01-01T00:00:00", "07-04T10:20:00")
    printed = run_command("stick depot").stdout
    expect printed.contains("sinker: the depot's edit is later")
    expect printed.ends_with("""
      Different, but neither can be called newer
        bell: the stick's time is unknown, as it's before 1981
          stick 1980-01-01 00:00:00 UTC, depot 2026-07-04 10:20:00 UTC
        chain: the depot's time is unknown, as it's before 1981
          stick 2026-07-04 11:10:00 UTC, depot 1970-01-01 00:00:00 UTC
        lamp: the stick's time is unknown, as it's before 1981
          stick 1980-12-31 23:59:59 UTC, depot 2026-07-04 10:20:00 UTC
        mast: both times are unknown, as they're before 1981
          stick 1980-01-01 00:00:00 UTC, depot 1970-01-01 00:00:00 UTC

      1 newer at the depot, 4 unclear, 3 identical.

      """)
  })
}
