// Files that were copied without their times, which can withhold a verdict but never give one.
import server/scenarios { run_command }
import /src/main { with_folders }
import ./files { put_edited, put_identical, put_july, put_shifted }

test "a stale file doesn't win by being copied without its time" with scenarios {
  with_folders(() => {
    for n in 1..=3 { put_identical("{n}", "09-01T08:07:0{n}", "07-0{n}T10:00:00") }
    put_edited("stale", "09-01T08:07:04", "08-01T10:00:00")
    put_edited("fresh", "09-03T08:00:00", "08-01T10:00:00")
    printed = run_command("stick depot").stdout
    expect printed.contains("stale: its time on the stick seems to be that of a copy")
    expect printed.contains("fresh: the stick's edit is later")
    expect printed.ends_with("1 newer on the stick, 1 unclear, 3 identical.\n")
  })
}

test "one file shows a copy, if it's certain which side got the new time" with scenarios {
  with_folders(() => {
    put_july()
    put_identical("copied", "07-10T16:00:00", "07-04T09:13:27")
    put_edited("bell", "07-10T16:00:02", "07-08T10:00:00")
    put_edited("chain", "07-10T16:01:00", "07-08T10:00:00")
    put_edited("lamp", "07-10T16:01:02", "07-08T10:00:00")
    printed = run_command("stick depot").stdout
    expect printed.contains("bell: its time on the stick seems to be that of a copy")
    expect printed.contains("chain: its time on the stick seems to be that of a copy")
    expect printed.contains("lamp: the stick's edit is later")
    expect printed.ends_with("\n1 newer on the stick, 2 unclear, 4 identical.\n")
  })
}

test "one file shows no copy, if the offset decides which side got the new time" with scenarios {
  with_folders(() => {
    put_july()
    put_identical("copied", "07-04T09:40:10", "07-04T08:00:00")
    put_edited("lamp", "07-06T12:00:00", "07-04T08:00:00")
    expect run_command("stick depot").stdout.ends_with("\n1 newer on the stick, 4 identical.\n")
  })
}

test "a depot that was restored without its times doesn't win" with scenarios {
  with_folders(() => {
    for n in 1..=3 { put_identical("{n}", "07-0{n}T10:00:00", "09-01T08:07:0{n}") }
    put_edited("stale", "08-01T10:00:00", "09-01T08:07:04")
    expect run_command("stick depot").stdout.ends_with("""
      Different, but neither can be called newer
        stale: its time at the depot seems to be that of a copy, not an edit
          stick 2026-08-01 10:00:00 UTC, depot 2026-09-01 08:07:04 UTC
          identical files were given new times at the depot within a minute of it

      1 unclear, 3 identical.

      """)
  })
}

test "no side is blamed for a copy, if the offset decides which got the new times" with scenarios {
  with_folders(() => {
    for n in 1..=3 { put_identical("{n}", "07-01T14:07:20", "07-01T09:00:00") }
    put_edited("lamp", "07-08T12:00:00", "07-01T09:00:00")
    expect run_command("stick depot").stdout.ends_with("""
      Different, but neither can be called newer
        lamp: its time at the depot may be a copy's, not an edit's
          stick 2026-07-08 12:00:00 UTC, depot 2026-07-01 09:00:00 UTC
          identical files within a minute of it got new times on one side or the other

      1 unclear, 3 identical.

      """)
  })
}

test "a copy is still spotted when one file is enough for an offset" with scenarios {
  with_folders(() => {
    for n in 1..=3 { put_identical("{n}", "09-01T08:07:0{n}", "07-0{n}T10:00:00") }
    put_edited("stale", "09-01T08:07:04", "06-01T10:00:00")
    expect run_command("stick depot --min-files 1").stdout
      .contains("stale: its time on the stick may be a copy's")
  })
}

test "asking for more files doesn't hide a copy" with scenarios {
  with_folders(() => {
    for n in 1..=8 { put_identical("{n}", "09-01T08:07:0{n}", "07-0{n}T10:00:00") }
    put_edited("stale", "09-01T08:07:09", "08-01T10:00:00")
    expect run_command("stick depot --min-files 10").stdout
      .ends_with("within a minute of it\n\n1 unclear, 8 identical.\n")
  })
}

// 240 sheets that were saved together are copied without their times, one a second, from `start`
// past 13:00 that day. The next day, the side that they went to makes the later edit of x.
fn put_slow_copy(to_stick: Bool, start: Duration) {
  for n in 0..240 {
    at = start.seconds() + n / 2 * 2
    saved = "07-06T09:00:20.3"
    copied = "07-06T{13 + at / 3600}:{(at / 60 % 60).zero_pad(2)}:{(at % 60).zero_pad(2)}"
    if to_stick { put_identical("{n}", copied, saved) } else { put_identical("{n}", saved, copied) }
  }

  (early, late) = ("07-07T10:00:00", "07-07T12:00:00")
  if to_stick { put_edited("x", late, early) } else { put_edited("x", early, late) }
}

test "a slow copy doesn't invent a time zone" with scenarios {
  with_folders(() => {
    (to_stick, shift) = each((true, "+5h"), (false, "-5h"))
    put_slow_copy(to_stick, start: 58m)
    printed = run_command("stick depot").stdout
    expect printed.contains("  {shift}: not adopted, 1 separate file (3 needed)\n")
    expect printed.contains("    2026-07-06: 140\n")
    expect printed.contains(
      "    not counted again, as a copy may have stamped them: 141, 142, 143\n"
    )
    expect printed.ends_with("\n1 unclear, 240 identical.\n")
  })
}

fn put_month_before_the_copy() {
  put_shifted(0, List.filled_by(25, n => "06-{(6 + n).zero_pad(2)}"))
  put_shifted(0, List.filled_by(5, n => "07-0{1 + n}"))
}

test "the offset that a slow copy shows by chance can still withhold a verdict" with scenarios {
  with_folders(() => {
    put_month_before_the_copy()
    put_slow_copy(to_stick: true, start: 58m)
    printed = run_command("stick depot").stdout
    expect printed.contains("  +0s: adopted, 30 separate files (3 needed)\n")
    expect printed.ends_with("""
      Different, but neither can be called newer
        x: rival offsets could reverse the order
          stick 2026-07-07 12:00:00 UTC, depot 2026-07-07 10:00:00 UTC
          with offset +0s (30 files, 2026-06-06 to 2026-07-05): the stick's edit is later by 1h 59m 56s to 2h 4s
          with offset +5h (not adopted, 1 file, 2026-07-06): the depot's edit is later by 2h 59m 56s to 3h 4s

      1 unclear, 270 identical.

      """)
  })
}

test "files that aren't counted, as a copy may have stamped them, can withhold a verdict"
    with scenarios {
  with_folders(() => {
    put_shifted(0, List.filled_by(8, n => "0{n + 1}-15"))

    // The crew's clock really is an hour ahead, but each time that they saved they touched a file.
    for day in ["02-02", "08-02", "08-03"] {
      put_shifted(1, [day])
      put_identical("touched {day}", "{day}T11:00:20", "01-01T09:13:27")
    }

    put_edited("may", "05-04T11:10:00", "05-04T10:20:00")
    put_edited("august", "08-04T11:10:00", "08-04T10:20:00")
    printed = run_command("stick depot").stdout
    expect printed.contains(
      "  +1h: not adopted, 1 separate file (3 needed)\n    2026-02-02: 02-02+1\n"
    )
    expect printed.ends_with("""
      Different, but neither can be called newer
        august: rival offsets could reverse the order
          stick 2026-08-04 11:10:00 UTC, depot 2026-08-04 10:20:00 UTC
          with offset +0s (8 files, 2026-01-15 to 2026-08-15): the stick's edit is later by 49m 56s to 50m 4s
          with offset +1h (files that may be a copy's, 2026-08-02 to 2026-08-03): the depot's edit is later by 9m 56s to 10m 4s

      1 newer on the stick, 1 unclear, 14 identical.

      """)
  })
}

test "a slow copy that misses every quarter hour withholds no verdict" with scenarios {
  with_folders(() => {
    put_month_before_the_copy()
    put_slow_copy(to_stick: true, start: 63m)
    expect run_command("stick depot").stdout.ends_with("\n1 newer on the stick, 270 identical.\n")
  })
}

test "a copy to one side takes no support from files whose later time is on the other"
    with scenarios {
  with_folders(() => {
    for n in 1..=3 { put_identical("{n}", "07-01T11:00:00", "07-01T10:00:01") }
    put_identical("copied", "07-01T11:00:00", "07-03T09:13:27")
    put_edited("lamp", "07-04T11:10:00", "07-04T10:20:00")
    printed = run_command("stick depot").stdout
    expect printed.contains("  +1h: adopted, 3 separate files (3 needed)\n")
    expect printed.ends_with("\n1 newer at the depot, 4 identical.\n")
  })
}
