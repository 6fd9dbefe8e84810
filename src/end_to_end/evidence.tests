// Which files show an offset, and what the report says of them.
import file_details
import server/scenarios { CommandResult, run_command, write_file }
import /src/main { with_folders }
import ./files { put, put_edited, put_identical }
import ./reports { no_offsets }

test "empty files show no offset" with scenarios {
  with_folders(() => {
    for side in ["stick", "depot"] { write_file("{side}/a.txt", "") }
    expect run_command("stick depot --min-files 1 --all")
      == CommandResult { stdout: "{no_offsets}\nIdentical\n  a.txt\n\n1 identical.\n" }

    for side in ["stick", "depot"] {
      for name in ["b.txt", "c.txt"] { write_file("{side}/{name}", "") }
    }

    expect run_command("stick depot") == CommandResult { stdout: "{no_offsets}\n3 identical.\n" }
  })
}

test "files that are on one side only show no offset" with scenarios {
  with_folders(() => {
    write_file("stick/north/07.txt", "lamp replaced\n")
    write_file("depot/south/09.txt", "chain worn\n")
    expect run_command("stick depot") == CommandResult {
      exit_code: 1,
      stdout: "{no_offsets}\nOnly on the stick\n  north/07.txt\n\n"
        + "Only at the depot\n  south/09.txt\n\n1 only on the stick, 1 only at the depot.\n",
    }
  })
}

test "several copies of a form, under other names, show no offset" with scenarios {
  with_folders(() => {
    for path in ["stick/a.txt", "stick/b.txt", "depot/c.txt"] { write_file(path, "blank sheet\n") }
    expect run_command("stick depot --min-files 1") == CommandResult {
      exit_code: 1,
      stdout: "{no_offsets}\nOnly on the stick\n  a.txt\n  b.txt\n\n"
        + "Only at the depot\n  c.txt\n\n2 only on the stick, 1 only at the depot.\n",
    }
  })
}

test "a renamed file is identical, and is evidence" with scenarios {
  with_folders(() => {
    put("stick/SHEET.TXT", "sheet", "07-01T11:00:00")
    put("depot/sheet.txt", "sheet", "07-01T10:00:00")
    result = run_command("stick depot --min-files 1")
    expect result.exit_code == 1 and result.stdout.contains("+1h: adopted")
    expect result.stdout.ends_with("at the depot\n  SHEET.TXT -> sheet.txt\n\n1 renamed.\n")
  })
}

test "identical files from before 1981 show no offset" with scenarios {
  with_folders(() => {
    for n in 1..=3 {
      put_identical("{n}", "1980-01-01T00:00:00", "1980-01-01T00:00:00")
    }

    put_edited("lamp", "07-04T12:00:00", "07-04T10:00:00")
    printed = run_command("stick depot").stdout
    expect printed.starts_with("{no_offsets}\n")
    expect printed.ends_with("\n1 unclear, 3 identical.\n")
  })
}

test "hard links don't make enough files" with scenarios {
  with_folders(() => {
    for name in ["a", "b", "c"] { put("stick/{name}", "same", "07-01T11:00:00") }
    put("depot/a", "same", "07-01T10:00:00")
    for name in ["b", "c"] { file_details.make_hard_link("depot/a", "depot/{name}") }
    put_edited("lamp", "07-10T11:10:00", "07-10T10:20:00")
    expect run_command("stick depot").stdout.contains("not counted again, as hard links: b, c\n")
    expect run_command("stick depot").stdout.contains("lamp: no offset is adopted")
    expect run_command("stick depot --min-files 1").stdout.contains("lamp: the depot's edit")
  })
}

test "hard links don't raise the support that an irregular offset needs" with scenarios {
  with_folders(() => {
    for n in 1..=3 { put_identical("{n}", "07-0{n}T10:07:14", "07-0{n}T10:00:01") }
    for n in 1..=60 {
      file_details.make_hard_link("stick/1", "stick/link{n}")
      file_details.make_hard_link("depot/1", "depot/link{n}")
    }

    put_edited("lamp", "07-04T12:00:00", "07-04T10:00:00")
    printed = run_command("stick depot").stdout
    expect printed.contains("about +7m 13s: adopted, 3 separate files (3 needed)")
    expect printed.contains("lamp: the stick's edit is later")
  })
}

test "a file counts once if it has one link on the stick and another at the depot" with scenarios {
  with_folders(() => {
    put_identical("other", "07-02T11:00:00", "07-02T10:00:00")
    for name in ["sheet", "b"] { put("stick/{name}", "same", "07-01T11:00:00") }
    for name in ["sheet", "a"] { put("depot/{name}", "same", "07-01T10:00:00") }
    file_details.make_hard_link("stick/sheet", "stick/a")
    file_details.make_hard_link("depot/sheet", "depot/b")
    expect run_command("stick depot").stdout.contains("+1h: not adopted, 2 separate files")
  })
}

test "the report shows an irregular offset, and an edit that it doesn't reach" with scenarios {
  with_folders(() => {
    put_identical("first", "01-01T10:07:12", "01-01T10:00:00.001")
    put_identical("batch", "01-01T10:07:32", "01-01T10:00:20.001")
    put_identical("second", "01-02T10:07:14", "01-02T10:00:01.501")
    put_identical("third", "01-03T10:07:12", "01-03T10:00:00.501")
    put_edited("lamp", "07-01T10:37:12", "07-01T10:00:00.001")
    expect run_command("stick depot").stdout == """
      Clock offsets (how far the stick's times are ahead of the depot's)
        about +7m 12s: adopted, 3 separate files (3 needed)
          2026-01-01 to 2026-01-03: first, second, third
          not counted again, as hard links or one batch: batch
          3 times rounded to even seconds on the stick

      Different, but neither can be called newer
        lamp: rival offsets could reverse the order
          stick 2026-07-01 10:37:12 UTC, depot 2026-07-01 10:00:00.001 UTC
          with offset about +7m 12s (3 files, 2026-01-01 to 2026-01-03): the stick's edit is later by 29m 55s to 30m 5s
          with offset -52m 50s to +1h 7m 14s (no adopted offset was seen in this season): either edit may be later

      1 unclear, 4 identical.

      """
  })
}

test "under an irregular offset, only the times that were rounded are said to be" with scenarios {
  with_folders(() => {
    for n in 1..=4 {
      on_stick = if n < 4 { "10:07:12" } else { "10:07:13.123456789" }
      put_identical("{n}", "07-0{n}T{on_stick}", "07-0{n}T10:00:00.123456789")
    }

    expect run_command("stick depot").stdout.lines().filter(line => line.contains("rounded"))
      == ["    3 times rounded to even seconds on the stick"]
  })
}

test "long lists of evidence are cut short, unless all is asked for" with scenarios {
  with_folders(() => {
    for n in 1..=6 {
      put_identical("same{n}", "07-0{n}T10:00:00", "07-0{n}T10:00:00")
      put_identical("rival{n}", "07-0{n}T1{n}:00:00", "07-0{n}T10:00:00")
    }

    put_edited("lamp", "07-03T12:30:00", "07-03T10:00:00")
    short = run_command("stick depot").stdout
    expect short.contains(": same1, same2, same3, same4 and 2 more\n")
    expect short.contains("  and 2 more with too little support\n")
    expect short.contains("with offset +0s") and short.contains("with offset +6h")
    expect short.contains("    and 5 more between those\n")

    long = run_command("stick depot --all").stdout
    expect long.contains("rival6: stick 2026-07-06 16:00:00 UTC, depot 2026-07-06 10:00:00 UTC\n")
  })
}
