// What --since says of the files that changed while the stick was away.
import file_details
import io
import server/scenarios { CommandResult, run_command, write_file }
import /src/main { after_remembering, with_folders }
import ./files { put, put_both, put_edited, snapshot }
import ./reports { entries_in, expect_report, no_offsets, since }

test "a record says who changed each file, over two trips and under other mounts" with scenarios {
  with_folders(() => {
    for at, name in ["a.txt", "b.txt", "north/c.txt", "d.txt", "e.txt"] {
      put_both(name, "buoy {at + 1}\n")
    }

    put_both("blank.txt", "")
    write_file("stick/f.txt", "buoy 6\n")
    write_file("depot/f.txt", "buoy 6, moved\n")
    expect run_command("stick depot --remember crew.rec")
      == CommandResult { exit_code: 1, stdout: "6 remembered, 1 not in step.\n" }

    write_file("stick2/a.txt", "buoy 1\nlamp replaced\n")
    write_file("depot2/a.txt", "buoy 1\n")
    write_file("stick2/b.txt", "buoy 2\n")
    write_file("depot2/b.txt", "buoy 9\n")
    write_file("stick2/north/c.txt", "buoy 3\n")
    write_file("depot2/d.txt", "buoy 4\n")
    write_file("stick2/e.txt", "buoy 5\nchain worn\n")
    write_file("stick2/f.txt", "buoy 6\n")
    before = snapshot()
    expect run_command("stick2 depot2 --since crew.rec") == CommandResult {
      exit_code: 1,
      stdout: """
        {no_offsets}
        Changed on both sides
          e.txt: changed on the stick, removed from the depot

        Changed only on the stick
          a.txt

        Changed only at the depot
          b.txt

        Removed from the stick
          d.txt

        Removed from the depot
          north/c.txt

        Only on the stick
          f.txt

        1 changed on both sides, 1 changed only on the stick, 1 changed only at the depot, 1 removed from the stick, 1 removed from the depot, 1 only on the stick.

        """,
    }

    expect snapshot() == before
    expect run_command("stick2 depot2 --remember crew.rec")
      == CommandResult { exit_code: 1, stdout: "0 remembered, 6 not in step.\n" }

    write_file("stick3/a.txt", "buoy 1\n")
    write_file("depot3/a.txt", "buoy 1\nrepainted\n")
    write_file("stick3/blank.txt", "")
    write_file("depot3/e.txt", "buoy 5\nsunk\n")
    expect run_command("stick3 depot3 --since crew.rec") == CommandResult {
      exit_code: 1,
      stdout: """
        {no_offsets}
        Changed on both sides
          e.txt: changed at the depot, removed from the stick

        Changed only at the depot
          a.txt

        Only on the stick
          blank.txt

        1 changed on both sides, 1 changed only at the depot, 1 only on the stick.

        """,
    }
  })
}

test "a file that changed on both sides keeps its verdict and evidence" with scenarios {
  after_remembering(() => {
    put_edited("a.txt", "07-04T11:10:00", "07-04T10:20:00")
    expect since().exit_code == 1 and since().stdout.ends_with("""
      Changed on both sides
        a.txt: the depot's edit is later by 9m 56s to 10m 4s
          stick 2026-07-04 11:10:00 UTC, depot 2026-07-04 10:20:00 UTC
          offset +1h (3 files, 2026-07-01 to 2026-07-03)

      1 changed on both sides, 3 identical.

      """)
  })
}

test "a change on one side needs no clock, nor a new size or time" with scenarios {
  after_remembering(() => {
    put("stick/a.txt", "A.TXT", each("1980-01-01T00:00:00", "07-03T13:00:00", "07-04T11:00:00"))
    expect since().exit_code == 1
      and since().stdout.ends_with(
        "\nChanged only on the stick\n  a.txt\n\n1 changed only on the stick, 3 identical.\n"
      )
  })
}

test "a changed copy on the stick that the times call older may have been put back" with scenarios {
  after_remembering(() => {
    put("stick/a.txt", "lamp", "06-20T11:00:00")
    expect since().exit_code == 1 and since().stdout.ends_with("""
      Different, but neither can be called newer
        a.txt: an old copy may have been put back on the stick
          stick 2026-06-20 11:00:00 UTC, depot 2026-07-03 12:00:00 UTC
          only the stick's copy has changed, but the times call it the older

      1 unclear, 3 identical.

      """)
  })
}

test "a changed copy at the depot that the times call older may have been put back" with scenarios {
  after_remembering(() => {
    put("depot/a.txt", "lamp", "07-03T11:59:50")
    expect since().stdout.contains("  a.txt: an old copy may have been put back at the depot\n")
    expect since().stdout.ends_with("\n1 unclear, 3 identical.\n")

    // This is too close to call, so the times don't object.
    put("depot/a.txt", "lamp", "07-03T11:59:52")
    expect since().stdout.ends_with("\n1 changed only at the depot, 3 identical.\n")
  })
}

test "the same change on both sides is identical, and can be remembered" with scenarios {
  after_remembering(() => {
    put("stick/a.txt", "lamp", "07-04T11:00:00")
    put("depot/a.txt", "lamp", "07-04T10:00:00")
    expect since().exit_code == 0 and since().stdout.ends_with("\n\n4 identical.\n")
    expect run_command("stick depot --remember crew.rec").exit_code == 0

    put("depot/a.txt", "bell", "07-05T10:00:00")
    expect since().stdout.ends_with(
      "\nChanged only at the depot\n  a.txt\n\n1 changed only at the depot, 3 identical.\n"
    )
  })
}

test "the files that changed on both sides are in order of name" with scenarios {
  after_remembering(() => {
    for name in ["a.txt", "july2"] { put_edited(name, "07-04T11:10:00", "07-04T10:20:00") }
    write_file("stick/july1", "crew")
    io.remove("depot/july1")
    expect entries_in(since().stdout)
      == ["a.txt", "july1", "july2"].map(name => "Changed on both sides: {name}")
  })
}

test "a record doesn't change what's said of a renamed file, or of one out of sight"
    with scenarios {
  after_remembering(() => {
    put_both("north/b", "bell")
    expect run_command("stick depot --remember crew.rec").exit_code == 0
    io.rename("stick/a.txt", "stick/A.TXT")
    io.remove("depot/july1")
    io.make_folders("depot/july1")
    file_details.chmod("stick/north", 0)
    expect since() == run_command("stick depot")
    expect since().stdout.ends_with("\n1 renamed, 3 not compared, 2 identical.\n")
  })
}

test "a renamed pair isn't recorded, so its file isn't later called removed" with scenarios {
  with_folders(() => {
    for side in ["stick", "depot", "stick2"] { write_file("{side}/a.txt", "buoy 1\n") }
    for path in ["stick/new.txt", "depot/old.txt", "stick2/new.txt"] {
      write_file(path, "buoy 2\n")
    }

    write_file("depot2/A.TXT", "buoy 1, repainted\n")
    expect run_command("stick depot --remember crew.rec")
      == CommandResult { exit_code: 1, stdout: "1 remembered, 1 not in step.\n" }
    expect_report(
      "stick2 depot2 --since crew.rec",
      """
        Removed from the depot
          a.txt

        Only on the stick
          new.txt

        Only at the depot
          A.TXT: may be the same file as a.txt on the stick

        1 removed from the depot, 1 only on the stick, 1 only at the depot.
        """,
    )
  })
}

test "a recorded file that's on one side and can't be read isn't called removed" with scenarios {
  after_remembering(() => {
    io.remove("depot/a.txt")
    file_details.chmod("stick/a.txt", 0)
    expect since().exit_code == 2 and since().stdout.ends_with("""
      Not compared
        a.txt: can't read stick/a.txt: access is denied

      1 not compared, 3 identical.

      """)
  })
}
