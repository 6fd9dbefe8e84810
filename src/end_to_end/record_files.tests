// Saving a record, and refusing a file that can't be used for one.
import file_details
import io
import server/scenarios { CommandResult, check_all_or_nothing, check_concurrent, main_host }
import server/scenarios { read_file_bytes, run_command, write_file }
import /src/main { with_folders }
import /src/records
import ./files { put_both, snapshot }

fn recorded_names(path: Str) -> List<Text> {
  record = records.decode(read_file_bytes(path) else panic("no record")) else panic("a bad record")
  record.digests.keys().sorted()
}

fn refusal(file: Str, reason: Str) -> CommandResult {
  CommandResult { exit_code: 2, stderr: "shiftclock: {file}: {reason}\n" }
}

fn expect_refused(option: Str, file: Str, reason: Str) {
  before = snapshot()
  expect run_command("stick depot {option} {file}") == refusal(file, reason)
  expect snapshot() == before
}

const inside = "a record can't be inside either folder"

test "remembering counts the report's files, and has its exit code" with scenarios {
  with_folders(() => {
    remember = "stick depot --remember crew.rec"
    expect run_command(remember) == CommandResult { stdout: "0 remembered, 0 not in step.\n" }

    put_both("a", "lamp")
    put_both("blank", "")
    expect run_command(remember) == CommandResult { stdout: "2 remembered, 0 not in step.\n" }

    write_file("stick/new name", "bell")
    write_file("depot/old name", "bell")
    file_details.make_symlink("a", "depot/link")
    expect run_command(remember)
      == CommandResult { exit_code: 1, stdout: "2 remembered, 2 not in step.\n" }

    put_both("b", "chain")
    file_details.chmod("depot/a", 0)
    expect run_command(remember)
      == CommandResult { exit_code: 2, stdout: "2 remembered, 3 not in step.\n" }
    expect recorded_names("crew.rec") == ["a", "b", "blank"]
  })
}

test "no record is made inside either folder, even by way of a link" with scenarios {
  with_folders(() => {
    put_both("north/a", "lamp")
    side: Path = each("stick", "depot")
    file_details.make_symlink("{side}/north", "way")
    file_details.make_symlink("{side}/north/crew.rec", "dangling")
    file_details.make_symlink("dangling", "twice")
    file_details.make_symlink("../crew.rec", "{side}/out")
    for file in ["{side}/crew.rec", "{side}/south/crew.rec", "{side}/out"] {
      expect_refused("--remember", file, inside)
    }

    for file in ["way/crew.rec", "way/../crew.rec", "dangling", "twice"] {
      expect_refused("--remember", file, inside)
    }
  })
}

test "a record that has got inside a folder is refused, by any of its names" with scenarios {
  with_folders(() => {
    expect run_command("stick depot --remember crew.rec").exit_code == 0
    side: Path = each("stick", "depot")
    io.copy_file("crew.rec", "{side}/copy")
    file_details.make_symlink("{side}/copy", "soft")
    file_details.make_hard_link("{side}/copy", "hard")
    file_details.make_symlink("../crew.rec", "{side}/out")
    option = each("--remember", "--since")
    for file in ["{side}/copy", "soft", "hard", "{side}/out"] {
      expect_refused(option, file, inside)
    }
  })
}

test "a record may be beside the folders, or behind a link that leads elsewhere" with scenarios {
  with_folders(() => {
    put_both("a", "lamp")
    io.make_folders("depot2")
    file_details.make_symlink("depot2/crew.rec", "link")
    for file in ["stick.rec", "stick/../crew.rec", "link", "link"] {
      expect run_command("stick depot --remember {file}").exit_code == 0
    }

    for file in ["stick.rec", "crew.rec", "depot2/crew.rec"] {
      expect recorded_names(file) == ["a"]
    }
  })
}

test "a file that isn't a whole record is refused" with scenarios {
  with_folders(() => {
    put_both("a", "lamp")
    expect run_command("stick depot --remember crew.rec").exit_code == 0
    saved = io.read("crew.rec")
    io.save("short", saved[..saved.size - 1])
    io.save("damaged", saved.replace("a", "b"))
    write_file("cut", "shiftclock record\ncut")
    write_file("rota.txt", "Monday: north channel\n")
    write_file("blank", "")
    option = each("--remember", "--since")
    for file in ["rota.txt", "blank"] { expect_refused(option, file, "it isn't a record") }
    for file in ["short", "damaged", "cut"] {
      expect_refused(option, file, "the record is cut short or damaged")
    }
  })
}

test "a save that fails exits with 2, and leaves the old record" with scenarios {
  with_folders(() => {
    put_both("a", "lamp")
    expect run_command("stick depot --remember gone/crew.rec")
      == refusal(`"gone/crew.rec"`, "no such file or folder")
    expect run_command("stick depot --remember crew.rec").exit_code == 0

    put_both("b", "bell")
    main_host().edit_disk((edit disk) => { disk.free_bytes = 0 })
    result = run_command("stick depot --remember crew.rec")
    expect result.exit_code == 2 and result.stdout == "" and result.stderr.contains("crew.rec")
    expect recorded_names("crew.rec") == ["a"]
  })
}

test "whatever fails, the record is the old one or the new one" with scenarios {
  with_folders(() => {
    put_both("a", "lamp")
    expect run_command("stick depot --remember crew.rec").exit_code == 0
    put_both("a", "bell")
    check_all_or_nothing("stick depot --remember crew.rec")
  })
}

// The folders are empty, since a failed read rightly makes a first record that lacks that file.
test "whatever fails, a first record is whole or isn't there" with scenarios {
  with_folders(() => check_all_or_nothing("stick depot --remember crew.rec"))
}

test "two runs at once both leave their entries in the record" with scenarios {
  with_folders(() => {
    put_both("a", "lamp")
    write_file("stick/b", "chain")
    for path in ["stick2/a", "stick2/b", "depot2/b"] { write_file(path, "bell") }
    check_concurrent("stick depot --remember crew.rec", "stick2 depot2 --remember crew.rec")
  })
}

test "--since needs a record, and can't go with --remember" with scenarios {
  with_folders(() => {
    expect run_command("stick depot --since crew.rec")
      == refusal(`"./crew.rec"`, "no such file or folder")

    expect run_command("stick depot --remember crew.rec").exit_code == 0
    result = run_command("stick depot --since crew.rec --remember crew.rec")
    expect result.exit_code == 2 and result.stdout == ""
    expect result.stderr.contains("--remember and --since can't be used together")
  })
}
