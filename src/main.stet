// shiftclock STICK DEPOT [--remember FILE | --since FILE]
//
// Compares a crew's memory stick with the depot's folder, and says which side has the later edits.
import cli
import io
import system
import zone
import ./comparison
import ./fates
import ./offsets
import ./record_file { Refused }
import ./records { Record }
import ./renames
import ./report
import ./survey { Item }
import ./warnings

claim never uses files except [files.read, record_file.renew]

// A record is only saved when that's asked for, and it's kept out of the folders that were given.
claim before record_file.renew(file, _, stick, depot) {
  any cli.read<Options> returned options {
    options.remember is some(asked)
      and file == asked.path()
      and stick == options.stick.path()
      and depot == options.depot.path()
  }
}

// The report is of the comparison of its own items, under the --min-files that was given.
claim before report.write(findings: shown) {
  any cli.read<Options> returned options {
    any comparison.compare(items: items, min_files: min_files) returned compared {
      identical(items, shown.items)
        and min_files == options.min_files
        and identical(compared, shown.compared)
    }
  }
}

// Its fates are the ones that were found.
claim before report.write(findings: shown) {
  any fates.find returned by_name { identical(by_name, shown.fates) }
}

// So are the folders that it takes to be on one side only.
claim before report.write(findings: shown) {
  any survey.Survey.lone_folders returned folders { identical(folders, shown.lone_folders) }
}

// Its warnings were found for those items and fates.
claim before report.write(findings: shown) {
  any warnings.find(surveyed: surveyed, fates: by_name) returned warned {
    identical(surveyed.items, shown.items)
      and identical(by_name, shown.fates)
      and identical(warned, shown.warned)
  }
}

// Compares a memory stick with the depot's folder, allowing for clock offsets and rounding.
// Exits with 0 if all files are identical, 1 if not, and 2 if something couldn't be read.
data Options {
  stick: cli.File,
  depot: cli.File,
  min_files: offsets.MinFiles = 3,  // adopt an offset once this many separate files support it
  all: Bool,                        // list every file by name, and all of the evidence
  remember: cli.File?,              // record the identical files in FILE, in place of the report
  since: cli.File?,                 // say which side has changed each file since FILE recorded it
} where remember is none or since is none, "--remember and --since can't be used together"

Options is cli.Cli {
  stick as "STICK",
  depot as "DEPOT",
  min_files as "--min-files N",
  remember as "--remember FILE",
  since as "--since FILE"
}

const trouble: u8 = 2

// A folder that's compared with itself would always look up to date.
type Overlapping {}

fn run(options: Options) -> u8 {
  local = zone.local(system.time_zone())
  (stick_path, depot_path) = (options.stick.path(), options.depot.path())
  (stick, depot) = (io.Folder.open_to_read(stick_path), io.Folder.open_to_read(depot_path))
  if io.is_same_file(stick_path, depot_path)
      or io.is_within(stick_path, depot_path)
      or io.is_within(depot_path, stick_path) {
    fail Overlapping {}
  }

  if options.remember is some(file) { record_file.check(file.path()) }
  record = if options.since is some(file) { record_file.load(file.path()) } else { Record() }

  var surveyed = survey.survey(stick, depot, with_digests: options.remember is not none)
  renames.pair_up(edit surveyed.items, stick, depot)
  if options.remember is some(file) {
    record_file.renew(file.path(), surveyed, stick_path, depot_path)
    io.write_stdout(report.remembered(surveyed.items))
    return exit_code(surveyed.items)
  }

  if options.since is some(file) {
    record_file.refuse_if_inside(file.path(), surveyed, stick_path, depot_path)
  }

  lone_folders = surveyed.lone_folders()
  by_name = fates.find(edit surveyed.items, record, stick, depot)
  warned = warnings.find(surveyed, by_name, record)
  items = take surveyed.items
  compared = comparison.compare(items, options.min_files, local)
  findings = report.Findings { items, compared, fates: by_name, warned, lone_folders }
  io.write_stdout(report.write(findings, report.Style { local, lists_all: options.all }))
  exit_code(findings.items)
}

fn exit_code(items: [Item]) -> u8 {
  claim (result == 2) == any item in items { item.finding is :unreadable(_) }
  claim (result == 0) == every item in items {
    item.finding is :compared(pair) and pair.is_identical and item.depot_name is none
  }

  if items.any(item => item.finding is :unreadable(_)) { return trouble }
  if items.all(item => item.is_in_step()) { 0 } else { 1 }
}

fn main() -> u8 {
  options = cli.read<Options>("shiftclock") catch e { return cli.report(e) }
  run(options) catch e {
    match e {
      io.Error(failure) => io.report(trouble, "shiftclock: {failure}")
      zone.UnknownZone(failure) => io.report(trouble, "shiftclock: {failure}")
      Refused(file) => io.report(trouble, "shiftclock: {file.path}: {file.reason.message}")
      Overlapping(_) =>
        io.report(trouble, "shiftclock: the folders are the same, or one is inside the other")
    }
  }
}
