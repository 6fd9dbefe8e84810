// Reads what the program printed, for the tests that run the real main.
import server/scenarios { CommandResult, run_command }

pub const no_offsets = """
  Clock offsets (how far the stick's times are ahead of the depot's)
    none is adopted: too few identical files agree

  """

pub fn since() -> CommandResult { run_command("stick depot --since crew.rec") }

// Expects a report with no offsets, and then these sections and their summary.
pub fn expect_report(arguments: Str, sections: Str) {
  expect run_command(arguments)
    == CommandResult { exit_code: 1, stdout: "{no_offsets}\n{sections}\n" }
}

// Returns each file that the report lists, after its section's heading.
pub fn entries_in(printed: Str) -> List<Text> {
  var heading = "", entries = List<Text>()
  for line in printed.lines() {
    if not line.starts_with(" ") {
      heading = line
    } else if not line.starts_with("   ") and not heading.starts_with("Clock offsets") {
      entries.push("{heading}: {line.trim().cut(':').0}")
    }
  }

  entries
}

// Returns the lines under this heading, without their indent.
pub fn lines_under(heading: Str, printed: Str) -> List<Text> {
  (_, rest) = printed.cut_text("\n{heading}\n")
  listed = rest else return []
  listed.cut_text("\n\n").0.lines().map(line => "{line[2..]}")
}
