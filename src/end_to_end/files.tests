// Sets up and inspects the two folders, for the tests that run the real main.
import file_details
import io
import system
import time
import server/scenarios { write_file }

// With so few contents, generated files often share them.
pub type Sheet = blank | lamp | bell | chain

pub fn put_both(name: Str, text: Str) {
  for side in ["stick", "depot"] { write_file("{side}/{name}", text) }
}

// Each file holds its own name, so no two names are paired as renamed.
pub fn put_named(side: Str, names: [Str]) {
  for name in names { write_file("{side}/{name}", "{name}\n") }
}

// `at` is a time such as "1980-01-01T00:00:00", or "07-01T10:00:00" for one in 2026.
pub fn put(path: Path, text: Str, at: Str) {
  io.save(path, text)
  year = if at.find('-') == 2 { "2026-" } else { "" }
  stamp = time.Timestamp.parse("{year}{at}Z") catch _ { panic("a bad time") }
  (seconds, nanos) = stamp.to_parts()
  modified = system.FileTime.from_seconds(seconds, nanos)
  file_details.set_times(path, modified, modified)
}

pub fn put_identical(name: Str, stick: Str, depot: Str) {
  put("stick/{name}", name, stick)
  put("depot/{name}", name, depot)
}

pub fn put_edited(name: Str, stick: Str, depot: Str) {
  put("stick/{name}", "crew", stick)
  put("depot/{name}", "shed", depot)
}

// Each day, such as "07-01", gets a file that's at 10:00 at the depot, and `hours` later on the
// stick.
pub fn put_shifted(hours: Int, days: [Text]) {
  for day in days {
    put_identical("{day}+{hours}", "{day}T{10 + hours}:00:00", "{day}T10:00:00")
  }
}

// The stick is an hour ahead, and rounds down to even seconds.
pub fn put_summer() {
  put_identical("june", "06-01T11:00:00", "06-01T10:00:01.5")
  put_identical("july", "07-01T11:00:00", "07-01T10:00:00.25")
  put_identical("august", "08-01T11:00:02", "08-01T10:00:03")
}

// The stick is an hour ahead on three days in a row.
pub fn put_july() {
  for n in 1..=3 {
    put_identical("july{n}", "07-0{n}T11:00:00", "07-0{n}T10:00:01")
  }
}

// Returns the name and the details of everything in the working folder.
pub fn snapshot() -> List<(Text, io.Stat)> {
  io.walk(".", _ => true).map(entry => (entry.name, entry.stat))
}
