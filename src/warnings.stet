// Finds the files whose line in the report could lose work, because of a file on the other side.
import unicode
import ./fates { Fate }
import ./survey { Side, Survey }

// `other` is that file's name, and `side` is where it is.
pub data Warning { side: Side, other: Text }

// Returns the warnings by the names of their files.
pub fn find(found: Survey, fates: Map<Text, Fate>) -> Map<Text, Warning> {
  on_stick = first_by_key(found.files_on(:stick).map(name => (path_key(name), name)))
  at_depot = first_by_key(found.files_on(:depot).map(name => (path_key(name), name)))
  var warnings = Map<Text, Warning>()
  for item in found.items {
    :only(side, _) = item.finding else continue
    if fates.has(item.name) { continue }

    across = if side is :stick { at_depot } else { on_stick }
    if across.get(path_key(item.name)) is some(other) {
      warnings[item.name] = Warning { side: side.opposite(), other }
    }
  }

  warnings
}

// Two paths have the same key if they differ only in capitals, or in how accents are encoded. A
// stick's file system may take them for one. `unicode.name_key` would also drop spaces at the ends.
fn path_key(path: Str) -> Text { unicode.nfd(unicode.fold_full(unicode.nfd(path))) }

// Returns the first name, in the order of paths, that has each key.
fn first_by_key<K: Key + Copy>(names: [(K, Text)]) -> Map<K, Text> {
  var firsts = Map<K, Text>()
  for (key, name) in names {
    if firsts.get(key) is not some(first) or name < first { firsts[key] = name }
  }

  firsts
}

test "a path's key ignores capitals and the encoding of accents, and nothing else" {
  expect path_key("B\u{d8}YE/\u{c5}S.TXT") == path_key("b\u{f8}ye/a\u{30a}s.txt")
  expect path_key("STRASSE") == path_key("stra\u{df}e")
  expect path_key("a\u{323}\u{302}") == path_key(each("\u{1eac}", "A\u{302}\u{323}"))
  expect path_key("a2") != path_key(each("\u{e5}2", "a2 ", " a2", "a\u{b2}"))
}
