// Finds the files whose line in the report could lose work, because of a file on the other side.
import sha256
import unicode
import ./contents { Digest }
import ./fates { Fate }
import ./records { Record }
import ./survey { Side, Survey }

const empty_digest: Digest = sha256.sha256("")

// What the two files have in common.
pub type Likeness =
  | path      // so copying this one across may overwrite the other
  | contents  // and each side removed one, so removing the rest would leave none

// `other` is that file's name, and `side` is where it is.
pub data Warning { likeness: Likeness, side: Side, other: Text }

// Returns the warnings by the names of their files.
pub fn find(found: Survey, fates: Map<Text, Fate>, record: Record) -> Map<Text, Warning> {
  var warnings = namesakes(found, fates)
  for name, warning in duplicates(fates, record) { warnings[name] = warning }
  warnings
}

// Returns the warnings for the files under "Only".
fn namesakes(found: Survey, fates: Map<Text, Fate>) -> Map<Text, Warning> {
  on_stick = first_by_key(found.files_on(:stick).map(name => (path_key(name), name)))
  at_depot = first_by_key(found.files_on(:depot).map(name => (path_key(name), name)))
  var warnings = Map<Text, Warning>()
  for item in found.items {
    :only(side, _) = item.finding else continue
    if fates.has(item.name) { continue }

    across = if side is :stick { at_depot } else { on_stick }
    if across.get(path_key(item.name)) is some(other) {
      warnings[item.name] = Warning { likeness: :path, side: side.opposite(), other }
    }
  }

  warnings
}

// Two paths have the same key if they differ only in capitals, or in how accents are encoded. A
// stick's file system may take them for one. `unicode.name_key` would also drop spaces at the ends.
fn path_key(path: Str) -> Text { unicode.nfd(unicode.fold_full(unicode.nfd(path))) }

// Returns the warnings for the files under "Removed".
fn duplicates(fates: Map<Text, Fate>, record: Record) -> Map<Text, Warning> {
  removed = fates.keys().filter_map(name => (try removal(name, fates, record), name))
  firsts = first_by_key(removed)
  var warnings = Map<Text, Warning>()
  for ((side, digest), name) in removed {
    if firsts.get((side.opposite(), digest)) is some(other) {
      warnings[name] = Warning { likeness: :contents, side, other }
    }
  }

  warnings
}

// Returns the side that removed this file, and what the copy that's left holds, unless it's empty.
fn removal(name: Str, fates: Map<Text, Fate>, record: Record) -> (Side, Digest)? {
  some(:removed_from(side)) = fates.get(name) else return none
  digest = record.digests.get(name) else panic("only a recorded file has a fate")
  if digest == empty_digest { none } else { (side, digest) }
}

// Returns the first name, in the order of paths, that has each key.
fn first_by_key<K: Key + Copy>(names: [(K, Text)]) -> Map<K, Text> {
  var firsts = Map<K, Text>()
  for (key, name) in names {
    if firsts.get(key) is not some(first) or name < first { firsts[key] = name }
  }

  firsts
}

test "a path's key ignores capitals and the encoding of accents, and nothing else" {
  expect path_key("B\u{d8}YE/\u{c5}S.TXT") == path_key("b\u{f8}ye/a\u{30a}s.txt")
  expect path_key("STRASSE") == path_key("stra\u{df}e")
  expect path_key("a\u{323}\u{302}") == path_key(each("\u{1eac}", "A\u{302}\u{323}"))
  expect path_key("a2") != path_key(each("\u{e5}2", "a2 ", " a2", "a\u{b2}"))
}
