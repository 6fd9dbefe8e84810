// Finds the files whose line in the report could lose work, because of a file on the other side.
import sha256
import unicode
import ./contents { Digest }
import ./fates { Fate }
import ./records { Record }
import ./sides { Side }
import ./survey { Item, Survey }

const empty_digest: Digest = sha256.sha256("")

// What the two files have in common.
pub type Likeness =
  | path      // so copying this one across may overwrite the other
  | contents  // and each side removed one, so removing the rest would leave none

// `other` is that file's name, and `side` is where it is.
pub data Warning { likeness: Likeness, side: Side, other: Text }

// The item is under "Only", and the other side has a file by the name `other`.
spec fn faces(
  item: Item,
  side: Side,
  other: Str,
  surveyed: Survey,
  fates: Map<Text, Fate>,
) -> Bool {
  item.finding is :only(own, _)
    and own != side
    and not fates.has(item.name)
    and surveyed.has_file(side, other)
}

// `side` removed this file and the other side removed `other`, though both held the same contents,
// which weren't empty.
spec fn mirrors(name: Str, side: Side, other: Str, fates: Map<Text, Fate>, record: Record) -> Bool {
  fates.get(name) is some(:removed_from(one))
    and fates.get(other) is some(:removed_from(two))
    and one == side
    and two != side
    and record.digests.get(name) is some(digest)
    and record.digests.get(other) == digest
    and digest != empty_digest
}

// Returns the warnings by the names of their files.
pub fn find(surveyed: Survey, fates: Map<Text, Fate>, record: Record) -> Map<Text, Warning> {
  // No warning is left out or altered, since no file has both kinds.
  claim every name: Text {
    if fates.has(name) {
      result.get(name) == duplicates(fates, record).get(name)
    } else {
      result.get(name) == namesakes(surveyed, fates).get(name)
    }
  }

  var warnings = namesakes(surveyed, fates)
  for name, warning in duplicates(fates, record) { warnings[name] = warning }
  warnings
}

// Returns the warnings for the files under "Only".
fn namesakes(surveyed: Survey, fates: Map<Text, Fate>) -> Map<Text, Warning> {
  claim every item in surveyed.items {
    every side: Side, other: Text {
      if faces(item, side, other, surveyed, fates) and path_key(other) == path_key(item.name) {
        result.has(item.name)
      }
    }
  }

  // Each names the first such file.
  claim every name, warning in result {
    warning.likeness is :path
      and (any item in surveyed.items {
        item.name == name and faces(item, warning.side, warning.other, surveyed, fates)
      })
      and path_key(warning.other) == path_key(name)
      and every other: Text {
        if surveyed.has_file(warning.side, other) and path_key(other) == path_key(name) {
          warning.other <= other
        }
      }
  }

  on_stick = first_by_key(surveyed.files_on(:stick).map(name => (path_key(name), name)))
  at_depot = first_by_key(surveyed.files_on(:depot).map(name => (path_key(name), name)))
  prove every other: Text {
    (if surveyed.has_file(:stick, other) { on_stick.has(path_key(other)) })
      and (if surveyed.has_file(:depot, other) { at_depot.has(path_key(other)) })
  }

  var warnings = Map<Text, Warning>()
  for at, item in surveyed.items {
    invariant every done in surveyed.items[..at] {
      if done.finding is :only(side, _) and not fates.has(done.name) {
        is_matched = if side is :stick {
          at_depot.has(path_key(done.name))
        } else {
          on_stick.has(path_key(done.name))
        }

        if is_matched { warnings.has(done.name) }
      }
    }

    :only(side, _) = item.finding else continue
    if fates.has(item.name) { continue }

    across = if side is :stick { at_depot } else { on_stick }
    if across.get(path_key(item.name)) is some(other) {
      warnings[item.name] = Warning { likeness: :path, side: side.opposite(), other }
    }
  }

  warnings
}

// Two paths have the same key if they differ only in capitals, or in how accents are encoded. A
// stick's file system may take them for one. `unicode.name_key` would also drop spaces at the ends.
fn path_key(path: Str) -> Text { unicode.nfd(unicode.fold_full(unicode.nfd(path))) }

// Returns the warnings for the files under "Removed".
fn duplicates(fates: Map<Text, Fate>, record: Record) -> Map<Text, Warning> {
  claim every name: Text, side: Side, other: Text {
    if mirrors(name, side, other, fates, record) {
      result.get(name) is some(warning) and warning.other <= other
    }
  }

  claim every name, warning in result {
    warning.likeness is :contents and mirrors(name, warning.side, warning.other, fates, record)
  }

  removed = fates.keys().filter_map(name => (try removal(name, fates, record), name))
  firsts = first_by_key(removed)
  prove every name: Text, side: Side, other: Text {
    if mirrors(name, side, other, fates, record) {
      removed.has(((side, record.digests[name]), name))
        and removed.has(((side.opposite(), record.digests[name]), other))
    }
  }

  var warnings = Map<Text, Warning>()
  for at, ((side, digest), name) in removed {
    invariant every done in removed[..at] {
      if firsts.get((done.0.0.opposite(), done.0.1)) is some(other) {
        warnings.get(done.1) is some(warning) and warning.other == other
      }
    }

    if firsts.get((side.opposite(), digest)) is some(other) {
      warnings[name] = Warning { likeness: :contents, side, other }
    }
  }

  warnings
}

// Returns the side that removed this file, and what the copy that's left holds, unless it's empty.
fn removal(name: Str, fates: Map<Text, Fate>, record: Record) -> (Side, Digest)? {
  some(:removed_from(side)) = fates.get(name) else return none
  digest = record.digests.get(name) else panic("only a recorded file has a fate")
  if digest == empty_digest { none } else { (side, digest) }
}

// Returns the first name, in the order of paths, that has each key.
fn first_by_key<K: Key + Copy>(names: [(K, Text)]) -> Map<K, Text> {
  claim every key, first in result { names.has((key, first)) }
  claim every pair in names { result.get(pair.0) is some(first) and first <= pair.1 }

  var firsts = Map<K, Text>()
  for (key, name) in names {
    if firsts.get(key) is not some(first) or name < first { firsts[key] = name }
  }

  firsts
}

test "a path's key ignores capitals and the encoding of accents, and nothing else" {
  expect path_key("B\u{d8}YE/\u{c5}S.TXT") == path_key("b\u{f8}ye/a\u{30a}s.txt")
  expect path_key("STRASSE") == path_key("stra\u{df}e")
  expect path_key("a\u{323}\u{302}") == path_key(each("\u{1eac}", "A\u{302}\u{323}"))
  expect path_key("a2") != path_key(each("\u{e5}2", "a2 ", " a2", "a\u{b2}"))
}
