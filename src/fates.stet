// Says which side changed or removed each recorded file, going by its contents alone.
import io
import ./contents { Digest }
import ./records { Record }
import ./sides { Side }
import ./survey { Item }

pub type Fate =
  | changed_on_both
  | changed_and_removed(changed: Side)  // and it's gone from the other side
  | changed_only(Side)
  | removed_from(Side)

// The file was read to its end, and has this digest.
spec fn was_read_as(path: Str, digest: Digest) -> Bool {
  any contents.digest_of(file) returned actual { file.name == path and actual == digest }
}

spec fn was_read_as_other_than(path: Str, digest: Digest) -> Bool {
  any contents.digest_of(file) returned actual { file.name == path and actual != digest }
}

// Every copy that's there was read, and one that would be discarded has the recorded contents.
spec fn is_true(fate: Fate, item: Item, recorded: Digest, on_stick: Str, at_depot: Str) -> Bool {
  differ = item.finding is :compared(pair) and not pair.is_identical
  (stick_same, depot_same) = (was_read_as(on_stick, recorded), was_read_as(at_depot, recorded))
  stick_changed = was_read_as_other_than(on_stick, recorded)
  depot_changed = was_read_as_other_than(at_depot, recorded)
  match fate {
    :changed_on_both => differ and stick_changed and depot_changed
    :changed_only(:stick) => differ and stick_changed and depot_same
    :changed_only(:depot) => differ and depot_changed and stick_same
    :changed_and_removed(:stick) => item.finding is :only(:stick, _) and stick_changed
    :changed_and_removed(:depot) => item.finding is :only(:depot, _) and depot_changed
    :removed_from(:stick) => item.finding is :only(:depot, _) and depot_same
    :removed_from(:depot) => item.finding is :only(:stick, _) and stick_same
  }
}

spec fn is_out_of_step(item: Item) -> Bool {
  item.finding is :only(_, _) or (item.finding is :compared(pair) and not pair.is_identical)
}

spec fn needs_a_fate(item: Item, record: Record) -> Bool {
  record.digests.has(item.name) and is_out_of_step(item)
}

// The item is as it was, unless it needed a fate and turned out to be unreadable.
spec fn is_kept(item: Item, was: Item, record: Record) -> Bool {
  item.name == was.name
    and item.depot_name == was.depot_name
    and (identical(item.finding, was.finding)
      or (needs_a_fate(was, record) and item.finding is :unreadable(_)))
}

// Returns the fate of each recorded file that differs or is on one side only, by its name. Marks
// the files that it can't read.
pub fn find(
  edit items: List<Item>,
  record: Record,
  stick: io.Folder,
  depot: io.Folder,
) -> Map<Text, Fate> {
  proved require every j in 0..items.size {
    every i in 0..j { items[i].name != items[j].name }
  }

  claim items.size == (old items).size
  claim every i in 0..items.size { is_kept(items[i], (old items)[i], record) }
  claim every item in items { result.has(item.name) == needs_a_fate(item, record) }
  claim every item in items {
    if result.get(item.name) is some(fate) {
      record.digests.get(item.name) is some(recorded)
        and is_true(fate, item, recorded, stick.name_of(item.name), depot.name_of(item.name))
    }
  }

  var fates = Map<Text, Fate>()
  for at in 0..items.size {
    invariant every i in 0..items.size {
      fates.has(items[i].name) == (i < at and needs_a_fate(items[i], record))
    }

    recorded = record.digests.get(items[at].name) else continue
    outcome = fate_of(items[at], recorded, stick, depot) catch e {
      items[at].finding = :unreadable(e)
      continue
    }

    if outcome is some(fate) { fates[items[at].name] = fate }
  }

  fates
}

fn fate_of(item: Item, recorded: Digest, stick: io.Folder, depot: io.Folder) -> Fate? {
  claim if succeeds and result is some(fate) {
    is_true(fate, item, recorded, stick.name_of(item.name), depot.name_of(item.name))
  }

  claim (fails or result is not none) == is_out_of_step(item)

  match item.finding {
    :only(:stick, _) if read_digest(stick, item.name) == recorded => :removed_from(:depot)
    :only(:depot, _) if read_digest(depot, item.name) == recorded => :removed_from(:stick)
    :only(side, _) => :changed_and_removed(side)
    :compared(pair) if not pair.is_identical => {
      (on_stick, at_depot) = (read_digest(stick, item.name), read_digest(depot, item.name))

      // They differed a moment ago, so one is being written.
      if on_stick == at_depot { fail stick.error(item.name, :changed) }
      if at_depot == recorded { return :changed_only(:stick) }
      if on_stick == recorded { :changed_only(:depot) } else { :changed_on_both }
    }
    else => none
  }
}

// Fails with `changed` if the file changes meanwhile, since it may never have had the bytes that
// were read.
fn read_digest(folder: io.Folder, name: Str) -> Digest {
  claim if succeeds { was_read_as(folder.name_of(name), result) }

  file = folder.open(name)
  stat = file.stat()
  digest = contents.digest_of(file)
  if file.stat() != stat { fail file.error(:changed) }
  digest
}
