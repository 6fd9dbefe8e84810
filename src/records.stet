// Remembers the contents that each path had when its two copies were last in step.
import bytes { Bytes }
import sha256
import ./contents { Digest }
import ./survey { Item, Survey }

pub type Record { pub readonly digests: Map<Text, Digest> = Map() }
pub Record is Bytes { is_saved = true }

pub fn Record.new() -> Record { Record {} }

// The item is a path whose copies were found to be identical, with this digest.
spec fn shows(item: Item, name: Str, digest: Digest) -> Bool {
  item.name == name
    and item.depot_name is none
    and item.finding is :compared(pair)
    and pair.is_identical
    and pair.digest == digest
}

// The survey has to have been made with digests.
pub fn Record.renew(edit self, surveyed: Survey) {
  // It only gains contents that both sides held.
  claim every name, digest in @digests {
    (old @digests).get(name) == digest or any item in surveyed.items { shows(item, name, digest) }
  }

  // Each path that's in step is recorded, with what it holds now.
  claim every item in surveyed.items {
    if item.is_in_step() {
      @digests.get(item.name) is some(digest)
        and any same in surveyed.items { shows(same, item.name, digest) }
    }
  }

  // Every other path keeps its entry, unless it's gone.
  claim every name: Text {
    if not surveyed.items.any(item => item.name == name and item.is_in_step()) {
      @digests.get(name) == if surveyed.is_gone(name) { none } else { (old @digests).get(name) }
    }
  }

  @digests.retain((name, _) => not surveyed.is_gone(name))
  for item in surveyed.items {
    if item.is_in_step() and item.finding is :compared(pair) {
      @digests[item.name] = pair.digest else panic("the survey took no digests")
    }
  }
}

// A record's file has this line, then its entries, and then the SHA-256 of both.
pub const first_line = "shiftclock record\n"
const checksum_size = 32

pub fn Record.encode(self) -> List<u8> {
  body = concat([first_line, bytes.encode(self)])
  concat([body, sha256.sha256(body)])
}

// Returns none unless these bytes are a whole and undamaged record.
pub fn decode(saved: [u8]) -> Record? {
  body = try saved.slice(0, saved.size - checksum_size)
  if saved[body.size..] != sha256.sha256(body) { return none }
  bytes.try_decode<Record>(try body.strip_prefix(first_line))
}

// A record reads back as it was written.
claim every record: Record { decode(record.encode()) == record }
