// Made-up evidence for the tests.
import zone { Zone }
import ./offsets { FileId, Witness }
import ./stamps { Nanos, Stamps, day }

// The start of 1998, from which the tests count their times.
pub const origin: Nanos = 10_227 * day

// Returns a time on this day after the origin. It's odd, so that it doesn't look rounded.
pub fn on_day(number: Int) -> Nanos { origin + i128(number) * day + 1 }

// Returns a witness whose copies have no other links, as long as `id` isn't used again.
pub fn witness(id: Int, depot: Nanos, stick: Nanos) -> Witness {
  Witness {
    name: "file {id}",
    times: Stamps { stick, depot },
    stick_id: FileId { device: 1, inode: id },
    depot_id: FileId { device: 2, inode: id },
  }
}

// Returns a witness for each of these days.
pub fn shifted(shift: Nanos, days: [Int]) -> List<Witness> {
  days.map(number => witness(number, on_day(number), on_day(number) + shift))
}

pub fn london() -> Zone {
  zone.parse_posix("GMT0BST,M3.5.0/1,M10.5.0") else panic("a bad rule")
}
