// Compares a file on the stick with one at the depot, byte for byte.
import io
import ./offsets { FileId }
import ./stamps { Stamps, stamp_of }

const chunk_size = 1 << 18

pub data Pair {
  is_identical: Bool,
  times: Stamps,
  stick_id: FileId,
  depot_id: FileId,
  is_empty: Bool,
}

spec fn describes(name: Str, time: Int, id: FileId) -> Bool {
  any io.File.stat(file) returned stat {
    file.name == name
      and time == stat.modified.seconds * 1_000_000_000 + stat.modified.subsecond_nanos
      and id.device == stat.device
      and id.inode == stat.inode
  }
}

// Fails with `changed` if either file changes meanwhile, since the times wouldn't belong to the
// bytes that were compared.
pub fn compare(stick: io.File, depot: io.File) -> Pair fails io.Error {
  claim every on_stick: List<u8>, at_depot: List<u8> {
    if succeeds and io.holds(stick.name, on_stick) and io.holds(depot.name, at_depot) {
      result.is_identical == (on_stick == at_depot)
    }
  }

  // A failed read is never taken for a match or for a difference.
  claim if succeeds {
    io.File.stat never failed and io.File.size never failed and io.File.read_exact never failed
  }

  // Each side's time and id are those of its own file.
  claim if succeeds {
    describes(stick.name, result.times.stick, result.stick_id)
      and describes(depot.name, result.times.depot, result.depot_id)
  }

  (stick_stat, depot_stat) = (stick.stat(), depot.stat())
  is_identical = have_same_bytes(stick, depot)
  if stick.stat() != stick_stat { fail stick.error(:changed) }
  if depot.stat() != depot_stat { fail depot.error(:changed) }

  Pair {
    is_identical,
    times: Stamps { stick: stamp_of(stick_stat.modified), depot: stamp_of(depot_stat.modified) },
    stick_id: FileId { device: stick_stat.device, inode: stick_stat.inode },
    depot_id: FileId { device: depot_stat.device, inode: depot_stat.inode },
    is_empty: stick_stat.size == 0,
  }
}

fn have_same_bytes(a: io.File, b: io.File) -> Bool fails io.Error {
  claim every in_a: List<u8>, in_b: List<u8> {
    if succeeds and io.holds(a.name, in_a) and io.holds(b.name, in_b) { result == (in_a == in_b) }
  }

  size = a.size()
  if b.size() != size { return false }

  var at = 0
  while at < size {
    invariant 0 <= at <= size
    invariant every in_a: List<u8>, in_b: List<u8> {
      if io.holds(a.name, in_a) and io.holds(b.name, in_b) {
        in_a.size == size and in_b.size == size and in_a[..at] == in_b[..at]
      }
    }

    count = min(chunk_size, size - at)
    from_a = a.read_exact(at, count) else fail a.error(:changed)
    from_b = b.read_exact(at, count) else fail b.error(:changed)
    if from_a != from_b { return false }
    at += count
  }

  true
}
