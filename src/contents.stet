// Compares a file on the stick with one at the depot, byte for byte.
import io
import sha256 { Sha256, sha256_of }
import ./offsets { FileId }
import ./stamps { Stamps, stamp_of }

const chunk_size = 1 << 18

// The SHA-256 of a file's contents.
pub type Digest = [u8; 32]

pub data Pair {
  is_identical: Bool,
  times: Stamps,
  stick_id: FileId,
  depot_id: FileId,
  is_empty: Bool,
  digest: Digest? = none,  // of identical copies, if it was asked for
}

spec fn describes(name: Str, time: Int, id: FileId) -> Bool {
  any io.File.stat(file) returned stat {
    file.name == name
      and time == stat.modified.seconds * 1_000_000_000 + stat.modified.subsecond_nanos
      and id.device == stat.device
      and id.inode == stat.inode
  }
}

// Fails with `changed` if either file changes meanwhile, since the times wouldn't belong to the
// bytes that were compared.
pub fn compare(stick: io.File, depot: io.File, with_digest: Bool = false) -> Pair fails io.Error {
  claim every on_stick: List<u8>, at_depot: List<u8> {
    if succeeds and io.holds(stick.name, on_stick) and io.holds(depot.name, at_depot) {
      result.is_identical == (on_stick == at_depot)
    }
  }

  // A digest is of contents that both files held.
  claim if succeeds {
    (result.digest is not none) == (with_digest and result.is_identical)
  }

  claim every on_stick: List<u8>, at_depot: List<u8> {
    if succeeds and io.holds(stick.name, on_stick) and io.holds(depot.name, at_depot) {
      if result.digest is some(digest) {
        digest == sha256_of(on_stick) and digest == sha256_of(at_depot)
      }
    }
  }

  // A failed read is never taken for a match or for a difference.
  claim if succeeds {
    io.File.stat never failed and io.File.size never failed and io.File.read_exact never failed
  }

  // Each side's time and id are those of its own file.
  claim if succeeds {
    describes(stick.name, result.times.stick, result.stick_id)
      and describes(depot.name, result.times.depot, result.depot_id)
  }

  (stick_stat, depot_stat) = (stick.stat(), depot.stat())
  (is_identical, digest) = read_both(stick, depot, with_digest)
  if stick.stat() != stick_stat { fail stick.error(:changed) }
  if depot.stat() != depot_stat { fail depot.error(:changed) }

  Pair {
    is_identical,
    times: Stamps { stick: stamp_of(stick_stat.modified), depot: stamp_of(depot_stat.modified) },
    stick_id: FileId { device: stick_stat.device, inode: stick_stat.inode },
    depot_id: FileId { device: depot_stat.device, inode: depot_stat.inode },
    is_empty: stick_stat.size == 0,
    digest,
  }
}

// Returns whether the files have the same bytes, and if so any digest. That's taken as they're
// compared, since a second read might find other bytes.
fn read_both(a: io.File, b: io.File, with_digest: Bool) -> (Bool, Digest?) fails io.Error {
  claim every in_a: List<u8>, in_b: List<u8> {
    if succeeds and io.holds(a.name, in_a) and io.holds(b.name, in_b) { result.0 == (in_a == in_b) }
  }

  claim if succeeds { (result.1 is not none) == (with_digest and result.0) }
  claim every in_a: List<u8> {
    if succeeds and io.holds(a.name, in_a) and result.1 is some(digest) {
      digest == sha256_of(in_a)
    }
  }

  size = a.size()
  if b.size() != size { return (false, none) }

  var at = 0, hash = Sha256.new()
  spec var hashed: [u8] = []
  while at < size {
    invariant 0 <= at <= size
    invariant every in_a: List<u8>, in_b: List<u8> {
      if io.holds(a.name, in_a) and io.holds(b.name, in_b) {
        in_a.size == size and in_b.size == size and in_a[..at] == in_b[..at]
      }
    }

    invariant if with_digest { hashed.size == at and hash.has_input(hashed) }
    invariant every in_a: List<u8> {
      if with_digest and io.holds(a.name, in_a) { hashed == in_a[..at] }
    }

    count = min(chunk_size, size - at)
    from_a = a.read_exact(at, count) else fail a.error(:changed)
    from_b = b.read_exact(at, count) else fail b.error(:changed)
    if from_a != from_b { return (false, none) }
    if with_digest {
      spec was = hash
      hash.add(from_a)
      proof hash.add_appends_input(was, hashed, from_a)
      spec hashed = hashed + from_a
    }

    at += count
  }

  if not with_digest { return (true, none) }
  proof hash.digest_matches_spec(hashed)
  (true, hash.digest())
}

pub fn digest_of(file: io.File) -> Digest fails io.Error {
  claim never uses files except [files.read]
  claim every in_file: List<u8> {
    if succeeds and io.holds(file.name, in_file) { result == sha256_of(in_file) }
  }

  claim if succeeds {
    io.File.size never failed and io.File.read_exact never failed
  }

  size = file.size()
  var at = 0, hash = Sha256.new()
  spec var hashed: [u8] = []
  while at < size {
    invariant 0 <= at <= size and hashed.size == at and hash.has_input(hashed)
    invariant every in_file: List<u8> {
      if io.holds(file.name, in_file) { in_file.size == size and hashed == in_file[..at] }
    }

    chunk = file.read_exact(at, min(chunk_size, size - at)) else fail file.error(:changed)
    hash.add(chunk)
    spec hashed = hashed + chunk
    at += chunk.size
  }

  hash.digest()
}
