import system { FakeDisk }

with Fs, Disk, FileInfo, FileControl = FakeDisk.new()

fn compare_bytes(on_stick: [u8], at_depot: [u8], with_digest: Bool = false) -> Pair {
  Fs.write_file("a", on_stick)
  Fs.write_file("b", at_depot)
  compare(io.open("a"), io.open("b"), with_digest)
}

test "one byte makes a difference, wherever it is" {
  original = List.filled(2 * chunk_size + 1, u8(7))
  var edited = copy original
  edited[each(0, chunk_size - 1, chunk_size, 2 * chunk_size)] = 8
  expect compare_bytes(original, original).is_identical
  expect not compare_bytes(original, edited).is_identical
}

test "a file differs from its beginning" {
  expect not compare_bytes("ab", each("", "a", "abc")).is_identical
}

test "empty files are identical, and are marked as empty" {
  expect compare_bytes("", "") is Pair { is_identical: true, is_empty: true, .. }
  expect not compare_bytes("a", "a").is_empty
}

test "identical files have a digest of all their bytes, if it's asked for" {
  bytes = List.filled_by(each(0, 1, chunk_size, 2 * chunk_size + 1), at => u8(at % 251))
  expect compare_bytes(bytes, bytes, with_digest: true).digest == sha256.sha256(bytes)
  expect digest_of(io.open("a")) == sha256.sha256(bytes)
  expect compare_bytes(bytes, bytes).digest is none
  expect compare_bytes(bytes + [1], bytes + [2], with_digest: true).digest is none
}

test "a file that changes while it's compared gets no answer" {
  Fs.write_file("a", "same")
  Fs.write_file("b", "same")
  (a, b) = (io.open("a"), io.open("b"))
  Disk.stat_file.answer_next(:ok(io.Stat { ..a.stat(), size: 2 }))
  expect compare(a, b) fails io.Error { reason: :changed, .. }
}

test "a change at the depot is noticed too" {
  Fs.write_file("a", "same")
  Fs.write_file("b", "same")
  (a, b) = (io.open("a"), io.open("b"))
  (of_a, of_b) = (a.stat(), b.stat())
  Disk.stat_file.answer_next(:ok(of_a))
  Disk.stat_file.answer_next(:ok(io.Stat { ..of_b, modified: system.FileTime.from_seconds(7) }))
  expect compare(a, b) fails io.Error { path: "b", reason: :changed, .. }
}
