// Reads and saves the file that holds a record, and keeps it out of the two folders.
import file_details
import io
import unix { FileInfo }
import ./records { Record }
import ./survey { Survey }

pub table Refusal | message: LogLine {
  inside          | "a record can't be inside either folder"
  not_a_record    | "it isn't a record"
  damaged         | "the record is cut short or damaged"
}

pub data Refused { path: Text, reason: Refusal }

pub fn load(file: Path) -> Record {
  opened = file_details.open_regular_file(file)

  // Some other file may be too large to read whole.
  if opened.read_exact(0, records.first_line.size) != records.first_line.bytes {
    fail Refused { path: file.display(), reason: :not_a_record }
  }

  decode(file, opened.read_all())
}

fn decode(file: Path, saved: [u8]) -> Record {
  records.decode(saved) else fail Refused { path: file.display(), reason: :damaged }
}

// Fails unless the file is a record, or is missing.
pub fn check(file: Path) {
  _ = load(file) catch io.Error { reason: :missing, .. } { return }
}

spec fn is_outside(file: Path, folder: Path) -> Bool { io.is_within(file, folder) returned false }

// Brings the record up to date with a survey of these two folders, or makes a new one.
pub fn renew(file: Path, surveyed: Survey, stick: Path, depot: Path) {
  // Only this file is written, and neither it nor what it leads to is in either folder.
  claim never uses files except [files.read, io.update]
  claim before io.update(path, _, _, _) {
    path == file
      and is_outside(file, stick)
      and is_outside(file, depot)
      and any file_details.resolve_link(link) returned target {
        link == file and is_outside(target, stick) and is_outside(target, depot)
      }
  }

  // A save follows a link even if its target is missing, which `io.is_within` doesn't.
  target = file_details.resolve_link(file)
  refuse_if_inside(file, surveyed, stick, depot)
  if is_inside(target, surveyed, stick, depot) {
    fail Refused { path: file.display(), reason: :inside }
  }

  io.update(file, saved => {
    var record = if saved is some(bytes) { decode(file, bytes) } else { Record() }
    record.renew(surveyed)
    record.encode()
  })
}

pub fn refuse_if_inside(file: Path, surveyed: Survey, stick: Path, depot: Path) {
  if is_inside(file, surveyed, stick, depot) {
    fail Refused { path: file.display(), reason: :inside }
  }
}

// A path alone doesn't show a hard link, a second mount or a FAT name in other capitals. So this
// also looks for the file, and for the folder that holds it, among all that was listed.
fn is_inside(file: Path, surveyed: Survey, stick: Path, depot: Path) -> Bool {
  if io.is_within(file, stick) or io.is_within(file, depot) { return true }
  if io.stat(file) is some(stat) and surveyed.lists(stat.device, stat.inode) { return true }

  // The limits allow no other way to look at the file's folder.
  parent = match FileInfo.open_parent(file, :read) {
    :ok(folder) => file_details.metadata_of(folder)
    :failed(reason) => fail io.error(file, reason)
  }

  surveyed.lists(parent.device, parent.inode)
    or [io.stat(stick), io.stat(depot)].any(
      top => top?.device == parent.device and top?.inode == parent.inode
    )
}
