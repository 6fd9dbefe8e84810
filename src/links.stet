// Follows hard links, to find the names that all stand for one file.
import ./offsets { FileId, Witness }

// The ids include both of a file's copies, or neither.
pub spec fn splits_none(ids: Set<FileId>, files: [Witness]) -> Bool {
  every file in files { ids.has(file.stick_id) == ids.has(file.depot_id) }
}

// A chain of hard links and identical copies leads from one id to the other.
pub spec fn are_linked(a: FileId, b: FileId, files: [Witness]) -> Bool {
  every ids: Set<FileId> {
    if splits_none(ids, files) { ids.has(a) == ids.has(b) }
  }
}
