// Follows hard links, to find the names that all stand for one file.
import ./offsets { FileId, Witness }

// The ids include both of a file's copies, or neither.
pub spec fn splits_none(ids: Set<FileId>, files: [Witness]) -> Bool {
  every file in files { ids.has(file.stick_id) == ids.has(file.depot_id) }
}

// A chain of hard links and identical copies leads from one id to the other.
pub spec fn are_linked(a: FileId, b: FileId, files: [Witness]) -> Bool {
  every ids: Set<FileId> {
    if splits_none(ids, files) { ids.has(a) == ids.has(b) }
  }
}

// No chain of links among `files` joins any two of `names`.
pub spec fn are_unlinked(names: [Witness], files: [Witness]) -> Bool {
  every j in 0..names.size {
    every i in 0..j { not are_linked(names[i].stick_id, names[j].stick_id, files) }
  }
}

// For each id, the ids that its names have on the other side.
pub type Opposites = Map<FileId, List<FileId>>

spec fn lists(opposites: Opposites, id: FileId, other: FileId) -> Bool {
  opposites.get(id) is some(others) and others.has(other)
}

pub spec fn describes(opposites: Opposites, files: [Witness]) -> Bool {
  (every file in files {
    lists(opposites, file.stick_id, file.depot_id)
      and lists(opposites, file.depot_id, file.stick_id)
  })
    and every id, others in opposites {
      every other in others { are_linked(id, other, files) }
    }
}

pub fn opposites_in(files: [Witness]) -> Opposites {
  claim describes(result, files)

  var opposites = Opposites()
  for at, file in files {
    invariant every done in files[..at] {
      lists(opposites, done.stick_id, done.depot_id)
        and lists(opposites, done.depot_id, done.stick_id)
    }

    invariant every id, others in opposites {
      every other in others { are_linked(id, other, files) }
    }

    opposites.get_or_insert(file.stick_id, []).push(file.depot_id)
    opposites.get_or_insert(file.depot_id, []).push(file.stick_id)
  }

  opposites
}

// Returns all the ids that are linked to this one.
pub fn family_of(
  start: FileId,
  opposites: Opposites,
  files: ProofOnly<List<Witness>>,
) -> Set<FileId> {
  proved require describes(opposites, files)
  claim result.has(start) and splits_none(result, files)
  claim every id in result { are_linked(start, id, files) }

  var family = Set<FileId>(), pending: List<FileId> = [start]
  while pending.pop() is some(id) {
    invariant family.has(start) or pending.has(start)
    invariant every known in family { are_linked(start, known, files) }
    invariant every next in pending { are_linked(start, next, files) }
    invariant every known in family {
      every other in opposites[known] { family.has(other) or pending.has(other) }
    }

    if family.has(id) { continue }
    family.add(id)
    pending.extend(opposites[id])
  }

  family
}

// Returns one name for each separate file among `names`, following the links of all the `files`.
pub fn one_name_each(names: [Witness], files: [Witness]) -> List<Witness> {
  proved require every name in names { files.has(name) }
  claim every name in result { names.has(name) }
  claim are_unlinked(result, files)
  claim result.size <= names.size

  var kept = List<Witness>(), counted = Set<FileId>()
  opposites = opposites_in(files)
  for name in names {
    invariant splits_none(counted, files)
    invariant every file in kept { counted.has(file.stick_id) }

    if counted.has(name.stick_id) { continue }
    counted.add_all(family_of(name.stick_id, opposites, proof_only(files)))
    kept.push(name)
  }

  kept
}
