// Pairs a file that's only on the stick with one that's only at the depot, if they have the same
// contents. Renaming keeps a file's time, so such a pair is evidence like any other.
import io
import ./contents { Digest }
import ./sides { Side }
import ./survey { Item }

// The positions, among the items, of files that look alike.
type Twins { stick: List<Size> = [], depot: List<Size> = [] }

fn Twins.add(edit self, side: Side, at: Size) {
  match side {
    :stick => @stick.push(at)
    :depot => @depot.push(at)
  }
}

spec fn lists(item: Item, name: Str) -> Bool { item.name == name or item.depot_name == name }

spec fn share_no_name(a: Item, b: Item) -> Bool {
  not lists(a, b.name) and (b.depot_name is not some(name) or not lists(a, name))
}

spec fn was_only_on(side: Side, name: Str, items: [Item]) -> Bool {
  any item in items {
    item.name == name and item.finding is :only(place, _) and place == side
  }
}

// The item is as it was, unless its file was on one side only and turned out to be unreadable.
spec fn is_unpaired(item: Item, was: Item) -> Bool {
  item.name == was.name
    and item.depot_name is none
    and (identical(item.finding, was.finding)
      or (was.finding is :only(_, _) and item.finding is :unreadable(_)))
}

// The item joins a file from each side, which are identical unless they couldn't be compared.
spec fn is_paired(item: Item, before: [Item]) -> Bool {
  item.depot_name is some(name)
    and was_only_on(:stick, item.name, before)
    and was_only_on(:depot, name, before)
    and (item.finding is :unreadable(_) or (item.finding is :compared(pair) and pair.is_identical))
}

// Replaces each such pair of items with one, under its name on the stick.
pub fn pair_up(edit items: List<Item>, stick: io.Folder, depot: io.Folder) {
  proved require survey.is_one_per_path(items)

  // No file is lost, and none is listed twice.
  claim every was in old items {
    any item in items { lists(item, was.name) }
  }

  claim every item in items { item.depot_name != item.name }
  claim every j in 0..items.size {
    every i in 0..j { share_no_name(items[i], items[j]) }
  }

  // Nothing else changes.
  claim every item in items {
    is_paired(item, old items) or any was in old items { is_unpaired(item, was) }
  }

  // It's the bytes of those two files that were found identical.
  claim every item in items {
    if item.depot_name is some(name) and item.finding is :compared(pair) {
      survey.was_compared(pair, stick.name_of(item.name), depot.name_of(name))
    }
  }

  var paired = Set<Text>()
  proposed = propose_pairs(edit items, stick, depot)
  for at, (from, to) in proposed {
    invariant items.size == (old items).size
    invariant every i in 0..items.size { items[i].name == (old items)[i].name }
    invariant every i in 0..items.size {
      is_unpaired(items[i], (old items)[i]) or is_paired(items[i], old items)
    }

    invariant every item in items {
      if item.depot_name is some(name) { paired.has(name) }
    }

    invariant every name in paired {
      was_only_on(:depot, name, old items) and any item in items { item.depot_name == name }
    }

    invariant every later in proposed[at..] {
      items[later.0].depot_name is none and not paired.has(items[later.1].name)
    }

    invariant every j in 0..items.size {
      every i in 0..j {
        items[i].depot_name is none or items[i].depot_name != items[j].depot_name
      }
    }

    invariant every item in items {
      if item.depot_name is some(name) and item.finding is :compared(pair) {
        survey.was_compared(pair, stick.name_of(item.name), depot.name_of(name))
      }
    }

    // The digest only proposes a pair. The bytes decide.
    depot_name = items[to].name
    finding = survey.compare_files(stick, items[from].name, depot, depot_name)
    if finding is :compared(pair) and not pair.is_identical { continue }

    items[from] = Item { name: items[from].name, finding, depot_name }
    paired.add(depot_name)
  }

  prove every item in items { item.depot_name is none or not paired.has(item.name) }
  prove every item in items { item.depot_name != item.name }
  prove every was in old items {
    any item in items { not paired.has(item.name) and lists(item, was.name) }
  }

  items.retain(item => not paired.has(item.name))
}

// Returns the positions of a file on the stick and one at the depot that alone have some digest.
// Marks the files that it can't read.
fn propose_pairs(edit items: List<Item>, stick: io.Folder, depot: io.Folder) -> List<(Size, Size)> {
  proved require every item in items { item.depot_name is none }
  claim items.size == (old items).size
  claim every i in 0..items.size { is_unpaired(items[i], (old items)[i]) }
  claim every pair in result {
    is_only_on(:stick, pair.0, old items) and is_only_on(:depot, pair.1, old items)
  }

  claim every j in 0..result.size {
    every i in 0..j { result[i].0 != result[j].0 and result[i].1 != result[j].1 }
  }

  var by_digest = Map<Digest, Twins>()
  shared_sizes = sizes_on(:stick, items).intersection(sizes_on(:depot, items))
  for at in 0..items.size {
    invariant every _, twins in by_digest {
      (every i in twins.stick { i < at and is_only_on(:stick, i, old items) })
        and every i in twins.depot { i < at and is_only_on(:depot, i, old items) }
    }

    invariant every one, twins in by_digest {
      every other, others in by_digest { one == other or are_apart(twins, others) }
    }

    :only(side, size) = items[at].finding else continue
    if size == 0 or not shared_sizes.has(size) { continue }

    folder = if side is :stick { stick } else { depot }
    digest = contents.digest_of(folder.open(items[at].name)) catch e {
      items[at].finding = :unreadable(e)
      continue
    }

    by_digest.get_or_insert(digest, Twins {}).add(side, at)
  }

  var pairs = List<(Size, Size)>()
  for _, twins in by_digest {
    invariant every digest, later in by_digest {
      if _rest.has(digest) {
        every pair in pairs { not later.stick.has(pair.0) and not later.depot.has(pair.1) }
      }
    }

    // Among several copies, such as blank forms, a wrong pairing could invent an offset.
    if (twins.stick[..], twins.depot[..]) is ([from], [to]) { pairs.push((from, to)) }
  }

  pairs
}

spec fn is_only_on(side: Side, at: Int, items: [Item]) -> Bool {
  items.get(at) is some(item) and item.finding is :only(place, _) and place == side
}

spec fn are_apart(a: Twins, b: Twins) -> Bool {
  (every at in a.stick { not b.stick.has(at) }) and every at in a.depot { not b.depot.has(at) }
}

fn sizes_on(side: Side, items: [Item]) -> Set<Int> {
  Set.of(items.filter_map(item => if item.finding is :only(place, size) and place == side {
    size
  } else {
    none
  }))
}
