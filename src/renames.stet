// Pairs a file that's only on the stick with one that's only at the depot, if they have the same
// contents. Renaming keeps a file's time, so such a pair is evidence like any other.
import io
import sha256
import ./survey { Item, Side }

// The positions, among the items, of files that look alike.
type Twins { stick: List<Size> = [], depot: List<Size> = [] }

fn Twins.add(edit self, side: Side, at: Size) {
  match side {
    :stick => @stick.push(at)
    :depot => @depot.push(at)
  }
}

// Replaces each such pair of items with one, under its name on the stick.
pub fn pair_up(edit items: List<Item>, stick: io.Folder, depot: io.Folder) {
  var by_digest = Map<[u8; 32], Twins>()
  shared_sizes = sizes_on(:stick, items).intersection(sizes_on(:depot, items))
  for at in 0..items.size {
    :only(side, size) = items[at].finding else continue
    if size == 0 or not shared_sizes.has(size) { continue }

    digest = digest_of(if side is :stick { stick } else { depot }, items[at].name) catch e {
      items[at].finding = :unreadable(e)
      continue
    }

    by_digest.get_or_insert(digest, Twins {}).add(side, at)
  }

  var paired = Set<Text>()
  for _, twins in by_digest {
    // Among several copies, such as blank forms, a wrong pairing could invent an offset.
    ([from], [to]) = (twins.stick[..], twins.depot[..]) else continue

    // The digest only proposes a pair. The bytes decide.
    depot_name = items[to].name
    finding = survey.compare_files(stick, items[from].name, depot, depot_name)
    if finding is :compared(pair) and not pair.is_identical { continue }

    items[from] = Item { name: items[from].name, finding, depot_name }
    paired.add(depot_name)
  }

  items.retain(item => not paired.has(item.name))
}

fn sizes_on(side: Side, items: [Item]) -> Set<Int> {
  Set.of(items.filter_map(item => if item.finding is :only(place, size) and place == side {
    size
  } else {
    none
  }))
}

fn digest_of(folder: io.Folder, name: Str) -> [u8; 32] {
  var hash = sha256.Sha256.new()
  folder.open(name).read_with(chunk => hash.add(chunk))
  hash.digest()
}
