// Learns the clocks from the identical files, and applies them to the files that differ.
import zone { Zone }
import ./offsets { MinFiles, Witness }
import ./order { Order }
import ./restamps { Restamps }
import ./seasons { Model }
import ./stamps { Stamps }
import ./survey { Item, Side }

// `restamped` is a side whose time seems to be that of a copy, which leaves the order unclear.
pub data Edit { name: Text, times: Stamps, order: Order, restamped: Side? }

pub data Comparison { model: Model, edits: List<Edit> }

pub fn compare(items: [Item], min_files: MinFiles, local: Zone) -> Comparison {
  // Only a file whose contents differ is reported as edited, and every such file is.
  claim every change in result.edits {
    any item in items {
      item.name == change.name and item.finding is :compared(pair) and not pair.is_identical
    }
  }

  claim result.edits.size
    == items.count(item => item.finding is :compared(pair) and not pair.is_identical)

  model = Model(items.filter_map(witness_in), min_files, local)
  copies = Restamps(model.offsets, model.fallback().range, min_files)
  var edits = List<Edit>()
  for item in items {
    if item.finding is :compared(pair) and not pair.is_identical {
      restamped = copies.suspect(pair.times)
      verdict = if restamped is none { judge(model, pair.times) } else { :unclear }
      edits.push(Edit { name: item.name, times: pair.times, order: verdict, restamped })
    }
  }

  Comparison { model, edits }
}

fn judge(model: Model, times: Stamps) -> Order {
  order.decide(times, model.candidates(times.stick).map(candidate => candidate.range))
}

// Empty files match by accident, and a file that's linked into both folders has only one time, so
// neither says anything about the clocks.
fn witness_in(item: Item) -> Witness? {
  claim if result is not none { item.finding is :compared(pair) and pair.is_identical }

  :compared(pair) = item.finding else return none
  if not pair.is_identical or pair.is_empty or pair.stick_id == pair.depot_id { return none }
  Witness { name: item.name, times: pair.times, stick_id: pair.stick_id, depot_id: pair.depot_id }
}
