// Finds the moments at which files were copied without their times. A file that was stamped then
// shows when it was copied, and not when it was edited.
import ./offsets { MinFiles, Offset }
import ./stamps { Nanos, Stamps, minute }
import ./survey { Side }

// The times, in order, of the identical files that no clock explains.
pub type Restamps { stick: List<Nanos>, depot: List<Nanos>, min_files: MinFiles }

pub fn Restamps.new(found: [Offset], min_files: MinFiles) -> Restamps {
  var stick = List<Nanos>(), depot = List<Nanos>()
  for offset in found {
    if offset.kind is :zone or offset.is_adopted() { continue }

    // A copy is made after its original, so the later of the two times is the false one.
    for file in offset.support + offset.repeats {
      if file.times.stick > file.times.depot {
        stick.push(file.times.stick)
      } else {
        depot.push(file.times.depot)
      }
    }
  }

  Restamps { stick: stick.sorted(), depot: depot.sorted(), min_files }
}

// Returns a side on which enough of those files were stamped within a minute of this one.
pub fn Restamps.suspect(self, times: Stamps) -> Side? {
  if count_near(@stick, times.stick) >= @min_files { return :stick }
  if count_near(@depot, times.depot) >= @min_files { return :depot }
  none
}

fn count_near(sorted: [Nanos], time: Nanos) -> Int {
  sorted.partition_point(each => each <= time + minute)
    - sorted.partition_point(each => each < time - minute)
}
