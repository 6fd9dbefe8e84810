// Works out what rounding the identical files show. This is for the reader: a verdict allows for
// any rounding that its own two stamps could have had.
import ./offsets { Offset }
import ./sides { Side }
import ./stamps { Grain, grain_of }

pub type Direction = down | up | either

pub data Rounding { side: Side, grain: Grain, direction: Direction, files: Size }

// Returns the rounding on each side that has some, among the files that support this offset.
pub fn seen_in(offset: Offset) -> List<Rounding> {
  // Nothing is said to be rounded to nanoseconds, which is no rounding.
  claim every seen in result { seen.grain is not :exact }

  var by_side = Map<Side, Rounding>()
  for file in offset.support {
    excess = file.times.stick - file.times.depot - offset.range.middle()
    (stick, depot) = (grain_of(file.times.stick), grain_of(file.times.depot))

    // An irregular offset isn't known exactly, so only the steps can show that a time was moved.
    is_rounded = if offset.kind is :irregular { stick != depot } else { excess != 0 }
    if not is_rounded { continue }

    // The copy with the coarser time is the one that was rounded.
    (side, grain, moved_by) = if stick.step >= depot.step {
      (Side.stick, stick, excess)
    } else {
      (Side.depot, depot, -excess)
    }

    // An irregular offset isn't known closely enough to tell the direction.
    direction: Direction = if offset.kind is :irregular {
      :either
    } else if moved_by < 0 {
      :down
    } else {
      :up
    }

    edit rounding = by_side.get_or_insert(side, Rounding { side, grain, direction, files: 0 })
    rounding.files += 1
    if rounding.direction != direction { rounding.direction = :either }
    if grain.step < rounding.grain.step { rounding.grain = grain }
  }

  by_side.values()
}
