// Finds the stretches of a walk that could be mistaken for a walk somewhere else.
//
// Once the candidates are down to one they stay there, since they assume a perfect memory. A real
// player loses her bearings, so this asks what she could tell if she lost them at any step.
import ./grid { Cell, Direction, opposite }

// The walk's last `length` descriptions would have been the same on a walk that ended at `twin`.
pub data MixUp { twin: Cell, length: Size }

// For each place that's like the walker's, how many descriptions in a row it has matched.
pub type Tracker { pub readonly lengths: Frozen<Map<Cell, Size>> }

pub fn Tracker.new() -> Tracker { Tracker { lengths: Frozen.of(Map()) } }

pub spec fn Tracker.length_at(self, cell: Cell) -> Int { @lengths.get(cell) else 0 }

// Takes in a step to `here`, and returns the longest mix-up that ends with it.
pub fn Tracker.follow(
  edit self,
  descriptions: Map<Cell, Text>,
  direction: Direction?,
  here: Cell,
) -> MixUp? {
  claim every twin: Cell {
    @length_at(twin)
      == if twin != here and descriptions.get(twin) == descriptions.get(here) {
        (old self).length_behind(twin, direction) + 1
      } else {
        0
      }
  }

  claim every twin: Cell { @length_at(twin) <= (result?.length else 0) }
  claim if result is some(found) { found.length > 0 and found.length == @length_at(found.twin) }

  description = descriptions[here]
  var lengths = Map<Cell, Size>(), longest: MixUp? = none
  for twin, words in descriptions {
    invariant every place: Cell {
      (lengths.get(place) else 0)
        == if place != here and descriptions.get(place) == description and not _rest.has(place) {
          @length_behind(place, direction) + 1
        } else {
          0
        }
    }

    invariant every place: Cell { (lengths.get(place) else 0) <= (longest?.length else 0) }

    if twin == here or words != description { continue }
    length = @length_behind(twin, direction) + 1
    lengths[twin] = length
    if length > (longest?.length else 0) { longest = MixUp { twin, length } }
  }

  @lengths = Frozen.of(lengths)
  longest
}

pub fn Tracker.length_behind(self, cell: Cell, direction: Direction?) -> Size {
  moved = direction else return 0
  previous = cell.next(opposite(moved)) else return 0
  @lengths.get(previous) else 0
}
