// What it means for a stretch of a walk to have a twin, and why the longest one is found. Only
// proofs use this.
part of walk

// Whether someone could stand at each of `twins` in turn, somewhere other than the walker, make the
// same moves as she did from step `first` on, and be told the same words.
pub spec fn Walk.is_mistakable(self, first: Int, twins: [Cell]) -> Bool {
  0 <= first < first + twins.size <= @steps.size
    and (every i in 0..twins.size {
      twins[i] != @steps[first + i].cell
        and @descriptions.get(twins[i]) == @steps[first + i].description
    })
    and every i in 1..twins.size {
      @steps[first + i].direction is some(direction) and twins[i - 1].next(direction) == twins[i]
    }
}

// How many of the last descriptions would have been the same on a walk that ended at `twin`.
spec fn matched(descriptions: Map<Cell, Text>, steps: [Step], twin: Cell) -> Int {
  claim 0 <= result <= steps.size

  last = steps.last() else return 0
  if twin == last.cell or descriptions.get(twin) != last.description { return 0 }
  direction = last.direction else return 1
  previous = twin.next(opposite(direction)) else return 1
  1 + matched(descriptions, steps[..steps.size - 1], previous)
}

spec fn has_longest_mix_up(descriptions: Map<Cell, Text>, steps: [Step]) -> Bool {
  last = steps.last() else return true
  mix_up = last.mix_up else return every twin: Cell { matched(descriptions, steps, twin) == 0 }
  mix_up.length > 0
    and mix_up.length == matched(descriptions, steps, mix_up.twin)
    and every twin: Cell { matched(descriptions, steps, twin) <= mix_up.length }
}

proof fn twins_are_matched(walk: Walk, first: Int, twins: [Cell]) {
  require walk.is_mistakable(first, twins)
  claim matched(walk.descriptions.value, walk.steps[..first + twins.size], twins[twins.size - 1])
    >= twins.size

  if twins.size > 1 { twins_are_matched(walk, first, twins[..twins.size - 1]) }
}

// A twin keeps the same distance from the walker for as long as it matches.
proof fn matches_go_back(walk: Walk, last: Int, twin: Cell, earlier: Int, cell: Cell) {
  require 0 <= earlier <= last < walk.steps.size
  require last - earlier < matched(walk.descriptions.value, walk.steps[..last + 1], twin)
  require cell.column - walk.steps[earlier].cell.column
    == twin.column - walk.steps[last].cell.column
  require cell.row - walk.steps[earlier].cell.row == twin.row - walk.steps[last].cell.row
  claim walk.descriptions.get(cell) == walk.steps[earlier].description
  decreases last

  if earlier < last
      and walk.steps[last].direction is some(direction)
      and twin.next(opposite(direction)) is some(previous) {
    matches_go_back(walk, last - 1, previous, earlier, cell)
  }
}
