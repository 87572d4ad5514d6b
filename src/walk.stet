// A walk through a level, and the places that a player who took it might be in.
part walk_secrecy, walk_twins

import ./grid { Cell, Direction, opposite }
import ./mix_ups { MixUp, Tracker }

// The description of each place where the walker can stand.
pub type Descriptions = Frozen<Map<Cell, Text>>

// A walk's first step is its start, and is the only one without a direction.
pub data Step {
  direction: Direction?,
  cell: Cell,
  description: Text,
  candidate_count: Size,
  mix_up: MixUp?,
}

// Steps `first` to `last` of a walk, and the places elsewhere that give the same descriptions.
pub data Stretch { first: Size, last: Size, twins: List<Cell> }

pub type Walk {
  pub readonly descriptions: Descriptions,
  pub readonly steps: List<Step>,
  pub readonly candidates: Frozen<Set<Cell>>,
  tracker: Tracker,
} where steps.size > 0
  // The true position is always among the candidates.
  claim @candidates.has(@steps[@steps.size - 1].cell)
  // The candidates are all the places that fit the whole walk, and no others.
  claim every cell: Cell {
    @candidates.has(cell) == fits(@descriptions.value, @steps, cell)
  }
  claim @steps[@steps.size - 1].candidate_count == @candidates.size
  claim every i in 0..@steps.size {
    @steps[i].candidate_count == count_fitting(@descriptions.value, @steps[..i + 1])
  }
  // Each step is told its own place's description, and is one move on from the step before.
  claim every step in @steps { @descriptions.get(step.cell) == step.description }
  claim every i in 1..@steps.size {
    @steps[i].direction is some(direction) and @steps[i - 1].cell.next(direction) == @steps[i].cell
  }
  claim @steps[0].direction is none
  // Each step has the longest mix-up that ends with it.
  claim every i in 0..@steps.size { has_longest_mix_up(@descriptions.value, @steps[..i + 1]) }
  claim every twin: Cell {
    @tracker.length_at(twin) == matched(@descriptions.value, @steps, twin)
  }

// Whether someone who made these moves and ended at `cell` would have been told the same words all
// the way. It doesn't look at where the walker really was.
pub spec fn fits(descriptions: Map<Cell, Text>, steps: [Step], cell: Cell) -> Bool {
  last = steps.last() else return true
  if descriptions.get(cell) != last.description { return false }
  direction = last.direction else return true
  cell.next(opposite(direction)) is some(previous)
    and fits(descriptions, steps[..steps.size - 1], previous)
}

spec fn count_fitting(descriptions: Map<Cell, Text>, steps: [Step]) -> Int {
  descriptions.keys().count(cell => fits(descriptions, steps, cell))
}

proof fn candidates_are_counted(
  descriptions: Map<Cell, Text>,
  steps: [Step],
  candidates: Set<Cell>,
) {
  require steps.size > 0
  require every cell: Cell { candidates.has(cell) == fits(descriptions, steps, cell) }
  claim candidates.size == count_fitting(descriptions, steps)

  fitting = descriptions.keys().filter(cell => fits(descriptions, steps, cell))
  pigeonhole(fitting, cell => cell, candidates.keys())
  pigeonhole(candidates.keys(), cell => cell, fitting)
}

pub fn Walk.new(descriptions: Descriptions, start: Cell) -> Walk {
  require descriptions.has(start)
  claim result.steps.size == 1 and result.last().cell == start and result.last().direction is none
  claim identical(result.descriptions, descriptions)

  description = descriptions.value[start]
  var candidates = Set<Cell>()
  for cell, words in descriptions.value {
    invariant every place: Cell {
      candidates.has(place) == (descriptions.get(place) == description and not _rest.has(place))
    }

    if words == description { candidates.add(cell) }
  }

  var tracker = Tracker.new()
  mix_up = tracker.follow(descriptions.value, none, start)
  first = Step {
    direction: none,
    cell: start,
    description,
    candidate_count: candidates.size,
    mix_up,
  }

  proof candidates_are_counted(descriptions.value, [first], candidates)
  Walk { descriptions, steps: [first], candidates: Frozen.of(candidates), tracker }
}

pub fn Walk.last(self) -> read Step { @steps[@steps.size - 1] }

// Returns false if the way is blocked. A bump isn't a step, and rules nothing out, since the last
// description already said which ways are blocked.
pub fn Walk.go(edit self, direction: Direction) -> Bool {
  claim result == (old @last().cell.next(direction) is some(cell) and @descriptions.has(cell))
  claim identical(@descriptions, old @descriptions)
  claim if not result { identical(self, old self) }
  claim if result {
    @steps == old @steps + [@last()]
      and @last().direction == direction
      and @last().cell == old @last().cell.next(direction)
  }

  cell = @last().cell.next(direction) else return false
  description = @descriptions.get(cell) else return false
  candidates = advance(@descriptions.value, @candidates.value, direction, description)
  mix_up = @tracker.follow(@descriptions.value, direction, cell)
  @steps.push(Step { direction, cell, description, candidate_count: candidates.size, mix_up })
  proof candidates_are_counted(@descriptions.value, @steps, candidates)

  // These steps keep the proof of the Walk's claims short.
  prove every twin: Cell {
    @tracker.length_at(twin) == matched(@descriptions.value, @steps, twin)
  }

  // The new step has its longest mix-up, and the earlier ones are as they were.
  prove has_longest_mix_up(@descriptions.value, @steps)
    and every i in 0..@steps.size - 1 { @steps[..i + 1] == (old @steps)[..i + 1] }

  @candidates = Frozen.of(candidates)
  true
}

// Whether this walk makes the same moves as the beginning of `other`, through the same places.
pub spec fn Walk.follows(self, other: Walk) -> Bool {
  @steps.size <= other.steps.size and every i in 0..@steps.size {
    @steps[i].cell == other.steps[i].cell and @steps[i].direction == other.steps[i].direction
  }
}

// Takes the steps again, as far as there's somewhere to stand, and gets these descriptions for
// them.
pub fn Walk.retraced(self, descriptions: Descriptions) -> Walk {
  proved require descriptions.has(@steps[0].cell)
  claim identical(result.descriptions, descriptions)

  // It takes the very same steps, and stops short only at one that's blocked.
  claim result.follows(self)
  claim result.steps.size == @steps.size or not descriptions.has(@steps[result.steps.size].cell)

  var again = Walk.new(descriptions, @steps[0].cell)
  for number in 1..@steps.size {
    invariant again.steps.size == number and identical(again.descriptions, descriptions)
    invariant again.follows(self)

    if not descriptions.has(@steps[number].cell) { break }
    again.repeat(@steps[number])
  }

  again
}

// Takes another walk's step, from the place where that walk took it.
pub fn Walk.repeat(edit self, step: Step) {
  // So neither of the panics below can happen.
  proved require step.direction is some(direction) and @last().cell.next(direction) == step.cell
  proved require @descriptions.has(step.cell)

  claim identical(@descriptions, old @descriptions) and @steps == old @steps + [@last()]
  claim @last().cell == step.cell and @last().direction == step.direction

  direction = step.direction else panic("only a walk's start has no direction")
  if not @go(direction) { panic("there's somewhere to stand at that step") }
}

// Moves each candidate, and keeps those that arrive somewhere with this description.
fn advance(
  descriptions: Map<Cell, Text>,
  candidates: Set<Cell>,
  direction: Direction,
  description: Str,
) -> Set<Cell> {
  claim every cell: Cell {
    result.has(cell)
      == (descriptions.get(cell) == description
        and cell.next(opposite(direction)) is some(previous)
        and candidates.has(previous))
  }

  var arrivals = Set<Cell>()
  for candidate in candidates {
    invariant every cell: Cell {
      arrivals.has(cell)
        == (descriptions.get(cell) == description
          and cell.next(opposite(direction)) is some(previous)
          and candidates.has(previous)
          and not _rest.has(previous))
    }

    if candidate.next(direction) is some(next) and descriptions.get(next) == description {
      arrivals.add(next)
    }
  }

  arrivals
}

// Whether `cell` was a candidate as of the walk's first `count` steps. This follows that one place
// back, so a replay only pays for the places that it draws.
pub fn Walk.was_candidate(self, cell: Cell, count: Size) -> Bool {
  require 1 <= count <= @steps.size
  claim result == fits(@descriptions.value, @steps[..count], cell)

  if count == @steps.size { return @candidates.has(cell) }
  var place = cell, number = count - 1
  while @descriptions.get(place) == @steps[number].description {
    invariant fits(@descriptions.value, @steps[..count], cell)
      == fits(@descriptions.value, @steps[..number + 1], place)

    direction = @steps[number].direction else return true
    place = place.next(opposite(direction)) else return false
    number -= 1
  }

  false
}

// Returns how many steps it took until just one candidate was left, if that has happened.
pub fn Walk.steps_until_sure(self) -> Size? {
  claim if result is some(sure) {
    sure < @steps.size and count_fitting(@descriptions.value, @steps[..sure + 1]) == 1
  }

  claim every i in 0..(result else @steps.size) {
    count_fitting(@descriptions.value, @steps[..i + 1]) != 1
  }

  @steps.find_where(step => step.candidate_count == 1)
}

pub fn Walk.longest_confusion(self) -> Stretch? { @longest_confusion_within(@steps.size) }

// Returns where confusion lasts longest in the first `count` steps, or none if none of them has a
// look-alike. The earliest wins a tie.
pub fn Walk.longest_confusion_within(self, count: Size) -> Stretch? {
  require count <= @steps.size

  // Its twins are a real walk somewhere else, which is told the same words.
  claim if result is some(stretch) {
    @is_mistakable(stretch.first, stretch.twins)
      and stretch.last + 1 == stretch.first + stretch.twins.size
      and stretch.last < count
  }

  // No such walk is longer, or is as long and begins earlier.
  claim every first: Size, twins: List<Cell> {
    if @is_mistakable(first, twins) and first + twins.size <= count {
      result is some(stretch)
        and twins.size <= stretch.twins.size
        and (twins.size < stretch.twins.size or first >= stretch.first)
    }
  }

  prove every first: Size, twins: List<Cell> {
    if @is_mistakable(first, twins) {
      (@steps[first + twins.size - 1].mix_up?.length else 0) >= twins.size
    }
  } by {
    twins_are_matched(self, first, twins)
  }

  last = try @steps[..count].find_max_by(step => step.mix_up?.length else 0)
  end = @steps[last]
  mix_up = try end.mix_up
  first = last + 1 - mix_up.length
  twins = @steps[first..last + 1].map(step => Cell {
    column: step.cell.column + mix_up.twin.column - end.cell.column,
    row: step.cell.row + mix_up.twin.row - end.cell.row,
  })

  prove every i in 0..twins.size {
    @descriptions.get(twins[i]) == @steps[first + i].description
  } by {
    matches_go_back(self, last, mix_up.twin, first + i, twins[i])
  }

  Stretch { first, last, twins }
}
