// What a place's confusion means. Only proofs use this.
part of survey

// Where an arrow key takes a walker. A bump leaves her where she was.
spec fn after_key(descriptions: Map<Cell, Text>, cell: Cell, way: Direction) -> Cell {
  if cell.next(way) is some(next) and descriptions.has(next) { next } else { cell }
}

// Whether walkers at `a` and `b` are told the same words on every walk of up to this many steps.
spec fn stay_alike(descriptions: Map<Cell, Text>, a: Cell, b: Cell, steps: Int) -> Bool {
  decreases max(steps, 0)

  if descriptions.get(a) != descriptions.get(b) { return false }
  steps <= 0 or every way: Direction {
    stay_alike(
      descriptions,
      after_key(descriptions, a, way),
      after_key(descriptions, b, way),
      steps - 1,
    )
  }
}

spec fn has_twin(descriptions: Map<Cell, Text>, cell: Cell, steps: Int) -> Bool {
  any twin, _ in descriptions { twin != cell and stay_alike(descriptions, cell, twin, steps) }
}

spec fn takes_steps(descriptions: Map<Cell, Text>, cell: Cell, steps: Int) -> Bool {
  opaque
  not has_twin(descriptions, cell, steps)
    and (steps == 0 or has_twin(descriptions, cell, steps - 1))
}

spec fn is_endless(descriptions: Map<Cell, Text>, cell: Cell) -> Bool {
  opaque
  any twin, _ in descriptions {
    twin != cell and every steps: Size { stay_alike(descriptions, cell, twin, steps) }
  }
}

spec fn is_right(descriptions: Map<Cell, Text>, cell: Cell, confusion: Confusion) -> Bool {
  match confusion {
    :steps(steps) => takes_steps(descriptions, cell, steps)
    :endless => is_endless(descriptions, cell)
  }
}

pub spec fn is_worst_first(confusion: Map<Cell, Confusion>, worst: [Cell]) -> Bool {
  (every cell: Cell {
    worst.has(cell) == (confusion.get(cell) is some(found) and found != :steps(0))
  })
    and every later in 0..worst.size {
      every sooner in 0..later {
        worst[sooner] != worst[later]
          and if confusion.get(worst[sooner]) is some(:steps(most)) {
            confusion.get(worst[later]) is some(:steps(steps)) and steps <= most
          } else {
            true
          }
      }
    }
}

// This holds unless a name in the map imitates a description's own wording.
spec fn says_what_is_blocked(descriptions: Map<Cell, Text>) -> Bool {
  every a: Cell, b: Cell, way: Direction {
    descriptions.get(a) != descriptions.get(b)
      or not descriptions.has(a)
      or (after_key(descriptions, a, way) == a) == (after_key(descriptions, b, way) == b)
  }
}

// The map never overstates: no real walk is down to one candidate sooner than it says.
pub proof fn no_walk_is_sure_sooner(taken: Walk, confusion: Confusion) {
  require says_what_is_blocked(taken.descriptions.value)
  require is_right(taken.descriptions.value, taken.steps[0].cell, confusion)
  require if confusion is :steps(steps) { taken.steps.size - 1 < steps }
  claim taken.candidates.size > 1

  descriptions = taken.descriptions.value
  start = taken.steps[0].cell
  last = taken.steps.size - 1
  lasting = if confusion is :steps(steps) { steps - 1 } else { last }
  if descriptions.keys()
        .first_where(twin => twin != start and stay_alike(descriptions, start, twin, lasting))
      is some(twin) {
    twin_keeps_up(taken, twin, lasting, last)
  }
}

// Where the walk's keys have taken someone who started at `twin`, as of this step.
spec fn twin_at(taken: Walk, twin: Cell, step: Int) -> Cell {
  decreases max(step, 0)

  if step <= 0 { return twin }
  way = taken.steps.get(step)?.direction else return twin
  after_key(taken.descriptions.value, twin_at(taken, twin, step - 1), way)
}

proof fn twin_keeps_up(taken: Walk, twin: Cell, lasting: Int, step: Int) {
  require says_what_is_blocked(taken.descriptions.value),
    0 <= step < taken.steps.size,
    step <= lasting
  require twin != taken.steps[0].cell,
    stay_alike(taken.descriptions.value, taken.steps[0].cell, twin, lasting)
  claim twin_at(taken, twin, step) != taken.steps[step].cell
    and stay_alike(
      taken.descriptions.value,
      taken.steps[step].cell,
      twin_at(taken, twin, step),
      lasting - step,
    )
    and fits(taken.descriptions.value, taken.steps[..step + 1], twin_at(taken, twin, step))
  decreases step

  if step > 0 and taken.steps[step].direction is some(way) {
    twin_keeps_up(taken, twin, lasting, step - 1)
    prove after_key(taken.descriptions.value, taken.steps[step - 1].cell, way)
      == taken.steps[step].cell
  }
}
