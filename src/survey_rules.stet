// What a place's confusion means. Only proofs use this.
part of survey

// Where an arrow key takes a walker. A bump leaves her where she was.
spec fn after_key(descriptions: Map<Cell, Text>, cell: Cell, way: Direction) -> Cell {
  if cell.next(way) is some(next) and descriptions.has(next) { next } else { cell }
}

// Whether walkers at `a` and `b` are told the same words on every walk of up to this many steps.
spec fn stay_alike(descriptions: Map<Cell, Text>, a: Cell, b: Cell, steps: Int) -> Bool {
  decreases max(steps, 0)

  if descriptions.get(a) != descriptions.get(b) { return false }
  steps <= 0 or every way: Direction {
    stay_alike(
      descriptions,
      after_key(descriptions, a, way),
      after_key(descriptions, b, way),
      steps - 1,
    )
  }
}

spec fn has_twin(descriptions: Map<Cell, Text>, cell: Cell, steps: Int) -> Bool {
  any twin, _ in descriptions { twin != cell and stay_alike(descriptions, cell, twin, steps) }
}

spec fn takes_steps(descriptions: Map<Cell, Text>, cell: Cell, steps: Int) -> Bool {
  opaque
  not has_twin(descriptions, cell, steps)
    and (steps == 0 or has_twin(descriptions, cell, steps - 1))
}

spec fn is_endless(descriptions: Map<Cell, Text>, cell: Cell) -> Bool {
  opaque
  any twin, _ in descriptions {
    twin != cell and every steps: Size { stay_alike(descriptions, cell, twin, steps) }
  }
}

spec fn is_right(descriptions: Map<Cell, Text>, cell: Cell, confusion: Confusion) -> Bool {
  match confusion {
    :steps(steps) => takes_steps(descriptions, cell, steps)
    :endless => is_endless(descriptions, cell)
  }
}

spec fn is_worst_first(confusion: Map<Cell, Confusion>, worst: [Cell]) -> Bool {
  (every cell: Cell {
    worst.has(cell) == (confusion.get(cell) is some(found) and found != :steps(0))
  })
    and every later in 0..worst.size {
      every sooner in 0..later {
        worst[sooner] != worst[later]
          and if confusion.get(worst[sooner]) is some(:steps(most)) {
            confusion.get(worst[later]) is some(:steps(steps)) and steps <= most
          } else {
            true
          }
      }
    }
}
