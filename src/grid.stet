// Places on a level's grid, and the four ways to go from one.

// Columns and rows count from 1, as they do in a map file.
pub data Cell { column: Size, row: Size }

pub Cell is Shown {
  fn text(self) -> Text { "{@column},{@row}" }
}

pub table Direction | eastward: Int | southward: Int {
  north             | 0             | -1
  east              | 1             | 0
  south             | 0             | 1
  west              | -1            | 0
}

pub table opposite(direction: Direction) -> Direction {
  :north => :south
  :east  => :west
  :south => :north
  :west  => :east
}

// Returns none at the edge of the grid.
pub fn Cell.next(self, direction: Direction) -> Cell? {
  Cell {
    column: try Size.of(@column + direction.eastward),
    row: try Size.of(@row + direction.southward),
  }
}

expect Cell { column: 3, row: 5 }.next(:north) == Cell { column: 3, row: 4 }
expect Cell { column: 3, row: 5 }.next(:east) == Cell { column: 4, row: 5 }
expect Cell { column: 0, row: 5 }.next(:west) is none

// A step can always be retraced.
claim every cell: Cell, direction: Direction {
  if cell.next(direction) is some(next) { next.next(opposite(direction)) == cell }
}
