import ./describe
import ./map_file
import ./model { World }

fn start_at(file: Str, column: Size, row: Size) -> Walk {
  Walk.new(Frozen.of(describe.all_places(map_file.parse(file))), Cell { column, row })
}

test "the candidates narrow along a corridor" {
  var walk = start_at("{model.legend}|.....,.", 2, 1)
  expect walk.candidates.keys().map(cell => cell.column) == [2, 3, 4, 5]
  for _ in 0..4 { expect walk.go(:east) }
  expect walk.steps.map(step => step.candidate_count) == [4, 3, 2, 1, 1]
  expect walk.steps_until_sure() == 3
}

test "a bump changes nothing" {
  var walk = start_at("{model.legend}|....R", 4, 1)
  expect not walk.go(each(Direction.north, :east)) and walk.steps.size == 1
}

test "a closed door can be walked through" {
  var walk = start_at("{model.legend}|.=.", 1, 1)
  expect walk.go(:east) and walk.go(:east) and walk.last().cell == Cell { column: 3, row: 1 }
}

test "a walk is retraced in another level as far as its first blocked move" {
  var walk = start_at("{model.legend}|....", 1, 1)
  for move in [Direction.east, :east, :west, :west] { expect walk.go(move) }
  (row, columns): (Text, List<Size>) =
    each((",=/#", [1, 2, 3, 2, 1]), ("..#.", [1, 2]), ("..", [1, 2]), (".F..", [1]))

  again = walk.retraced(start_at("{model.legend}|{row}", 1, 1).descriptions)
  expect again.steps.map(step => step.cell.column) == columns
}

test "descriptions that differ by one letter aren't alike" {
  walk = start_at("floor a moss\nfloor b moss\nfloor c Moss\n|a#b#c", 1, 1)
  expect walk.candidates.keys().map(cell => cell.column) == [1, 3]
  expect walk.steps_until_sure() is none
}

test "the candidates match trying the same keys from every start" (
  seed: Int,
  start: u8,
  keys: List<Direction>,
) {
  moves = keys.first_items(8)
  world = World.drawn(seed)
  facts = world.facts()
  starts = facts.keys()
  (column, row) = starts[start % starts.size]
  var walk = start_at(world.file(), column, row)
  for move in moves { _ = walk.go(move) }

  names: List<Text> = moves.map(move => "{move.name}")
  (end, noticed) = model.experience(facts, (column, row), names)
  expect walk.last().cell == Cell { column: end.0, row: end.1 }

  var expected = Set<Cell>()
  for other in starts {
    (other_end, other_noticed) = model.experience(facts, other, names)
    if other_noticed == noticed { expected.add(Cell { column: other_end.0, row: other_end.1 }) }
  }

  expect walk.candidates.value == expected
}

test "the longest confusion can come after the walker was sure" {
  var walk = start_at("{model.legend}|,.....,#\n|########\n|#...,...", 1, 1)
  expect walk.longest_confusion() is none
  for _ in 0..6 { expect walk.go(:east) }
  expect walk.steps_until_sure() == 0
  expect walk.steps.map(step => step.mix_up?.length else 0) == [0, 1, 2, 3, 4, 4, 0]
  twins = [3, 4, 5, 6].map(column => Cell { column, row: 1 })
  expect walk.longest_confusion() == Stretch { first: 1, last: 4, twins }
}

test "the longest confusion matches trying every stretch from every other place" (
  seed: Int,
  start: u8,
  keys: List<Direction>,
) {
  world = World.drawn(seed)
  facts = world.facts()
  starts = facts.keys()
  (column, row) = starts[start % starts.size]
  var walk = start_at(world.file(), column, row)
  for move in keys.first_items(6) { _ = walk.go(move) }

  var expected: (Int, Int)? = none, longest = 0
  for last in 0..walk.steps.size {
    for first in 0..=last {
      from = walk.steps[first].cell
      moves = walk.steps[first + 1..last + 1]
        .filter_map(step => step.direction)
        .map(move => "{move.name}")
      (end, noticed) = model.experience(facts, (from.column, from.row), moves)
      if last - first + 1 > longest and starts.any(other => {
        (other_end, other_noticed) = model.experience(facts, other, moves)
        other_end != end and other_noticed == noticed
      }) {
        (expected, longest) = ((first, last), last - first + 1)
      }
    }
  }

  expect walk.longest_confusion().map(stretch => (Int(stretch.first), Int(stretch.last)))
    == expected
  if walk.longest_confusion() is some(stretch) {
    for at, twin in stretch.twins {
      step = walk.steps[stretch.first + at]
      expect twin != step.cell and walk.descriptions.get(twin) == step.description
    }
  }
}
