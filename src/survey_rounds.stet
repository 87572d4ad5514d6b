// Why the rounds find each place's confusion. Places go by their numbers here. Only proofs use
// this.
part of survey

spec fn lists_places(descriptions: Map<Cell, Text>, cells: [Cell]) -> Bool {
  cells.all_distinct(cell => cell)
    and every cell: Cell { cells.has(cell) == descriptions.has(cell) }
}

spec fn is_neighbor(cells: [Cell], place: Int, way: Direction, other: Int) -> Bool {
  if not (0 <= place < cells.size and 0 <= other < cells.size) { return false }
  if cells[place].next(way) is some(next) and cells.has(next) {
    cells[other] == next
  } else {
    other == place
  }
}

spec fn are_neighbors(cells: [Cell], neighbors: [Neighbors]) -> Bool {
  neighbors.size == cells.size and every place in 0..cells.size {
    every way: Direction { is_neighbor(cells, place, way, neighbors[place][Int(way)]) }
  }
}

spec fn are_mutual(neighbors: [Neighbors]) -> Bool {
  every place in 0..neighbors.size {
    every other in neighbors[place] { other < neighbors.size and neighbors[other].has(place) }
  }
}

spec fn group_beside(group_of: [Size], neighbors: [Neighbors], place: Int, way: Int) -> Size? {
  around = try neighbors.get(place)
  group_of.get(try around.get(way))
}

spec fn has_surroundings(
  group_of: [Size],
  neighbors: [Neighbors],
  place: Int,
  key: Surroundings,
) -> Bool {
  group_of.get(place) == key.0
    and group_beside(group_of, neighbors, place, 0) == key.1
    and group_beside(group_of, neighbors, place, 1) == key.2
    and group_beside(group_of, neighbors, place, 2) == key.3
    and group_beside(group_of, neighbors, place, 3) == key.4
}

spec fn same_surroundings(group_of: [Size], neighbors: [Neighbors], a: Int, b: Int) -> Bool {
  group_of.get(a) == group_of.get(b)
    and group_beside(group_of, neighbors, a, 0) == group_beside(group_of, neighbors, b, 0)
    and group_beside(group_of, neighbors, a, 1) == group_beside(group_of, neighbors, b, 1)
    and group_beside(group_of, neighbors, a, 2) == group_beside(group_of, neighbors, b, 2)
    and group_beside(group_of, neighbors, a, 3) == group_beside(group_of, neighbors, b, 3)
}

// Two places share a group if they stay alike for `round` steps, and each that's alone says since
// when.
spec fn is_round(
  descriptions: Map<Cell, Text>,
  cells: [Cell],
  partition: Partition,
  round: Int,
) -> Bool {
  partition.group_of.size == cells.size
    and (every a in 0..cells.size {
      every b in 0..cells.size {
        (partition.group_of[a] == partition.group_of[b])
          == stay_alike(descriptions, cells[a], cells[b], round)
      }
    })
    and every place, cell in cells {
      if partition.alone_since(place) is some(steps) { takes_steps(descriptions, cell, steps) }
    }
}

// The changed places fill whole groups, and only next to one can a group's members differ.
spec fn is_pending(group_of: [Size], neighbors: [Neighbors], changed: [Size]) -> Bool {
  opaque
  neighbors.size == group_of.size
    and (every place in changed { place < group_of.size })
    and every a in 0..group_of.size {
      every b in 0..group_of.size {
        if group_of[a] == group_of[b] {
          changed.has(a) == changed.has(b) and every way in 0..4 {
            changed.has(neighbors[a][way])
              or changed.has(neighbors[b][way])
              or group_beside(group_of, neighbors, a, way)
                == group_beside(group_of, neighbors, b, way)
          }
        }
      }
    }
}

spec fn is_split_by_surroundings(was: [Size], neighbors: [Neighbors], now: [Size]) -> Bool {
  opaque
  every a in 0..now.size {
    every b in 0..now.size {
      (now[a] == now[b]) == same_surroundings(was, neighbors, a, b)
    }
  }
}

// A place that was alone keeps its round, and one that has become so gets this one.
spec fn keeps_alone_since(was: Partition, now: Partition, round: Size) -> Bool {
  now.group_of.size == was.group_of.size and every place in 0..was.group_of.size {
    now.alone_since(place) == was.alone_since(place)
      or (was.alone_since(place) is none and now.alone_since(place) == round)
  }
}

// With each of these places comes every other that has the same surroundings.
spec fn is_closed(group_of: [Size], neighbors: [Neighbors], places: Set<Size>) -> Bool {
  every a in places {
    a < group_of.size and every b in 0..group_of.size {
      if same_surroundings(group_of, neighbors, a, b) { places.has(b) }
    }
  }
}

// The members of a group that are outside these places all have the same surroundings.
spec fn is_even_outside(group_of: [Size], neighbors: [Neighbors], places: Set<Size>) -> Bool {
  opaque
  every a in 0..group_of.size {
    every b in 0..group_of.size {
      places.has(a)
        or places.has(b)
        or group_of[a] != group_of[b]
        or same_surroundings(group_of, neighbors, a, b)
    }
  }
}

// A part is all the places that have certain surroundings.
spec fn is_part(group_of: [Size], neighbors: [Neighbors], part: [Size]) -> Bool {
  opaque
  part.size > 0
    and part.all_distinct(place => place)
    and (every place in part { place < group_of.size })
    and every place in 0..group_of.size {
      part.has(place) == same_surroundings(group_of, neighbors, part[0], place)
    }
}

spec fn is_in_one_group(group_of: [Size], part: [Size]) -> Bool {
  part.size > 0 and part.all_distinct(place => place) and every place in part {
    place < group_of.size and group_of.get(place) == group_of.get(part[0])
  }
}

spec fn is_split_off(was: [Size], now: [Size], part: [Size]) -> Bool {
  now.size == was.size and every a in 0..now.size {
    every b in 0..now.size {
      (now[a] == now[b]) == (was[a] == was[b] and part.has(a) == part.has(b))
    }
  }
}

// No group is split more than it should be, and each of these parts has one to itself.
spec fn is_partly_split(
  was: [Size],
  neighbors: [Neighbors],
  now: [Size],
  parts: [List<Size>],
) -> Bool {
  opaque
  now.size == was.size and every a in 0..now.size {
    every b in 0..now.size {
      same_surroundings(was, neighbors, a, b) == (now[a] == now[b])
        or (now[a] == now[b] and was[a] == was[b] and every part in parts { not part.has(a) })
    }
  }
}

proof fn a_part_is_no_larger(group_of: [Size], part: [Size], group: Size) {
  require part.all_distinct(place => place), every place in part { group_of.get(place) == group }
  claim part.size <= group_of.count_of(group)
  claim (part.size == group_of.count_of(group))
    == every place in 0..group_of.size { group_of[place] != group or part.has(place) }

  members = range_list(0, group_of.size).filter(place => group_of[place] == group)
  prove members.size == group_of.count_of(group)
  pigeonhole(part, place => Int(place), members)
  if every place in 0..group_of.size { group_of[place] != group or part.has(place) } {
    pigeonhole(members, place => place, part.map(place => Int(place)))
  }
}

proof fn alone_means_no_other(partition: Partition, place: Size) {
  require place < partition.group_of.size
  claim (partition.alone_since(place) is none) == any other in 0..partition.group_of.size {
    other != place and partition.group_of[other] == partition.group_of[place]
  }
}

proof fn only_the_affected_split(
  group_of: [Size],
  neighbors: [Neighbors],
  changed: [Size],
  affected: Set<Size>,
) {
  require are_mutual(neighbors), is_pending(group_of, neighbors, changed)
  require every other: Size {
    affected.has(other)
      == any place in changed { neighbors.get(place) is some(around) and around.has(other) }
  }

  claim is_closed(group_of, neighbors, affected)
  claim is_even_outside(group_of, neighbors, affected)

  prove every place in 0..group_of.size {
    affected.has(place) == any way in 0..4 { changed.has(neighbors[place][way]) }
  }
}

proof fn part_is_in_one_group(
  was: [Size],
  neighbors: [Neighbors],
  now: [Size],
  done: [List<Size>],
  part: [Size],
) {
  require is_partly_split(was, neighbors, now, done), is_part(was, neighbors, part)
  claim is_in_one_group(now, part)
}

proof fn one_more_part(
  was: [Size],
  neighbors: [Neighbors],
  earlier: [Size],
  now: [Size],
  done: [List<Size>],
  part: List<Size>,
) {
  require is_partly_split(was, neighbors, earlier, done), is_part(was, neighbors, part)
  require is_split_off(earlier, now, part)
  claim is_partly_split(was, neighbors, now, done + [part])
}

proof fn every_part_is_split(
  was: [Size],
  neighbors: [Neighbors],
  now: [Size],
  parts: [List<Size>],
  affected: Set<Size>,
) {
  require is_partly_split(was, neighbors, now, parts), is_even_outside(was, neighbors, affected)
  require every place in affected {
    any part in parts { part.has(place) }
  }

  claim is_split_by_surroundings(was, neighbors, now)
}

proof fn moved_are_pending(
  was: [Size],
  neighbors: [Neighbors],
  now: [Size],
  moved: [Size],
  first_new: Size,
) {
  require are_mutual(neighbors), was.size == neighbors.size, now.size == neighbors.size
  require is_split_by_surroundings(was, neighbors, now)
  require every group in was { group < first_new }, every place in moved { place < now.size }
  require every place in 0..now.size {
    if moved.has(place) { now[place] >= first_new } else { now[place] == was[place] }
  }

  claim is_pending(now, neighbors, moved)
}

proof fn twin_shares_group(
  descriptions: Map<Cell, Text>,
  cells: [Cell],
  partition: Partition,
  round: Int,
  place: Size,
) {
  require lists_places(descriptions, cells),
    partition.group_of.size == cells.size,
    place < cells.size
  require every other in 0..cells.size {
    (partition.group_of[place] == partition.group_of[other])
      == stay_alike(descriptions, cells[place], cells[other], round)
  }

  claim (partition.alone_since(place) is none) == has_twin(descriptions, cells[place], round)
}

proof fn first_round_is_right(
  descriptions: Map<Cell, Text>,
  cells: [Cell],
  neighbors: [Neighbors],
  partition: Partition,
  changed: [Size],
) {
  require lists_places(descriptions, cells),
    are_mutual(neighbors),
    neighbors.size == cells.size,
    partition.group_of.size == cells.size
  require every a in 0..cells.size {
    every b in 0..cells.size {
      (partition.group_of[a] == partition.group_of[b])
        == (descriptions.get(cells[a]) == descriptions.get(cells[b]))
    }
  }

  require every group in partition.groups { (group.alone_since else 0) == 0 }
  require changed.size == cells.size, every place in 0..cells.size { changed[place] == place }
  claim is_round(descriptions, cells, partition, 0)
  claim is_pending(partition.group_of, neighbors, changed)

  prove every place, cell in cells {
    (partition.alone_since(place) is none) == has_twin(descriptions, cell, 0)
  } by {
    twin_shares_group(descriptions, cells, partition, 0, place)
  }

  prove every place in 0..cells.size { changed[place] == place and changed.has(place) }
}

// Two places stay alike for one more step if they do so far, and so do their neighbors.
proof fn one_more_step(
  descriptions: Map<Cell, Text>,
  cells: [Cell],
  neighbors: [Neighbors],
  group_of: [Size],
  steps: Int,
  a: Int,
  b: Int,
) {
  require lists_places(descriptions, cells),
    are_neighbors(cells, neighbors),
    group_of.size == cells.size
  require steps >= 0, 0 <= a < cells.size, 0 <= b < cells.size
  require every x in 0..cells.size {
    every y in 0..cells.size {
      (group_of[x] == group_of[y]) == stay_alike(descriptions, cells[x], cells[y], steps)
    }
  }

  claim stay_alike(descriptions, cells[a], cells[b], steps + 1)
    == same_surroundings(group_of, neighbors, a, b)

  if stay_alike(descriptions, cells[a], cells[b], steps + 1) {
    alike_one_step_fewer(descriptions, cells[a], cells[b], steps)
  }

  prove every way: Direction {
    stay_alike(
      descriptions,
      after_key(descriptions, cells[a], way),
      after_key(descriptions, cells[b], way),
      steps,
    )
      == (group_beside(group_of, neighbors, a, Int(way))
        == group_beside(group_of, neighbors, b, Int(way)))
  }
}

// Places that stay alike for a number of steps also do for one step fewer.
proof fn alike_one_step_fewer(descriptions: Map<Cell, Text>, a: Cell, b: Cell, steps: Int) {
  require steps >= 0
  claim if stay_alike(descriptions, a, b, steps + 1) { stay_alike(descriptions, a, b, steps) }
  decreases steps

  if steps > 0 {
    alike_one_step_fewer(
      descriptions,
      after_key(descriptions, a, :north),
      after_key(descriptions, b, :north),
      steps - 1,
    )
    alike_one_step_fewer(
      descriptions,
      after_key(descriptions, a, :east),
      after_key(descriptions, b, :east),
      steps - 1,
    )
    alike_one_step_fewer(
      descriptions,
      after_key(descriptions, a, :south),
      after_key(descriptions, b, :south),
      steps - 1,
    )
    alike_one_step_fewer(
      descriptions,
      after_key(descriptions, a, :west),
      after_key(descriptions, b, :west),
      steps - 1,
    )
  }
}

proof fn next_round_is_right(
  descriptions: Map<Cell, Text>,
  cells: [Cell],
  neighbors: [Neighbors],
  was: Partition,
  now: Partition,
  round: Size,
) {
  require lists_places(descriptions, cells), are_neighbors(cells, neighbors), round >= 1
  require is_round(descriptions, cells, was, round - 1), keeps_alone_since(was, now, round)
  require is_split_by_surroundings(was.group_of, neighbors, now.group_of)
  claim is_round(descriptions, cells, now, round)

  prove every a in 0..cells.size, b in 0..cells.size {
    (now.group_of[a] == now.group_of[b]) == stay_alike(descriptions, cells[a], cells[b], round)
  } by {
    one_more_step(descriptions, cells, neighbors, was.group_of, round - 1, a, b)
  }

  prove every place, cell in cells {
    if now.alone_since(place) is some(steps) { takes_steps(descriptions, cell, steps) }
  } by {
    twin_shares_group(descriptions, cells, was, round - 1, place)
    twin_shares_group(descriptions, cells, now, round, place)
  }
}

// Once a round splits nothing, no later one would.
proof fn groups_last(
  descriptions: Map<Cell, Text>,
  cells: [Cell],
  neighbors: [Neighbors],
  partition: Partition,
  round: Int,
  steps: Int,
) {
  require lists_places(descriptions, cells), are_neighbors(cells, neighbors), 0 <= round <= steps
  require is_round(descriptions, cells, partition, round),
    is_pending(partition.group_of, neighbors, [])
  claim every a in 0..cells.size {
    every b in 0..cells.size {
      (partition.group_of[a] == partition.group_of[b])
        == stay_alike(descriptions, cells[a], cells[b], steps)
    }
  }

  decreases steps

  if steps > round {
    groups_last(descriptions, cells, neighbors, partition, round, steps - 1)
    prove every a in 0..cells.size, b in 0..cells.size {
      (partition.group_of[a] == partition.group_of[b])
        == stay_alike(descriptions, cells[a], cells[b], steps)
    } by {
      one_more_step(descriptions, cells, neighbors, partition.group_of, steps - 1, a, b)
    }
  }
}

// Places that stay alike for `more` steps also do for any smaller number.
proof fn alike_on_shorter_walks(
  descriptions: Map<Cell, Text>,
  a: Cell,
  b: Cell,
  steps: Int,
  more: Int,
) {
  require 0 <= steps <= more, stay_alike(descriptions, a, b, more)
  claim stay_alike(descriptions, a, b, steps)
  decreases more

  if more > steps {
    alike_one_step_fewer(descriptions, a, b, more - 1)
    alike_on_shorter_walks(descriptions, a, b, steps, more - 1)
  }
}

proof fn what_is_left_is_endless(
  descriptions: Map<Cell, Text>,
  cells: [Cell],
  neighbors: [Neighbors],
  partition: Partition,
  round: Int,
  place: Size,
) {
  require lists_places(descriptions, cells),
    are_neighbors(cells, neighbors),
    round >= 0,
    place < cells.size
  require is_round(descriptions, cells, partition, round),
    is_pending(partition.group_of, neighbors, [])
  claim if partition.alone_since(place) is none { is_endless(descriptions, cells[place]) }

  alone_means_no_other(partition, place)
  if range_list(0, cells.size).first_where(
    other => other != place and partition.group_of[other] == partition.group_of[place]
  ) is some(twin) {
    prove every steps: Size { stay_alike(descriptions, cells[place], cells[twin], steps) } by {
      groups_last(descriptions, cells, neighbors, partition, round, round + steps)
      alike_on_shorter_walks(descriptions, cells[place], cells[twin], steps, round + steps)
    }
  }
}
