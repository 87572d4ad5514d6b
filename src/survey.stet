// Works out how long confusion has to last at each place in a level, whichever way the player
// walks.
//
// Places start in groups by their descriptions. Each round splits a group wherever its members have
// neighbors in different groups, so after n rounds, two places share a group only if no walk of n
// steps tells them apart. This is Moore's way of minimizing a state machine.
part survey_rounds, survey_rules

import ./confusion { Confusion }
import ./grid { Cell, Direction }
import ./score { Score }
import ./walk { Walk, fits }

pub data Survey {
  confusion: Map<Cell, Confusion>,
  // The places that have a look-alike, the worst first.
  worst: List<Cell>,
  score: Score,
}

// `alone_since` is the round in which the group shrank to one member.
type Group { size: Size, alone_since: Size? }

// Places are numbered in the order of their descriptions.
type Partition { group_of: List<Size>, groups: List<Group> }
  claim every group in @group_of { group < @groups.size }
  claim every number, group in @groups {
    group.size == @group_of.count_of(number) and (group.alone_since is none) == (group.size != 1)
  }

// The places to the north, east, south and west of one. Where it's blocked, it's its own neighbor.
type Neighbors = [Size; 4]

// A place's group, and then those of its neighbors.
type Surroundings = (Size, Size, Size, Size, Size)

pub fn of(descriptions: Map<Cell, Text>) -> Survey {
  claim every cell: Cell { result.confusion.has(cell) == descriptions.has(cell) }
  claim every cell, confusion in result.confusion { is_right(descriptions, cell, confusion) }
  claim is_worst_first(result.confusion, result.worst)
  claim score.is_score_of(result.confusion.values(), result.score)

  cells = descriptions.keys()
  partition = final_partition(descriptions, cells)
  var confusion = Map<Cell, Confusion>()
  for place, cell in cells {
    invariant every other: Cell { confusion.has(other) == cells[..place].has(other) }

    confusion[cell] = if partition.alone_since(place) is some(steps) {
      :steps(steps)
    } else {
      :endless
    }
  }

  Survey { worst: worst_first(confusion), score: score.of(confusion), confusion }
}

fn worst_first(confusion: Map<Cell, Confusion>) -> List<Cell> {
  claim is_worst_first(confusion, result)

  var worst = confusion.keys().filter(cell => confusion[cell] != :steps(0))
  worst.sort_by_int(cell => -confusion[cell].severity())
  worst
}

// Does rounds until no group splits.
fn final_partition(descriptions: Map<Cell, Text>, cells: [Cell]) -> Partition {
  proved require lists_places(descriptions, cells)
  claim result.group_of.size == cells.size
  claim every place, cell in cells {
    if result.alone_since(place) is some(steps) {
      takes_steps(descriptions, cell, steps)
    } else {
      is_endless(descriptions, cell)
    }
  }

  neighbors = find_neighbors(cells)
  var partition = Partition.new(descriptions, cells), round = 0
  var changed: List<Size> = List.filled_by(cells.size, place => place)
  proof first_round_is_right(descriptions, cells, neighbors, partition, changed)
  while not changed.is_empty() {
    // Two places share a group exactly if no walk of `round` steps tells them apart.
    invariant is_round(descriptions, cells, partition, round)

    // It's enough to look next to the places that have just moved.
    invariant is_pending(partition.group_of, neighbors, changed)

    spec earlier = partition
    round += 1
    changed = partition.refine(neighbors, changed, round)
    proof next_round_is_right(descriptions, cells, neighbors, earlier, partition, round)
  }

  prove every place, cell in cells {
    if partition.alone_since(place) is none { is_endless(descriptions, cell) }
  } by {
    what_is_left_is_endless(descriptions, cells, neighbors, partition, round, place)
  }

  partition
}

fn find_neighbors(cells: [Cell]) -> List<Neighbors> {
  claim are_neighbors(cells, result)

  var numbers = Map<Cell, Size>()
  for place, cell in cells {
    invariant every other, number in numbers { number < place and cells[number] == other }
    invariant every other in cells[..place] { numbers.has(other) }

    numbers[cell] = place
  }

  var neighbors = List<Neighbors>()
  for place, cell in cells {
    invariant neighbors.size == place
    invariant every done in 0..place {
      every way: Direction { is_neighbor(cells, done, way, neighbors[done][Int(way)]) }
    }

    neighbors.push([
      number_beside(numbers, cell, :north) else place,
      number_beside(numbers, cell, :east) else place,
      number_beside(numbers, cell, :south) else place,
      number_beside(numbers, cell, :west) else place,
    ])
  }

  neighbors
}

fn number_beside(numbers: Map<Cell, Size>, cell: Cell, direction: Direction) -> Size? {
  numbers.get(try cell.next(direction))
}

// Groups the places by description.
fn Partition.new(descriptions: Map<Cell, Text>, cells: [Cell]) -> Partition {
  claim result.group_of.size == cells.size
  claim every a in 0..cells.size {
    every b in 0..cells.size {
      (result.group_of[a] == result.group_of[b])
        == (descriptions.get(cells[a]) == descriptions.get(cells[b]))
    }
  }

  claim every group in result.groups { (group.alone_since else 0) == 0 }

  var group_of = List<Size>(), groups = List<Group>(), by_words = Map<Text, Size>()
  for place, cell in cells {
    invariant group_of.size == place

    invariant every _, group in by_words { group < groups.size }
    invariant every a, first in by_words {
      every b, second in by_words { first != second or a == b }
    }

    invariant every done in 0..place {
      descriptions.get(cells[done]) is some(told) and by_words.get(told) == group_of[done]
    }

    words = descriptions[cell]
    if by_words.get(words) is some(group) {
      group_of.push(group)
      groups[group] = Group.new(groups[group].size + 1, 0)
    } else {
      by_words[words] = groups.size
      group_of.push(groups.size)
      groups.push(Group.new(1, 0))
    }
  }

  Partition { group_of, groups }
}

fn Group.new(size: Size, round: Size) -> Group {
  Group { size, alone_since: if size == 1 { round } else { none } }
}

fn Partition.alone_since(self, place: Size) -> Size? { @groups[@group_of[place]].alone_since }

// Does one round, and returns the places that moved to a new group. Only the neighbors of those
// that moved in the last round can split off, so a long corridor isn't read again in every round.
fn Partition.refine(edit self, neighbors: [Neighbors], changed: [Size], round: Size) -> List<Size> {
  proved require are_mutual(neighbors), neighbors.size == @group_of.size
  proved require is_pending(@group_of, neighbors, changed)
  claim @group_of.size == old @group_of.size
  claim is_split_by_surroundings(old @group_of, neighbors, @group_of)
  claim is_pending(@group_of, neighbors, result)
  claim keeps_alone_since(old self, self, round)

  affected = next_to(neighbors, changed)
  proof only_the_affected_split(@group_of, neighbors, changed, affected)
  var parts = parts_among(@group_of, neighbors, affected)

  // The last part of a group gets to stay in it, so that should be the largest.
  parts.sort_by_int(part => part.size)
  var moved = List<Size>()
  for done, part in parts {
    // Each part so far has a group to itself, and no places with the same surroundings are apart.
    invariant is_partly_split(old @group_of, neighbors, @group_of, parts[..done])

    spec earlier = @group_of
    proof part_is_in_one_group(old @group_of, neighbors, earlier, parts[..done], part)
    if @split_off(part, round) { moved.extend(part) }
    proof one_more_part(old @group_of, neighbors, earlier, @group_of, parts[..done], part)
  }

  proof every_part_is_split(old @group_of, neighbors, @group_of, parts, affected)
  proof moved_are_pending(old @group_of, neighbors, @group_of, moved, old @groups.size)

  moved
}

fn next_to(neighbors: [Neighbors], places: [Size]) -> Set<Size> {
  claim every other: Size {
    result.has(other) == any place in places { neighbors[place].has(other) }
  }

  var found = Set<Size>()
  for place in places { found.extend(neighbors[place]) }

  found
}

// Sorts these places by their surroundings.
fn parts_among(group_of: [Size], neighbors: [Neighbors], places: Set<Size>) -> List<List<Size>> {
  proved require are_mutual(neighbors), neighbors.size == group_of.size
  proved require is_closed(group_of, neighbors, places)
  claim every part in result { is_part(group_of, neighbors, part) }
  claim every place in places {
    any part in result { part.has(place) }
  }

  var parts = Map<Surroundings, List<Size>>()
  for place in places {
    invariant every _, part in parts { part.size > 0 and part.all_distinct(member => member) }
    invariant every key, part in parts {
      every member in part {
        places.has(member)
          and not _rest.has(member)
          and has_surroundings(group_of, neighbors, member, key)
      }
    }

    invariant every member in places {
      _rest.has(member)
        or (parts.get(surroundings(group_of, neighbors, member)) is some(part) and part.has(member))
    }

    parts.get_or_insert(surroundings(group_of, neighbors, place), []).push(place)
  }

  prove every key, part in parts { is_part(group_of, neighbors, part) } by {
    prove places.has(part[0]) and has_surroundings(group_of, neighbors, part[0], key)
    prove every other in 0..group_of.size {
      if same_surroundings(group_of, neighbors, part[0], other) { part.has(other) }
    } by {
      prove places.has(other) and surroundings(group_of, neighbors, other) == key
    }
  }

  parts.values()
}

fn surroundings(group_of: [Size], neighbors: [Neighbors], place: Size) -> Surroundings {
  [north, east, south, west] = neighbors[place]
  (group_of[place], group_of[north], group_of[east], group_of[south], group_of[west])
}

// Gives some members of one group a group of their own. Returns false if they already had one.
fn Partition.split_off(edit self, part: [Size], round: Size) -> Bool {
  proved require is_in_one_group(@group_of, part)
  claim is_split_off(old @group_of, @group_of, part)
  claim @groups.size >= old @groups.size and keeps_alone_since(old self, self, round)
  claim every place in 0..@group_of.size {
    @group_of[place]
      == if result and part.has(place) { old @groups.size } else { old @group_of[place] }
  }

  group = @group_of[part[0]]
  proof a_part_is_no_larger(@group_of, part, group)
  left = @groups[group].size - part.size
  if left == 0 { return false }

  for done, place in part {
    invariant every other in 0..@group_of.size {
      @group_of[other] == if part[..done].has(other) { @groups.size } else { old @group_of[other] }
    }

    invariant @group_of.count_of(@groups.size) == done

    @group_of[place] = @groups.size
  }

  @groups[group] = Group.new(left, round)
  @groups.push(Group.new(part.size, round))
  true
}
