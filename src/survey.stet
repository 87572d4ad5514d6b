// Works out how long confusion has to last at each place in a level, whichever way the player
// walks.
//
// Places start in groups by their descriptions. Each round splits a group wherever its members have
// neighbors in different groups, so after n rounds, two places share a group only if no walk of n
// steps tells them apart. This is Moore's way of minimizing a state machine.
import ./grid { Cell, Direction }

// `steps(n)` says that every look-alike can be ruled out by some walk of n steps, and that one
// can't by any shorter walk. So it's 0 for a place with no look-alike.
pub type Confusion = steps(Size) | endless

pub data Survey {
  confusion: Map<Cell, Confusion>,
  // The places that have a look-alike, the worst first.
  worst: List<Cell>,
}

// `alone_since` is the round in which the group shrank to one member.
type Group { size: Size, alone_since: Size? }

// Places are numbered in the order of their descriptions.
type Partition { group_of: List<Size>, groups: List<Group> }

// The places to the north, east, south and west of one. Where it's blocked, it's its own neighbor.
type Neighbors = [Size; 4]

// A place's group, and then those of its neighbors.
type Surroundings = (Size, Size, Size, Size, Size)

pub fn of(descriptions: Map<Cell, Text>) -> Survey {
  cells = descriptions.keys()
  partition = final_partition(descriptions, cells)
  var confusion = Map<Cell, Confusion>()
  for place, cell in cells {
    confusion[cell] = if partition.alone_since(place) is some(steps) {
      :steps(steps)
    } else {
      :endless
    }
  }

  Survey { worst: worst_first(confusion), confusion }
}

fn worst_first(confusion: Map<Cell, Confusion>) -> List<Cell> {
  var worst = confusion.keys().filter(cell => confusion[cell] != :steps(0))
  worst.sort_by_int(cell => if confusion[cell] is :steps(steps) { -steps } else { Int.min_value() })
  worst
}

// Does rounds until no group splits.
fn final_partition(descriptions: Map<Cell, Text>, cells: [Cell]) -> Partition {
  neighbors = find_neighbors(cells)
  var partition = Partition.new(descriptions, cells), round = 0
  var changed: List<Size> = List.filled_by(cells.size, place => place)
  while not changed.is_empty() {
    round += 1
    changed = partition.refine(neighbors, changed, round)
  }

  partition
}

fn find_neighbors(cells: [Cell]) -> List<Neighbors> {
  var numbers = Map<Cell, Size>()
  for place, cell in cells { numbers[cell] = place }

  var neighbors = List<Neighbors>()
  for place, cell in cells {
    neighbors.push([
      number_beside(numbers, cell, :north) else place,
      number_beside(numbers, cell, :east) else place,
      number_beside(numbers, cell, :south) else place,
      number_beside(numbers, cell, :west) else place,
    ])
  }

  neighbors
}

fn number_beside(numbers: Map<Cell, Size>, cell: Cell, direction: Direction) -> Size? {
  numbers.get(try cell.next(direction))
}

// Groups the places by description.
fn Partition.new(descriptions: Map<Cell, Text>, cells: [Cell]) -> Partition {
  var group_of = List<Size>(), groups = List<Group>(), by_words = Map<Text, Size>()
  for cell in cells {
    words = descriptions[cell]
    if by_words.get(words) is some(group) {
      group_of.push(group)
      groups[group] = Group.new(groups[group].size + 1, 0)
    } else {
      by_words[words] = groups.size
      group_of.push(groups.size)
      groups.push(Group.new(1, 0))
    }
  }

  Partition { group_of, groups }
}

fn Group.new(size: Size, round: Size) -> Group {
  Group { size, alone_since: if size == 1 { round } else { none } }
}

fn Partition.alone_since(self, place: Size) -> Size? { @groups[@group_of[place]].alone_since }

// Does one round, and returns the places that moved to a new group. Only the neighbors of those
// that moved in the last round can split off, so a long corridor isn't read again in every round.
fn Partition.refine(edit self, neighbors: [Neighbors], changed: [Size], round: Size) -> List<Size> {
  var parts = parts_among(@group_of, neighbors, next_to(neighbors, changed))

  // The last part of a group gets to stay in it, so that should be the largest.
  parts.sort_by_int(part => part.size)
  var moved = List<Size>()
  for part in parts {
    if @split_off(part, round) { moved.extend(part) }
  }

  moved
}

fn next_to(neighbors: [Neighbors], places: [Size]) -> Set<Size> {
  var found = Set<Size>()
  for place in places { found.extend(neighbors[place]) }
  found
}

// Sorts these places by their surroundings.
fn parts_among(group_of: [Size], neighbors: [Neighbors], places: Set<Size>) -> List<List<Size>> {
  var parts = Map<Surroundings, List<Size>>()
  for place in places {
    parts.get_or_insert(surroundings(group_of, neighbors, place), []).push(place)
  }

  parts.values()
}

fn surroundings(group_of: [Size], neighbors: [Neighbors], place: Size) -> Surroundings {
  [north, east, south, west] = neighbors[place]
  (group_of[place], group_of[north], group_of[east], group_of[south], group_of[west])
}

// Gives some members of one group a group of their own. Returns false if they already had one.
fn Partition.split_off(edit self, part: [Size], round: Size) -> Bool {
  group = @group_of[part[0]]
  left = @groups[group].size - part.size
  if left == 0 { return false }

  for place in part { @group_of[place] = @groups.size }
  @groups[group] = Group.new(left, round)
  @groups.push(Group.new(part.size, round))
  true
}
