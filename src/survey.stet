// Works out how long confusion has to last at each place in a level, whichever way the player
// walks.
//
// Places start in groups by their descriptions. Each round splits a group wherever its members have
// neighbors in different groups, so after n rounds, two places share a group only if no walk of n
// steps tells them apart. This is Moore's way of minimizing a state machine.
import ./grid { Cell, Direction }

// `steps(n)` says that every look-alike can be ruled out by some walk of n steps, and that one
// can't by any shorter walk. So it's 0 for a place with no look-alike.
pub type Confusion = steps(Size) | endless

pub data Survey {
  confusion: Map<Cell, Confusion>,
  // The places that have a look-alike, the worst first.
  worst: List<Cell>,
}

// `alone_since` is the round in which the group shrank to one member.
type Group { size: Size, alone_since: Size? }

// Places are numbered in the order of their descriptions.
type Partition { neighbors: List<List<Size>>, group_of: List<Size>, groups: List<Group> }

pub fn of(descriptions: Map<Cell, Text>) -> Survey {
  cells = descriptions.keys()
  var partition = Partition.new(descriptions), round = 0
  var changed: List<Size> = List.filled_by(cells.size, place => place)
  while not changed.is_empty() {
    round += 1
    changed = partition.refine(changed, round)
  }

  var confusion = Map<Cell, Confusion>()
  for place, cell in cells {
    group = partition.groups[partition.group_of[place]]
    confusion[cell] = if group.alone_since is some(steps) { :steps(steps) } else { :endless }
  }

  var worst = cells.filter(cell => confusion[cell] != :steps(0))
  worst.sort_by_int(cell => if confusion[cell] is :steps(steps) { -steps } else { Int.min_value() })
  Survey { confusion, worst }
}

// Groups the places by description. One that's blocked in some direction is its own neighbor there.
fn Partition.new(descriptions: Map<Cell, Text>) -> Partition {
  var numbers = Map<Cell, Size>(), alike = Map<Text, List<Size>>()
  for cell, description in descriptions {
    place = numbers.size
    numbers[cell] = place
    alike.get_or_insert(description, []).push(place)
  }

  neighbors = numbers.map((cell, place) => Direction.all.map(direction => {
    if cell.next(direction) is some(next) { numbers.get(next) else place } else { place }
  }))

  var partition = Partition { neighbors, group_of: List.filled(numbers.size, Size(0)), groups: [] }
  for _, members in alike { partition.add_group(members, 0) }
  partition
}

fn Partition.add_group(edit self, members: [Size], round: Size) {
  for place in members { @group_of[place] = @groups.size }
  @groups.push(Group {
    size: members.size,
    alone_since: if members.size == 1 { round } else { none },
  })
}

// Does one round, and returns the places that moved to a new group. Only the neighbors of those
// that moved in the last round can split off, so a long corridor isn't read again in every round.
fn Partition.refine(edit self, changed: [Size], round: Size) -> List<Size> {
  var affected = Set<Size>()
  for place in changed { affected.extend(@neighbors[place]) }

  var parts = Map<Size, Map<List<Size>, List<Size>>>()
  for place in affected {
    around = @neighbors[place].map(neighbor => @group_of[neighbor])
    parts.get_or_insert(@group_of[place], Map()).get_or_insert(around, []).push(place)
  }

  var moved = List<Size>()
  for group, by_surroundings in parts {
    var leaving = by_surroundings.values()

    // Members that weren't affected stay in the group. If there are none, the largest part does.
    if leaving.sum(part => part.size) == @groups[group].size {
      _ = leaving.swap_remove(leaving.find_max_by(part => part.size) else panic("a group is empty"))
    }

    for part in leaving {
      @add_group(part, round)
      @groups[group].size -= part.size
      if @groups[group].size == 1 { @groups[group].alone_since = round }
      moved.extend(part)
    }
  }

  moved
}
