// What it means for a sound to take a route, and why `spread` finds the loudest. Only proofs use
// this.
part of sound

spec fn heard(volumes: Map<Cell, Volume>, cell: Cell) -> Int { volumes.get(cell) else 0 }

spec fn is_open(level: Level, cell: Cell) -> Bool {
  level.tiles.get(cell) is some(tile)
    and tile.terrain is :floor(_) | :open_door | :closed_door(_) | :fixture(_)
}

// What's lost on the way out of a place: one for the step, and a closed door's stated amount.
spec fn loss(level: Level, cell: Cell) -> Int {
  if level.tiles.get(cell) is some(tile) and tile.terrain is :closed_door(amount) {
    1 + amount
  } else {
    1
  }
}

spec fn leaving(level: Level, volumes: Map<Cell, Volume>, cell: Cell) -> Int {
  heard(volumes, cell) - loss(level, cell)
}

spec fn has_spread_toward(
  level: Level,
  volumes: Map<Cell, Volume>,
  cell: Cell,
  direction: Direction,
) -> Bool {
  if cell.next(direction) is some(next) and is_open(level, next) {
    heard(volumes, next) >= leaving(level, volumes, cell)
  } else {
    true
  }
}

spec fn has_spread(level: Level, volumes: Map<Cell, Volume>, cell: Cell) -> Bool {
  every direction: Direction { has_spread_toward(level, volumes, cell, direction) }
}

spec fn is_fed_from(
  level: Level,
  volumes: Map<Cell, Volume>,
  cell: Cell,
  direction: Direction,
) -> Bool {
  cell.next(direction) is some(next) and heard(volumes, cell) <= leaving(level, volumes, next)
}

spec fn is_explained(
  level: Level,
  sources: Map<Cell, Volume>,
  volumes: Map<Cell, Volume>,
  cell: Cell,
) -> Bool {
  heard(volumes, cell) <= heard(sources, cell)
    or (is_open(level, cell)
      and (is_fed_from(level, volumes, cell, :north)
        or is_fed_from(level, volumes, cell, :east)
        or is_fed_from(level, volumes, cell, :south)
        or is_fed_from(level, volumes, cell, :west)))
}

spec fn is_waiting(waiting: [(Volume, Cell)], cell: Cell) -> Bool {
  any entry in waiting { entry.1 == cell }
}

// The volume that reaches `cell` along one route, which is given as the steps from there to a
// source.
spec fn arriving(level: Level, sources: Map<Cell, Volume>, cell: Cell, route: [Direction]) -> Int {
  direction = route.first() else return heard(sources, cell)
  next = cell.next(direction) else return 0
  if not is_open(level, cell) { return 0 }
  max(arriving(level, sources, next, route[1..]) - loss(level, next), 0)
}

spec fn way_in(level: Level, volumes: Map<Cell, Volume>, cell: Cell) -> Direction {
  if is_fed_from(level, volumes, cell, :north) { return :north }
  if is_fed_from(level, volumes, cell, :east) { return :east }
  if is_fed_from(level, volumes, cell, :south) { :south } else { :west }
}

// Follows the sound back to its source. It gets louder at each step, so this has to end.
spec fn loudest_route(
  level: Level,
  sources: Map<Cell, Volume>,
  volumes: Map<Cell, Volume>,
  cell: Cell,
) -> [Direction] {
  decreases Int.max_value() - heard(volumes, cell)

  direction = way_in(level, volumes, cell)
  next = cell.next(direction) else return []
  if heard(volumes, cell) <= heard(sources, cell) or heard(volumes, next) <= heard(volumes, cell) {
    return []
  }

  [direction] + loudest_route(level, sources, volumes, next)
}

proof fn no_route_is_louder(
  level: Level,
  sources: Map<Cell, Volume>,
  volumes: Map<Cell, Volume>,
  cell: Cell,
  route: [Direction],
) {
  require every source, volume in sources { heard(volumes, source) >= volume }
  require every place: Cell { has_spread(level, volumes, place) }
  claim arriving(level, sources, cell, route) <= heard(volumes, cell)

  if route.first() is some(direction) and cell.next(direction) is some(next) {
    no_route_is_louder(level, sources, volumes, next, route[1..])
  }
}

proof fn some_route_is_as_loud(
  level: Level,
  sources: Map<Cell, Volume>,
  volumes: Map<Cell, Volume>,
  cell: Cell,
) {
  require every place: Cell { is_explained(level, sources, volumes, place) }
  claim arriving(level, sources, cell, loudest_route(level, sources, volumes, cell))
    >= heard(volumes, cell)
  decreases Int.max_value() - heard(volumes, cell)

  if cell.next(way_in(level, volumes, cell)) is some(next)
      and heard(volumes, next) > heard(volumes, cell) {
    some_route_is_as_loud(level, sources, volumes, next)
  }
}
