// What it means for a sound to take a route, and why `spread` finds the loudest. Only proofs use
// this.
part of sound

spec fn heard(volumes: Map<Cell, Volume>, cell: Cell) -> Int { volumes.get(cell) else 0 }

pub spec fn is_open(level: Level, cell: Cell) -> Bool {
  level.tiles.get(cell) is some(tile)
    and tile.terrain is :floor(_) | :open_door | :closed_door(_) | :fixture(_)
}

// What's lost on the way out of a place: one for the step, and a closed door's stated amount.
spec fn loss(level: Level, cell: Cell) -> Int {
  if level.tiles.get(cell) is some(tile) and tile.terrain is :closed_door(amount) {
    1 + amount
  } else {
    1
  }
}

spec fn leaving(level: Level, volumes: Map<Cell, Volume>, cell: Cell) -> Int {
  heard(volumes, cell) - loss(level, cell)
}

spec fn has_spread_toward(
  level: Level,
  volumes: Map<Cell, Volume>,
  cell: Cell,
  direction: Direction,
) -> Bool {
  if cell.next(direction) is some(next) and is_open(level, next) {
    heard(volumes, next) >= leaving(level, volumes, cell)
  } else {
    true
  }
}

spec fn has_spread(level: Level, volumes: Map<Cell, Volume>, cell: Cell) -> Bool {
  every direction: Direction { has_spread_toward(level, volumes, cell, direction) }
}

spec fn is_fed_from(
  level: Level,
  volumes: Map<Cell, Volume>,
  cell: Cell,
  direction: Direction,
) -> Bool {
  cell.next(direction) is some(next) and heard(volumes, cell) <= leaving(level, volumes, next)
}

spec fn is_explained(
  level: Level,
  sources: Map<Cell, Volume>,
  volumes: Map<Cell, Volume>,
  cell: Cell,
) -> Bool {
  heard(volumes, cell) <= heard(sources, cell)
    or (is_open(level, cell)
      and (is_fed_from(level, volumes, cell, :north)
        or is_fed_from(level, volumes, cell, :east)
        or is_fed_from(level, volumes, cell, :south)
        or is_fed_from(level, volumes, cell, :west)))
}

spec fn is_waiting(waiting: [(Volume, Cell)], cell: Cell) -> Bool {
  any entry in waiting { entry.1 == cell }
}

// The volume that reaches `cell` along one route, which is given as the steps from there to a
// source.
spec fn arriving(level: Level, sources: Map<Cell, Volume>, cell: Cell, route: [Direction]) -> Int {
  direction = route.first() else return heard(sources, cell)
  next = cell.next(direction) else return 0
  if not is_open(level, cell) { return 0 }
  max(arriving(level, sources, next, route[1..]) - loss(level, next), 0)
}

// A proof's own list, which has no limit on its length.
spec data Route { steps: List<Direction> }

// Whether some route brings the sound to `cell` with at least this volume.
pub spec fn reaches(level: Level, sources: Map<Cell, Volume>, cell: Cell, volume: Int) -> Bool {
  opaque
  any route: Route { arriving(level, sources, cell, route.steps) >= volume }
}

pub spec fn is_loudest(
  level: Level,
  sources: Map<Cell, Volume>,
  cell: Cell,
  steps: [Direction],
) -> Bool {
  opaque
  not reaches(level, sources, cell, arriving(level, sources, cell, steps) + 1)
}

// Whether one of the loudest routes from `cell` to a source sets off in this direction.
pub spec fn comes_from(
  level: Level,
  sources: Map<Cell, Volume>,
  cell: Cell,
  direction: Direction,
) -> Bool {
  opaque
  any rest: Route { is_loudest(level, sources, cell, [direction] + rest.steps) }
}

// The sound has spread as far as it can, and no farther.
pub spec fn is_settled(
  level: Level,
  sources: Map<Cell, Volume>,
  volumes: Map<Cell, Volume>,
) -> Bool {
  opaque
  (every source, volume in sources { heard(volumes, source) >= volume })
    and (every place: Cell { has_spread(level, volumes, place) })
    and every place: Cell { is_explained(level, sources, volumes, place) }
}

spec fn way_in(level: Level, volumes: Map<Cell, Volume>, cell: Cell) -> Direction {
  if is_fed_from(level, volumes, cell, :north) { return :north }
  if is_fed_from(level, volumes, cell, :east) { return :east }
  if is_fed_from(level, volumes, cell, :south) { :south } else { :west }
}

// Follows the sound back to its source. It gets louder at each step, so this has to end.
spec fn loudest_route(
  level: Level,
  sources: Map<Cell, Volume>,
  volumes: Map<Cell, Volume>,
  cell: Cell,
) -> [Direction] {
  decreases Int.max_value() - heard(volumes, cell)

  direction = way_in(level, volumes, cell)
  next = cell.next(direction) else return []
  if heard(volumes, cell) <= heard(sources, cell) or heard(volumes, next) <= heard(volumes, cell) {
    return []
  }

  [direction] + loudest_route(level, sources, volumes, next)
}

proof fn no_route_is_louder(
  level: Level,
  sources: Map<Cell, Volume>,
  volumes: Map<Cell, Volume>,
  cell: Cell,
  route: [Direction],
) {
  require every source, volume in sources { heard(volumes, source) >= volume }
  require every place: Cell { has_spread(level, volumes, place) }
  claim arriving(level, sources, cell, route) <= heard(volumes, cell)

  if route.first() is some(direction) and cell.next(direction) is some(next) {
    no_route_is_louder(level, sources, volumes, next, route[1..])
  }
}

proof fn some_route_is_as_loud(
  level: Level,
  sources: Map<Cell, Volume>,
  volumes: Map<Cell, Volume>,
  cell: Cell,
) {
  require every place: Cell { is_explained(level, sources, volumes, place) }
  claim arriving(level, sources, cell, loudest_route(level, sources, volumes, cell))
    >= heard(volumes, cell)
  decreases Int.max_value() - heard(volumes, cell)

  if cell.next(way_in(level, volumes, cell)) is some(next)
      and heard(volumes, next) > heard(volumes, cell) {
    some_route_is_as_loud(level, sources, volumes, next)
  }
}

proof fn reaches_what_is_heard(
  level: Level,
  sources: Map<Cell, Volume>,
  volumes: Map<Cell, Volume>,
  cell: Cell,
  volume: Int,
) {
  require is_settled(level, sources, volumes)
  claim reaches(level, sources, cell, volume) == (heard(volumes, cell) >= volume)

  prove every route: Route {
    arriving(level, sources, cell, route.steps) <= heard(volumes, cell)
  } by {
    no_route_is_louder(level, sources, volumes, cell, route.steps)
  }

  some_route_is_as_loud(level, sources, volumes, cell)
}

proof fn loudest_is_what_is_heard(
  level: Level,
  sources: Map<Cell, Volume>,
  volumes: Map<Cell, Volume>,
  cell: Cell,
  steps: [Direction],
) {
  require is_settled(level, sources, volumes)
  claim is_loudest(level, sources, cell, steps)
    == (arriving(level, sources, cell, steps) >= heard(volumes, cell))
  claim arriving(level, sources, cell, steps) <= heard(volumes, cell)

  reaches_what_is_heard(level, sources, volumes, cell, arriving(level, sources, cell, steps) + 1)
}

proof fn comes_from_what_feeds_it(
  level: Level,
  sources: Map<Cell, Volume>,
  volumes: Map<Cell, Volume>,
  cell: Cell,
  direction: Direction,
) {
  require is_settled(level, sources, volumes), volumes.has(cell)
  claim if is_open(level, cell) {
    comes_from(level, sources, cell, direction) == is_fed_from(level, volumes, cell, direction)
  }

  claim if is_open(level, cell) and cell.next(direction) is some(next) {
    leaving(level, volumes, next) <= heard(volumes, cell)
  }

  prove every rest: Route {
    if is_loudest(level, sources, cell, [direction] + rest.steps) {
      is_fed_from(level, volumes, cell, direction)
    }
  } by {
    if cell.next(direction) is some(next) {
      no_route_is_louder(level, sources, volumes, next, rest.steps)
    }
  }

  if cell.next(direction) is some(next) {
    some_route_is_as_loud(level, sources, volumes, next)
    best = Route { steps: loudest_route(level, sources, volumes, next) }
    loudest_is_what_is_heard(level, sources, volumes, cell, [direction] + best.steps)
  }
}
