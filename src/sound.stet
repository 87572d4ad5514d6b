// How a sound travels through a level.
part sound_routes

import ./grid { Cell, Direction }
import ./level { Level, Muffling, Volume }

// Returns the volume at each place where the sound can be heard. That's the volume of the loudest
// route from any of the sources.
pub fn spread(level: Level, sources: Map<Cell, Volume>) -> Map<Cell, Volume> {
  // No route is louder than what's heard, and some route is exactly that loud.
  claim every cell: Cell, route: List<Direction> {
    arriving(level, sources, cell, route) <= heard(result, cell)
  }

  claim every cell: Cell {
    arriving(level, sources, cell, loudest_route(level, sources, result, cell))
      == heard(result, cell)
  }

  claim is_settled(level, sources, result)
  claim every cell: Cell { result.has(cell) == reaches(level, sources, cell, 1) }

  // Nothing is ever heard inside a wall.
  claim every cell, _ in result { sources.has(cell) or is_open(level, cell) }

  var volumes = copy sources, waiting = Heap<(Volume, Cell)>()
  for cell, volume in sources {
    invariant every source, _ in sources {
      _rest.has(source) or is_waiting(waiting.items(), source)
    }

    waiting.push((volume, cell), is_louder)
  }

  while waiting.pop(is_louder) is some((_, cell)) {
    invariant every source, volume in sources { heard(volumes, source) >= volume }
    invariant every place: Cell {
      has_spread(level, volumes, place) or is_waiting(waiting.items(), place)
    }

    invariant every place: Cell { is_explained(level, sources, volumes, place) }

    onward = passed_on(level, volumes, cell) else continue
    for done, direction in Direction.all {
      invariant onward == leaving(level, volumes, cell)
      invariant every source, volume in sources { heard(volumes, source) >= volume }
      invariant every place: Cell {
        place == cell or has_spread(level, volumes, place) or is_waiting(waiting.items(), place)
      }

      invariant every place: Cell { is_explained(level, sources, volumes, place) }
      invariant every way: Direction {
        if Int(way) < done { has_spread_toward(level, volumes, cell, way) }
      }

      next = cell.next(direction) else continue
      if carries_sound(level, next) and onward > (volumes.get(next) else 0) {
        volumes[next] = onward
        waiting.push((onward, next), is_louder)
      }
    }
  }

  prove every cell: Cell, route: List<Direction> {
    arriving(level, sources, cell, route) <= heard(volumes, cell)
  } by {
    no_route_is_louder(level, sources, volumes, cell, route)
  }

  prove every cell: Cell {
    arriving(level, sources, cell, loudest_route(level, sources, volumes, cell))
      == heard(volumes, cell)
  } by {
    some_route_is_as_loud(level, sources, volumes, cell)
    no_route_is_louder(level, sources, volumes, cell, loudest_route(level, sources, volumes, cell))
  }

  prove every cell: Cell { volumes.has(cell) == reaches(level, sources, cell, 1) } by {
    reaches_what_is_heard(level, sources, volumes, cell, 1)
  }

  volumes
}

// How a sound is heard at one place. A landmark overhead can tie with a source that's farther off.
pub data Hearing { volume: Volume, is_here: Bool, directions: List<Direction> }

// `volumes` is what `spread` returned for these sources.
pub fn hearing(
  level: Level,
  sources: Map<Cell, Volume>,
  volumes: Map<Cell, Volume>,
  cell: Cell,
) -> Hearing? {
  proved require is_settled(level, sources, volumes)

  // It's as loud as the loudest route, and comes from the way of every route that's so loud.
  claim every volume: Volume {
    reaches(level, sources, cell, volume) == (result is some(found) and found.volume >= volume)
  }

  claim if result is some(found) and is_open(level, cell) {
    found.is_here == is_loudest(level, sources, cell, [])
      and found.directions
        == Direction.all.filter(direction => comes_from(level, sources, cell, direction))
  }

  prove every volume: Volume {
    reaches(level, sources, cell, volume) == (heard(volumes, cell) >= volume)
  } by {
    reaches_what_is_heard(level, sources, volumes, cell, volume)
  }

  volume = try volumes.get(cell)
  proof loudest_is_what_is_heard(level, sources, volumes, cell, [])
  prove every direction: Direction {
    if is_open(level, cell) {
      comes_from(level, sources, cell, direction) == is_fed_from(level, volumes, cell, direction)
    }
  } by {
    comes_from_what_feeds_it(level, sources, volumes, cell, direction)
  }

  directions = Direction.all.filter(
    direction => cell.next(direction) is some(next) and passed_on(level, volumes, next) == volume
  )

  Hearing { volume, is_here: sources.get(cell) == volume, directions }
}

// A door muffles a sound as it leaves the doorway, so someone who stands there, holding the door
// open, hears both sides.
fn passed_on(level: Level, volumes: Map<Cell, Volume>, cell: Cell) -> Volume? {
  volume = try volumes.get(cell)
  Volume.of(volume - 1 - muffling(level, cell))
}

fn muffling(level: Level, cell: Cell) -> Muffling {
  if level.tiles.get(cell) is some(tile) and tile.terrain is :closed_door(amount) {
    amount
  } else {
    0
  }
}

fn carries_sound(level: Level, cell: Cell) -> Bool {
  level.tiles.get(cell) is some(tile) and tile.terrain is not :wall
}

fn is_louder(a: (Volume, Cell), b: (Volume, Cell)) -> Bool { a.0 > b.0 }
