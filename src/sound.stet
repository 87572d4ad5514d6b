// How a sound travels through a level.
import ./grid { Cell, Direction }
import ./level { Level, Muffling, Volume }

// Returns the volume at each place where the sound can be heard. That's the volume of the loudest
// route from any of the sources.
pub fn spread(level: Level, sources: Map<Cell, Volume>) -> Map<Cell, Volume> {
  var volumes = copy sources, waiting = Heap<(Volume, Cell)>()
  for cell, volume in sources { waiting.push((volume, cell), is_louder) }

  while waiting.pop(is_louder) is some((_, cell)) {
    onward = passed_on(level, volumes, cell) else continue
    for direction in Direction.all {
      next = cell.next(direction) else continue
      if carries_sound(level, next) and onward > (volumes.get(next) else 0) {
        volumes[next] = onward
        waiting.push((onward, next), is_louder)
      }
    }
  }

  volumes
}

// Returns the directions in which the loudest routes to `cell` lie. There are none at a source.
pub fn directions_heard(level: Level, volumes: Map<Cell, Volume>, cell: Cell) -> List<Direction> {
  volume = volumes.get(cell) else return []
  Direction.all.filter(
    direction => cell.next(direction) is some(next) and passed_on(level, volumes, next) == volume
  )
}

// A door muffles a sound as it leaves the doorway, so someone who stands there, holding the door
// open, hears both sides.
fn passed_on(level: Level, volumes: Map<Cell, Volume>, cell: Cell) -> Volume? {
  volume = try volumes.get(cell)
  Volume.of(volume - 1 - muffling(level, cell))
}

fn muffling(level: Level, cell: Cell) -> Muffling {
  if level.tiles.get(cell) is some(tile) and tile.terrain is :closed_door(amount) {
    amount
  } else {
    0
  }
}

fn carries_sound(level: Level, cell: Cell) -> Bool {
  level.tiles.get(cell) is some(tile) and tile.terrain is not :wall
}

fn is_louder(a: (Volume, Cell), b: (Volume, Cell)) -> Bool { a.0 > b.0 }
