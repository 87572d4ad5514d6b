// A game level: what's at each place, and what makes a sound.
import ./grid { Cell, Direction }

// A sound loses one unit of volume with each step that it travels.
pub type Volume = Int where it >= 1
pub type Muffling = Int where it >= 0

pub data Sound { name: Text, volume: Volume }

pub type Terrain =
  | wall
  | floor(texture: Text)
  | open_door
  | closed_door(Muffling)
  // A fountain or a railing stops the walker, but sound passes over it.
  | fixture(Sound)

pub data Tile { symbol: Char, terrain: Terrain }

// A landmark hangs overhead or lies on the floor, so it never changes where the walker can go.
pub type Feature = sound(Sound) | floor(texture: Text)
pub data Landmark { cell: Cell, feature: Feature }

pub fn Feature.label(self) -> Text {
  match self {
    :sound(sound) => sound.name
    :floor(texture) => texture
  }
}

pub spec fn copies(landmarks: [Landmark], landmark: Landmark) -> Int {
  landmarks.count(other => other == landmark)
}

// Each of `others` cancels one landmark that's just like it, the earliest. The rest stay in order.
pub fn without(landmarks: [Landmark], others: [Landmark]) -> List<Landmark> {
  claim every landmark: Landmark {
    copies(result, landmark) == max(copies(landmarks, landmark) - copies(others, landmark), 0)
  }

  claim if others.is_empty() { result == landmarks }

  var to_cancel = Map<Landmark, Int>(), rest = List<Landmark>()
  for other in others { to_cancel.increment(other) }
  for done, landmark in landmarks {
    invariant every kind: Landmark {
      surplus = copies(landmarks[..done], kind) - copies(others, kind)
      copies(rest, kind) == max(surplus, 0) and (to_cancel.get(kind) else 0) == max(-surplus, 0)
    }

    invariant if others.is_empty() { rest == landmarks[..done] }

    if edit to_cancel.get(landmark) is some(count) and count > 0 {
      count -= 1
    } else {
      rest.push(landmark)
    }
  }

  rest
}

// The landmarks that both lists have, each as often as the list that has fewer of it.
pub fn in_common(landmarks: [Landmark], others: [Landmark]) -> List<Landmark> {
  claim every landmark: Landmark {
    copies(result, landmark) == min(copies(landmarks, landmark), copies(others, landmark))
  }

  unmatched = without(landmarks, others)
  without(landmarks, unmatched)
}

// Any place that has no tile counts as a wall.
pub data Level {
  tiles: Map<Cell, Tile>,
  columns: Size,
  rows: Size,
  start: Cell,
  landmarks: List<Landmark> = [],
}

pub fn Level.can_stand_at(self, cell: Cell) -> Bool { has_footing(@tiles, cell) }

pub fn has_footing(tiles: Map<Cell, Tile>, cell: Cell) -> Bool {
  tiles.get(cell) is some(tile) and tile.terrain is :floor(_) | :open_door | :closed_door(_)
}

pub fn Level.terrain_beside(self, cell: Cell, direction: Direction) -> Terrain {
  next = cell.next(direction) else return :wall
  @tiles.get(next)?.terrain else :wall
}

// The volume of the fixture at `cell` if it has this name, or else 0.
pub spec fn fixture_volume(tiles: Map<Cell, Tile>, name: Text, cell: Cell) -> Int {
  if tiles.get(cell) is some(tile) and tile.terrain is :fixture(sound) and sound.name == name {
    sound.volume
  } else {
    0
  }
}

// The volume of the loudest landmark at `cell` that has this name, or else 0.
pub spec fn landmark_volume(landmarks: [Landmark], name: Text, cell: Cell) -> Int {
  claim result >= 0

  last = landmarks.last() else return 0
  others = landmark_volume(landmarks[..landmarks.size - 1], name, cell)
  if last.cell == cell and last.feature is :sound(sound) and sound.name == name {
    max(others, sound.volume)
  } else {
    others
  }
}

// Each sound's name, with the places that it comes from and its volume there.
pub type Sources = Map<Text, Map<Cell, Volume>>

pub spec fn volume_in(sources: Sources, name: Text, cell: Cell) -> Int {
  places = sources.get(name) else return 0
  places.get(cell) else 0
}

pub fn Level.sources(self) -> Sources {
  // No source is missed or made up, and of those that share a name and a place, the loudest counts.
  claim every name: Text, cell: Cell {
    volume_in(result, name, cell)
      == max(fixture_volume(@tiles, name, cell), landmark_volume(@landmarks, name, cell))
  }

  var sources: Sources = Map()
  for cell, tile in @tiles {
    invariant every name: Text, place: Cell {
      volume_in(sources, name, place)
        == if _rest.has(place) { 0 } else { fixture_volume(@tiles, name, place) }
    }

    if tile.terrain is :fixture(sound) { add_source(edit sources, cell, sound) }
  }

  for done, landmark in @landmarks {
    invariant every name: Text, place: Cell {
      volume_in(sources, name, place) == max(
        fixture_volume(@tiles, name, place),
        landmark_volume(@landmarks[..done], name, place),
      )
    }

    if landmark.feature is :sound(sound) { add_source(edit sources, landmark.cell, sound) }
  }

  sources
}

fn add_source(edit sources: Sources, cell: Cell, sound: Sound) {
  claim every name: Text, place: Cell {
    volume_in(sources, name, place)
      == if name == sound.name and place == cell {
        max(volume_in(old sources, name, place), sound.volume)
      } else {
        volume_in(old sources, name, place)
      }
  }

  edit volume = sources.get_or_insert(sound.name, Map()).get_or_insert(cell, sound.volume)
  volume = max(volume, sound.volume)
}
