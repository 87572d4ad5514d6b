// A game level: what's at each place, and what makes a sound.
import ./grid { Cell, Direction }

// A sound loses one unit of volume with each step that it travels.
pub type Volume = Int where it >= 1
pub type Muffling = Int where it >= 0

pub data Sound { name: Text, volume: Volume }

pub type Terrain =
  | wall
  | floor(texture: Text)
  | open_door
  | closed_door(Muffling)
  // A fountain or a railing stops the walker, but sound passes over it.
  | fixture(Sound)

pub data Tile { symbol: Char, terrain: Terrain }

// A landmark hangs overhead or lies on the floor, so it never changes where the walker can go.
pub type Feature = sound(Sound) | floor(texture: Text)
pub data Landmark { cell: Cell, feature: Feature }

pub fn Feature.label(self) -> Text {
  match self {
    :sound(sound) => sound.name
    :floor(texture) => texture
  }
}

// Any place that has no tile counts as a wall.
pub data Level {
  tiles: Map<Cell, Tile>,
  columns: Size,
  rows: Size,
  start: Cell,
  landmarks: List<Landmark> = [],
}

pub fn Level.can_stand_at(self, cell: Cell) -> Bool {
  @tiles.get(cell) is some(tile) and tile.terrain is :floor(_) | :open_door | :closed_door(_)
}

pub fn Level.terrain_beside(self, cell: Cell, direction: Direction) -> Terrain {
  next = cell.next(direction) else return :wall
  @tiles.get(next)?.terrain else :wall
}

// Returns each sound's name, with the places that it comes from and its volume there.
pub fn Level.sources(self) -> Map<Text, Map<Cell, Volume>> {
  var sources = Map<Text, Map<Cell, Volume>>()
  for cell, tile in @tiles {
    if tile.terrain is :fixture(sound) {
      sources.get_or_insert(sound.name, Map())[cell] = sound.volume
    }
  }

  for landmark in @landmarks {
    :sound(sound) = landmark.feature else continue
    edit volume =
      sources.get_or_insert(sound.name, Map()).get_or_insert(landmark.cell, sound.volume)
    volume = max(volume, sound.volume)
  }

  sources
}
