// The words that the walker has to be told, in terms of the level and its routes. Only proofs use
// this.
part of describe

spec fn sentences(floor: [u8], in_reach: [u8], sounds: [u8]) -> [u8] {
  "On "
    + floor
    + ". "
    + in_reach
    + if sounds.is_empty() { "Silence." } else { "Sound: " + sounds + "." }
}

spec fn top_covering(landmarks: [Landmark], cell: Cell) -> Text? {
  last = landmarks.last() else return none
  if last.cell == cell and last.feature is :floor(texture) { return texture }
  top_covering(landmarks[..landmarks.size - 1], cell)
}

spec fn floor_felt(level: Level, cell: Cell) -> [u8] {
  if top_covering(level.landmarks, cell) is some(texture) { return texture }
  if level.tiles.get(cell) is some(tile) and tile.terrain is :floor(texture) { return texture }
  "a threshold"
}

// The phrases for those of the named sounds that can be heard at `cell`.
spec fn sounds_told(level: Level, sources: Sources, names: [Text], cell: Cell) -> [u8] {
  name = names.last() else return []
  others = sounds_told(level, sources, names[..names.size - 1], cell)
  places = sources.get(name) else return others
  with_sound(others, level, name, places, cell)
}

spec fn with_sound(
  others: [u8],
  level: Level,
  name: [u8],
  sources: Map<Cell, Volume>,
  cell: Cell,
) -> [u8] {
  if not sound.reaches(level, sources, cell, 1) { return others }
  strength = if sound.reaches(level, sources, cell, 8) {
    "loud"
  } else if sound.reaches(level, sources, cell, 4) {
    "clear"
  } else {
    "faint"
  }

  ways = ways_told(
    sound.is_loudest(level, sources, cell, []),
    Direction.all.filter(direction => sound.comes_from(level, sources, cell, direction)),
  )

  phrase = name + " " + strength + " " + ways
  if others.is_empty() { phrase } else { others + "; " + phrase }
}

spec fn ways_told(is_here: Bool, directions: [Direction]) -> [u8] {
  opaque
  names = directions.map(direction => direction.name)
  words = if is_here { ["here"] + names } else { names }
  last = words.last() else return []
  if words.size == 1 { last } else { words[..words.size - 1].join(", ") + " and " + last }
}

spec fn phrases_at(heard: Map<Cell, Text>, cell: Cell) -> [u8] { heard.get(cell) else "" }
