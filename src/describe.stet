// Puts what can be felt and heard at a place into words.
//
// The words are all that the player gets. Things are listed by the compass and sounds by name, so
// that not even their order says more than the words do.
part describe_rules

import ./grid { Cell, Direction }
import ./level { Landmark, Level, Sources, Volume }
import ./sound

// Returns the description of every place where the walker can stand.
pub fn all_places(level: Level) -> Map<Cell, Text> {
  // The tiles alone decide where the walker can stand, so no landmark can change that.
  claim every cell: Cell { result.has(cell) == level.can_stand_at(cell) }

  claim every cell, words in result {
    words == sentences(
      floor_felt(level, cell),
      within_reach(level, cell),
      sounds_told(level, level.sources(), level.sources().keys().sorted(), cell),
    )
  }

  heard = sounds_by_place(level)
  coverings = floor_coverings(level)
  var descriptions = Map<Cell, Text>()
  for cell, _ in level.tiles {
    invariant every place: Cell {
      descriptions.has(place) == (level.can_stand_at(place) and not _rest.has(place))
    }

    invariant every place, words in descriptions {
      words == sentences(
        floor_felt(level, place),
        within_reach(level, place),
        sounds_told(level, level.sources(), level.sources().keys().sorted(), place),
      )
    }

    if not level.can_stand_at(cell) { continue }
    phrases = heard.get(cell) else ""
    sounds = if phrases.is_empty() { "Silence." } else { "Sound: {phrases}." }
    floor = coverings.get(cell) else underfoot(level, cell)
    descriptions[cell] = "On {floor}. {within_reach(level, cell)}{sounds}"
  }

  descriptions
}

// Of several landmarks on one floor, the last is on top.
fn floor_coverings(level: Level) -> Map<Cell, Text> {
  claim every cell: Cell { result.get(cell) == top_covering(level.landmarks, cell) }

  var coverings = Map<Cell, Text>()
  for done, landmark in level.landmarks {
    invariant every cell: Cell {
      coverings.get(cell) == top_covering(level.landmarks[..done], cell)
    }

    if landmark.feature is :floor(texture) { coverings[landmark.cell] = texture }
  }

  coverings
}

fn underfoot(level: Level, cell: Cell) -> Text {
  if level.tiles[cell].terrain is :floor(texture) { texture } else { "a threshold" }
}

// Doors get a sentence of their own, so the first says exactly which ways are blocked.
fn within_reach(level: Level, cell: Cell) -> Text {
  var obstacles = Map<Text, List<Direction>>(), doors = Map<Text, List<Direction>>()
  for direction in Direction.all {
    match level.terrain_beside(cell, direction) {
      :floor(_) => {}
      :wall => obstacles.get_or_insert("wall", []).push(direction)
      :fixture(source) => obstacles.get_or_insert(source.name, []).push(direction)
      :open_door => doors.get_or_insert("open", []).push(direction)
      :closed_door(_) => doors.get_or_insert("closed", []).push(direction)
    }
  }

  sentence("Touch", obstacles) + sentence("Door", doors)
}

fn sentence(heading: Str, things: Map<Text, List<Direction>>) -> Text {
  if things.is_empty() { return "" }
  "{heading}: {things.map((name, directions) => "{name} {listed(directions)}").join("; ")}. "
}

fn sounds_by_place(level: Level) -> Map<Cell, Text> {
  claim every cell: Cell {
    if sound.is_open(level, cell) {
      phrases_at(result, cell)
        == sounds_told(level, level.sources(), level.sources().keys().sorted(), cell)
    }
  }

  sources = level.sources()
  names = sources.keys().sorted()
  var heard = Map<Cell, Text>()
  for done, name in names {
    invariant every cell: Cell {
      if sound.is_open(level, cell) {
        phrases_at(heard, cell) == sounds_told(level, sources, names[..done], cell)
      }
    }

    add_sound(edit heard, level, name, sources[name])
  }

  heard
}

// Adds this sound's phrase at each place where it can be heard.
fn add_sound(edit heard: Map<Cell, Text>, level: Level, name: Str, sources: Map<Cell, Volume>) {
  claim every cell: Cell {
    if sound.is_open(level, cell) {
      phrases_at(heard, cell) == with_sound(phrases_at(old heard, cell), level, name, sources, cell)
    }
  }

  volumes = sound.spread(level, sources)
  for cell, _ in volumes {
    invariant every place: Cell {
      if sound.is_open(level, place) {
        phrases_at(heard, place)
          == if _rest.has(place) {
            phrases_at(old heard, place)
          } else {
            with_sound(phrases_at(old heard, place), level, name, sources, place)
          }
      }
    }

    hearing = sound.hearing(level, sources, volumes, cell) else panic("it has spread to here")
    edit phrases = heard.get_or_insert(cell, "")
    if not phrases.is_empty() { phrases.add("; ") }
    phrases.add("{name} {loudness(hearing.volume)} {listed(hearing.directions, hearing.is_here)}")
  }
}

table loudness(volume: Volume) -> Str {
  1..=3 => "faint"
  4..=7 => "clear"
  else  => "loud"
}

fn listed(directions: [Direction], is_here: Bool = false) -> Text {
  claim result == ways_told(is_here, directions)

  var words = directions.map(direction => direction.name)
  if is_here { words.insert(0, "here") }
  last = words.pop() else return ""
  if words.is_empty() { last } else { "{words.join(", ")} and {last}" }
}
