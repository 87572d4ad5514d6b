// Puts what can be felt and heard at a place into words.
//
// The words are all that the player gets. Things are listed by the compass and sounds by name, so
// that not even their order says more than the words do.
import ./grid { Cell, Direction }
import ./level { Level, Volume }
import ./sound { Hearing }

// Returns the description of every place where the walker can stand.
pub fn all_places(level: Level) -> Map<Cell, Text> {
  heard = sounds_by_place(level)
  coverings = floor_coverings(level)
  var descriptions = Map<Cell, Text>()
  for cell, _ in level.tiles {
    if not level.can_stand_at(cell) { continue }
    sounds = if heard.get(cell) is some(phrases) { "Sound: {phrases}." } else { "Silence." }
    floor = coverings.get(cell) else underfoot(level, cell)
    descriptions[cell] = "On {floor}. {within_reach(level, cell)}{sounds}"
  }

  descriptions
}

// Of several landmarks on one floor, the last is on top.
fn floor_coverings(level: Level) -> Map<Cell, Text> {
  var coverings = Map<Cell, Text>()
  for landmark in level.landmarks {
    if landmark.feature is :floor(texture) { coverings[landmark.cell] = texture }
  }

  coverings
}

fn underfoot(level: Level, cell: Cell) -> Text {
  if level.tiles[cell].terrain is :floor(texture) { texture } else { "a threshold" }
}

// Doors get a sentence of their own, so the first says exactly which ways are blocked.
fn within_reach(level: Level, cell: Cell) -> Text {
  var obstacles = Map<Text, List<Direction>>(), doors = Map<Text, List<Direction>>()
  for direction in Direction.all {
    match level.terrain_beside(cell, direction) {
      :floor(_) => {}
      :wall => obstacles.get_or_insert("wall", []).push(direction)
      :fixture(source) => obstacles.get_or_insert(source.name, []).push(direction)
      :open_door => doors.get_or_insert("open", []).push(direction)
      :closed_door(_) => doors.get_or_insert("closed", []).push(direction)
    }
  }

  sentence("Touch", obstacles) + sentence("Door", doors)
}

fn sentence(heading: Str, things: Map<Text, List<Direction>>) -> Text {
  if things.is_empty() { return "" }
  "{heading}: {things.map((name, directions) => "{name} {listed(directions)}").join("; ")}. "
}

fn sounds_by_place(level: Level) -> Map<Cell, Text> {
  sources = level.sources()
  var heard = Map<Cell, Text>()
  for name in sources.keys().sorted() {
    origins = sources[name]
    volumes = sound.spread(level, origins)
    for cell, _ in volumes {
      hearing = sound.hearing(level, origins, volumes, cell) else continue
      edit phrases = heard.get_or_insert(cell, "")
      if not phrases.is_empty() { phrases.add("; ") }
      phrases.add("{name} {loudness(hearing.volume)} {bearings(hearing)}")
    }
  }

  heard
}

table loudness(volume: Volume) -> Str {
  1..=3 => "faint"
  4..=7 => "clear"
  else  => "loud"
}

fn bearings(hearing: Hearing) -> Text {
  directions = hearing.directions
  if not hearing.is_here { return listed(directions) }
  match directions.size {
    0 => "here"
    1 => "here and {listed(directions)}"
    else => "here, {listed(directions)}"
  }
}

fn listed(directions: [Direction]) -> Text {
  last = directions.last() else return ""
  others = directions[..directions.size - 1].map(direction => direction.name)
  if others.is_empty() { last.name } else { "{others.join(", ")} and {last.name}" }
}
