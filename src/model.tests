// Small generated levels, and a slow, plain model of the rules that shares no code with the
// program.

pub table Piece | symbol: Str | sound: Str | volume: Int | muffling: Int {
  stone         | "."         | ""         | 0           | 0
  more_stone    | ":"         | ""         | 0           | 0
  gravel        | ","         | ""         | 0           | 0
  wall          | "#"         | ""         | 0           | 0
  open_door     | "/"         | ""         | 0           | 0
  thin_door     | "+"         | ""         | 0           | 1
  thick_door    | "="         | ""         | 0           | 4
  fountain      | "F"         | "fountain" | 10          | 0
  low_fountain  | "f"         | "fountain" | 5           | 0
  railing       | "R"         | "railing"  | 3           | 0
}

pub const legend = """
  floor . stone
  floor : stone
  floor , gravel
  door / open
  door + closed 1
  door = closed 4
  sound F 10 fountain
  sound f 5 fountain
  sound R 3 railing

  """

// A column and a row.
pub type Place = (Int, Int)
pub type Column = Int where 1 <= it <= 6
pub type Row = Int where 1 <= it <= 4

// A stone floor with some pieces on it. Its corner at 1,1 is always stone.
pub data World { pieces: List<(Column, Row, Piece)> }

pub const compass: List<(Text, Int, Int)> = [
  ("north", 0, -1),
  ("east", 1, 0),
  ("south", 0, 1),
  ("west", -1, 0),
]

pub fn places() -> List<Place> { List.filled_by(24, i => (i % 6 + 1, i / 6 + 1)) }

pub fn World.at(self, place: Place) -> Piece {
  if not (1 <= place.0 <= 6 and 1 <= place.1 <= 4) { return :wall }
  if place == (1, 1) { return :stone }
  found = @pieces.last_where(piece => piece.0 == place.0 and piece.1 == place.1) else return :stone
  found.2
}

pub fn World.file(self) -> Text {
  var text = "{legend}"
  for place in places() {
    if place.0 == 1 { text.add("\n|") }
    text.add(@at(place).symbol)
  }

  text
}

// Tries every route from the place to a source. Returns 0 if the sound can't be heard.
pub fn World.volume(self, sound: Str, place: Place) -> Int { @loudest_route(sound, [place], 0) }

fn World.loudest_route(self, sound: Str, route: [Place], loss: Int) -> Int {
  end = route[route.size - 1]
  if @at(end) == :wall or loss >= 10 { return 0 }
  var best = if @at(end).sound == sound { max(@at(end).volume - loss, 0) } else { 0 }
  for (_, east, south) in compass {
    next = (end.0 + east, end.1 + south)
    if route.has(next) { continue }
    best = max(best, @loudest_route(sound, route + [next], loss + 1 + @at(next).muffling))
  }

  best
}

pub fn World.can_stand(self, place: Place) -> Bool {
  @at(place) != :wall and @at(place).sound == ""
}

// What a player is told at a place, as facts and not as sentences.
pub fn World.impressions(self, place: Place) -> List<Text> {
  var facts: List<Text> = [feel(@at(place), "underfoot")]
  for (name, east, south) in compass {
    facts.push("{feel(@at((place.0 + east, place.1 + south)), "beside")} {name}")
  }

  for sound in ["fountain", "railing"] {
    volume = @volume(sound, place)
    if volume == 0 { continue }
    facts.push("{sound} {min(volume / 4, 2)}")
    for (name, east, south) in compass {
      next = (place.0 + east, place.1 + south)
      if @volume(sound, next) - 1 - @at(next).muffling == volume { facts.push("{sound} {name}") }
    }
  }

  facts
}

table feel(piece: Piece, location: Str) -> Str {
  :stone or :more_stone            | "underfoot" => "stone"
  :gravel                          | "underfoot" => "gravel"
  _                                | "underfoot" => "threshold"
  :stone or :more_stone or :gravel | _           => "nothing"
  :wall                            | _           => "wall"
  :open_door                       | _           => "open door"
  :thin_door or :thick_door        | _           => "closed door"
  :fountain or :low_fountain       | _           => "fountain"
  :railing                         | _           => "railing"
}

// The impressions at each place where a player can stand.
pub type Facts = Map<Place, List<Text>>

pub fn World.facts(self) -> Facts {
  Map.of(places().filter(place => @can_stand(place)), place => (place, @impressions(place)))
}

// Returns where the moves end, and what's noticed on the way, including any bumps.
pub fn experience(facts: Facts, start: Place, moves: [Text]) -> (Place, List<List<Text>>) {
  var place = start, noticed: List<List<Text>> = [facts[start]]
  for move in moves {
    (_, east, south) = compass.first_where(point => point.0 == move) else panic("no such move")
    next = (place.0 + east, place.1 + south)
    if facts.has(next) { place = next }
    noticed.push(if place == next { facts[place] } else { ["bump"] })
  }

  (place, noticed)
}
