// Small generated levels, and a slow, plain model of the rules that shares no code with the
// program.
import random

// For maps that are drawn by hand.
pub const legend = """
  floor . stone
  floor : stone
  floor , gravel
  door / open
  door + closed 1
  door = closed 4
  sound F 10 fountain
  sound f 5 fountain
  sound R 3 railing

  """

// A column and a row.
pub type Place = (Int, Int)

pub type Piece = floor(Text) | wall | gap | open_door | closed_door(Int) | fixture(Text, Int)
pub type Mark = floor(Text) | sound(Text, Int)

pub data World {
  columns: Int,
  rows: Int,
  pieces: Map<Place, Piece>,
  landmarks: List<(Place, Mark)> = [],
}

// These are in the order that they're told in. Fixtures and landmarks draw on the same few names,
// and so do floors, so that they often share one.
pub const sounds: List<Text> = ["Tower bell", "fountain", "fountain 2", "railing", "wind chimes"]
const textures: List<Text> = ["stone", "gravel", "a threshold"]

pub const compass: List<(Text, Int, Int)> = [
  ("north", 0, -1),
  ("east", 1, 0),
  ("south", 0, 1),
  ("west", -1, 0),
]

// Draws a level of up to this size. Some are bare and some are mazes, since those have the most
// look-alikes. There's always somewhere to stand at 1,1.
pub fn World.drawn(seed: Int, max_columns: Int = 9, max_rows: Int = 6) -> World {
  var rng = random.new(seed)
  var world = World {
    columns: 1 + rng.below(max_columns),
    rows: 1 + rng.below(max_rows),
    pieces: Map(),
  }

  (wall_percent, clutter_percent) = ([0, 15, 35][rng.below(3)], [0, 10, 40][rng.below(3)])
  for place in world.places() {
    world.pieces[place] = if place != (1, 1) and rng.below(100) < wall_percent {
      if rng.below(4) == 0 { :gap } else { :wall }
    } else if place != (1, 1) and rng.below(100) < clutter_percent {
      drawn_piece(edit rng)
    } else {
      :floor("stone")
    }
  }

  standing = world.places().filter(place => world.can_stand(place))
  for _ in 0..rng.below(5) {
    mark = drawn_mark(edit rng)
    world.landmarks.push((standing[rng.below(standing.size)], mark))
  }

  world
}

// Redraws a few places other than 1,1, and deletes and adds some landmarks.
pub fn World.edited(self, edit rng: random.Rng) -> World {
  var world = self
  places = @places()
  for _ in 0..rng.below(4) {
    place = places[rng.below(places.size)]
    if place != (1, 1) { world.pieces[place] = drawn_piece(edit rng) }
  }

  world.landmarks.retain(landmark => rng.below(4) > 0)
  for _ in 0..rng.below(3) {
    world.landmarks.push((places[rng.below(places.size)], drawn_mark(edit rng)))
  }

  standing = places.filter(place => world.can_stand(place))
  world.landmarks.retain(landmark => standing.has(landmark.0))
  world
}

fn drawn_mark(edit rng: random.Rng) -> Mark {
  if rng.below(3) == 0 {
    :floor(pick(edit rng, textures))
  } else {
    :sound(pick(edit rng, sounds), 1 + rng.below(12))
  }
}

fn drawn_piece(edit rng: random.Rng) -> Piece {
  match rng.below(6) {
    0 => :floor(pick(edit rng, textures))
    1 => :open_door
    2 | 3 => :closed_door(rng.below(9))
    else => :fixture(pick(edit rng, sounds), 1 + rng.below(12))
  }
}

fn pick(edit rng: random.Rng, names: [Text]) -> Text { names[rng.below(names.size)] }

// Puts a copy of the level to its east, beyond a wall, so that every place has a look-alike.
pub fn World.doubled(self) -> World {
  shift = @columns + 1
  var both = World { ..self, columns: @columns + shift }
  for (column, row), piece in @pieces { both.pieces[(column + shift, row)] = piece }
  for ((column, row), mark) in @landmarks { both.landmarks.push(((column + shift, row), mark)) }
  both
}

pub fn World.places(self) -> List<Place> {
  List.filled_by(@columns * @rows, i => (i % @columns + 1, i / @columns + 1))
}

fn World.at(self, place: Place) -> Piece { @pieces.get(place) else :wall }

pub fn World.can_stand(self, place: Place) -> Bool {
  @at(place) is not (:wall | :gap | :fixture(_, _))
}

// Each piece gets a symbol of its own, so that equal pieces never share one.
pub fn World.file(self) -> Text {
  var legend_lines = "", drawing = ""
  for number, place in @places() {
    symbol = "{Char.of(u32(0x400 + number)) else panic("it's a Cyrillic letter")}"
    if place.0 == 1 { drawing.add("\n|") }
    drawing.add(match @at(place) {
      :wall => "#"
      :gap => " "
      else => symbol
    })

    legend_lines.add(match @at(place) {
      :wall | :gap => ""
      :floor(texture) => "floor {symbol} {texture}\n"
      :open_door => "door {symbol} open\n"
      :closed_door(amount) => "door {symbol} closed {amount}\n"
      :fixture(name, volume) => "sound {symbol} {volume} {name}\n"
    })
  }

  for ((column, row), mark) in @landmarks {
    drawing.add(match mark {
      :floor(texture) => "\nlandmark {column},{row} floor {texture}"
      :sound(name, volume) => "\nlandmark {column},{row} sound {volume} {name}"
    })
  }

  legend_lines + drawing
}

// The volume of the loudest thing with this name that's at the place itself, or 0.
fn World.made_at(self, sound: Str, place: Place) -> Int {
  var loudest = if @at(place) is :fixture(name, volume) and name == sound { volume } else { 0 }
  for (spot, mark) in @landmarks {
    if spot == place and mark is :sound(name, volume) and name == sound {
      loudest = max(loudest, volume)
    }
  }

  loudest
}

fn World.loss_leaving(self, place: Place) -> Int {
  if @at(place) is :closed_door(amount) { 1 + amount } else { 1 }
}

// Tries every route from the place to a source, so it's only for the smallest levels. Returns 0 if
// the sound can't be heard.
pub fn World.volume_by_routes(self, sound: Str, place: Place) -> Int {
  @loudest_route(sound, [place], 0)
}

fn World.loudest_route(self, sound: Str, route: [Place], loss: Int) -> Int {
  end = route[route.size - 1]
  if @at(end) is :wall | :gap or loss >= 12 { return 0 }
  var best = max(@made_at(sound, end) - loss, 0)
  for (_, east, south) in compass {
    next = (end.0 + east, end.1 + south)
    if route.has(next) { continue }
    best = max(best, @loudest_route(sound, route + [next], loss + @loss_leaving(next)))
  }

  best
}

// Lets every place listen to its neighbors until nothing gets any louder.
fn World.volumes(self, sound: Str) -> Map<Place, Int> {
  open = @places().filter(place => @at(place) is not (:wall | :gap))
  var volumes = Map.of(open, place => (place, @made_at(sound, place)))
  loop {
    earlier = copy volumes
    for place in open {
      for (_, east, south) in compass {
        volumes[place] = max(volumes[place], @passed_on(volumes, (place.0 + east, place.1 + south)))
      }
    }

    if volumes == earlier { return volumes }
  }
}

fn World.passed_on(self, volumes: Map<Place, Int>, place: Place) -> Int {
  (volumes.get(place) else 0) - @loss_leaving(place)
}

// The very words that a player is told at each place where she can stand.
pub type Facts = Map<Place, Text>

pub fn World.facts(self) -> Facts {
  volumes = sounds.map(sound => @volumes(sound))
  Map.of(@places().filter(place => @can_stand(place)), place => {
    (place, "On {@underfoot(place)}. {@beside(place)}{@heard(volumes, place)}")
  })
}

fn World.underfoot(self, place: Place) -> Text {
  for (spot, mark) in @landmarks.reversed() {
    if spot == place and mark is :floor(texture) { return texture }
  }

  if @at(place) is :floor(texture) { texture } else { "a threshold" }
}

fn World.beside(self, place: Place) -> Text {
  around = compass.map(((way, east, south)) => (way, feel(@at((place.0 + east, place.1 + south)))))
  var words = ""
  for heading in ["Touch", "Door"] {
    var phrases = List<Text>()
    for (_, thing) in around {
      ways = around.filter(other => other.1 == thing).map(other => other.0)
      if thing.0 == heading { phrases.push_unique("{thing.1} {in_english(ways)}") }
    }

    if not phrases.is_empty() { words.add("{heading}: {phrases.join("; ")}. ") }
  }

  words
}

// Returns the heading that a piece is told under, and its name there.
fn feel(piece: Piece) -> (Text, Text) {
  match piece {
    :floor(_) => ("", "")
    :wall | :gap => ("Touch", "wall")
    :fixture(name, _) => ("Touch", name)
    :open_door => ("Door", "open")
    :closed_door(_) => ("Door", "closed")
  }
}

fn World.heard(self, volumes: [Map<Place, Int>], place: Place) -> Text {
  var phrases = List<Text>()
  for number, sound in sounds {
    volume = volumes[number][place]
    if volume == 0 { continue }
    var ways: List<Text> = if @made_at(sound, place) == volume { ["here"] } else { [] }
    for (way, east, south) in compass {
      if @passed_on(volumes[number], (place.0 + east, place.1 + south)) == volume { ways.push(way) }
    }

    phrases.push("{sound} {["faint", "clear", "loud"][min(volume / 4, 2)]} {in_english(ways)}")
  }

  if phrases.is_empty() { "Silence." } else { "Sound: {phrases.join("; ")}." }
}

fn in_english(words: [Text]) -> Text {
  (others, some(last)) = words.join(",").cut_last(',') else return words[0]
  "{others.replace(",", ", ")} and {last}"
}

// Returns where the moves end, and what's noticed on the way, including any bumps.
pub fn experience(facts: Facts, start: Place, moves: [Text]) -> (Place, List<Text>) {
  var place = start, noticed: List<Text> = [facts[start]]
  for move in moves {
    (_, east, south) = compass.first_where(point => point.0 == move) else panic("no such move")
    next = (place.0 + east, place.1 + south)
    if facts.has(next) { place = next }
    noticed.push(if place == next { facts[place] } else { "bump" })
  }

  (place, noticed)
}

// How many starts would have given the same words for these moves as 1,1 does.
pub fn count_fitting(facts: Facts, moves: [Text]) -> Int {
  noticed = experience(facts, (1, 1), moves).1
  facts.keys().count(start => experience(facts, start, moves).1 == noticed)
}

// The moves that a walk from 1,1 can make before its first bump.
pub fn until_blocked(facts: Facts, moves: [Text]) -> List<Text> {
  noticed = experience(facts, (1, 1), moves).1
  moves.first_items((noticed.find("bump") else noticed.size) - 1)
}

// Walks two players in step, in every direction at once. Returns the first number of steps after
// which they can be told different things.
pub fn steps_to_tell_apart(facts: Facts, a: Place, b: Place) -> Size? {
  var pairs = Set.of([(a, b)])
  for steps in 0..=facts.size {
    if pairs.any(pair => facts[pair.0] != facts[pair.1]) { return steps }
    for (first, second) in pairs.keys() {
      for (_, east, south) in compass {
        next = ((first.0 + east, first.1 + south), (second.0 + east, second.1 + south))
        if facts.has(next.0) { pairs.add(next) }
      }
    }
  }

  none
}

// A level's worst number, how many places have it, and how many have a look-alike.
pub type Figures = (Int, Int, Int)

// No level here is large enough for any other number to reach this.
pub const never_sure = 1_000_000

pub fn World.score(self) -> Figures {
  facts = @facts()
  var numbers = List<Int>()
  for place, words in facts {
    twins = facts.keys().filter(other => other != place and facts[other] == words)
    needed = twins.map(twin => steps_to_tell_apart(facts, place, twin) else never_sure)
    if needed.max() is some(number) { numbers.push(number) }
  }

  worst = numbers.max() else 0
  (worst, numbers.count(number => number == worst), numbers.size)
}

// `tried` has the score that the level would have with the landmark at each place.
pub fn advice(as_it_is: Figures, tried: Map<Place, Figures>) -> List<(Place, Figures)> {
  var helpful = tried.map((place, figures) => (place, figures)).filter(entry => entry.1 < as_it_is)
  helpful.sort_by((((column, row), figures)) => (figures, row, column))
  helpful.first_items(5)
}

// Crosses each landmark that's still there off the earlier list. Returns the rest, newest first.
pub fn gone(earlier: [Text], now: [Text]) -> List<Text> {
  var rest = copy earlier
  for landmark in now {
    if rest.find(landmark) is some(at) { _ = rest.remove(at) }
  }

  rest.reversed()
}

// Each landmark that's put down or typed has a number, so two that are just alike are still two.
pub data Line { text: Text, number: Int }

// The landmarks in the file, and those in the level.
pub data Desk { in_file: List<Line> = [], saved: List<Line> = [], unsaved: List<Line> = [] }

// This is all that a save does if it fails at its very end.
pub fn Desk.write(edit self) {
  for line in @unsaved { @in_file.push_unique(line) }
}

pub fn Desk.save(edit self) {
  @write()
  @saved.append(replace(edit @unsaved, []))
}

pub fn Desk.reload(edit self) {
  @saved = @in_file
  for left in @unsaved.filter(line => @in_file.has(line)) {
    at = @saved.find_last_where(line => line.text == left.text) else panic("it's in the file")
    _ = @saved.remove(at)
  }
}

// Whether the line is just like one that a save in doubt has left of an unsaved landmark.
pub fn Desk.is_in_doubt(self, line: Line) -> Bool {
  @unsaved.any(left => left.text == line.text and @in_file.has(left))
}

pub fn texts(lines: [Line]) -> List<Text> { lines.map(line => line.text) }
