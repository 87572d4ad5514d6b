// Reads a map file, whose format is in README.md.
import unicode
import ./grid { Cell }
import ./level { Feature, Landmark, Level, Muffling, Sound, Terrain, Tile, Volume, has_footing }

// `line` counts from 1, and is none if the file as a whole is at fault.
pub data MapError { line: Int?, message: Text }

pub MapError is Shown {
  fn text(self) -> Text {
    if @line is some(line) { "line {line}: {@message}" } else { @message }
  }
}

type Mistake { message: Text }

// What the lines say, before they're checked against each other. Each Int is a line's number.
type Draft {
  legend: Map<Char, Terrain> = Map(),
  rows: List<(Int, Text)> = [],
  start: (Int, Cell)? = none,
  landmarks: List<(Int, Landmark)> = [],
}

pub fn parse(text: Str) -> Level {
  var draft = Draft {}
  lines = text.trim_prefix("\u{feff}").lines()
  rows = span_of_rows(lines)
  for index, line in lines {
    is_among_rows = rows is some((first, last)) and first <= index <= last
    draft.read_line(index + 1, line, is_among_rows) catch mistake {
      fail MapError { line: index + 1, message: mistake.message }
    }
  }

  tiles = draft.tiles()
  start = draft.find_start(tiles)
  for (line, landmark) in draft.landmarks { check_standing(tiles, landmark.cell, line) }
  Level {
    tiles,
    columns: draft.rows.map(row => row.1.char_count()).max() else 0,
    rows: draft.rows.size,
    start,
    landmarks: draft.landmarks.map(((_, landmark)) => landmark),
  }
}

// The positions of the first row and the last, if there are any rows.
fn span_of_rows(lines: [Str]) -> (Size, Size)? {
  first = try lines.find_where(line => row_in(line) is not none)
  last = try lines.find_last_where(line => row_in(line) is not none)
  (first, last)
}

fn row_in(line: Str) -> Str? { line.trim().strip_prefix("|") }

pub fn landmark_line(landmark: Landmark) -> Text {
  match landmark.feature {
    :floor(texture) => "landmark {landmark.cell} floor {texture}"
    :sound(sound) => "landmark {landmark.cell} sound {sound.volume} {sound.name}"
  }
}

fn Draft.read_line(edit self, number: Int, line: Str, is_among_rows: Bool) {
  if is_among_rows { return @read_row(number, line) }
  if line.is_blank() or line.trim().starts_with("#") { return }

  words = line.words().list()
  match words {
    ["floor", symbol, _, ..] => @define(symbol, :floor(parse_name(words[2..])))
    ["sound", symbol, volume, _, ..] => @define(symbol, :fixture(parse_sound(volume, words[3..])))
    ["door", symbol, "open"] => @define(symbol, :open_door)
    ["door", symbol, "closed", amount] => @define(symbol, :closed_door(parse_muffling(amount)))
    ["landmark", place, "floor", _, ..] =>
      @add_landmark(number, place, :floor(parse_name(words[3..])))
    ["landmark", place, "sound", volume, _, ..] =>
      @add_landmark(number, place, :sound(parse_sound(volume, words[4..])))
    ["start", place] => {
      if @start is not none { fail Mistake { message: "there's already a start" } }
      @start = (number, parse_cell(place))
    }
    else => fail Mistake { message: "expected {usage(words[0])}" }
  }
}

// Every line from the first row to the last has to be a row. One that has lost its | can look like
// a comment, so not even those may be skipped there.
fn Draft.read_row(edit self, number: Int, line: Str) {
  row = row_in(line) else fail Mistake {
    message: "expected a row that begins with |, since the rows have to stand together",
  }

  @rows.push((number, row))
}

table usage(keyword: Str) -> Str {
  "floor"    => "floor SYMBOL TEXTURE"
  "sound"    => "sound SYMBOL VOLUME NAME"
  "door"     => "door SYMBOL open, or door SYMBOL closed AMOUNT"
  "start"    => "start COLUMN,ROW"
  "landmark" => "landmark COLUMN,ROW, and then floor TEXTURE or sound VOLUME NAME"
  else       => "floor, sound, door, start, landmark or a row that begins with |"
}

fn Draft.define(edit self, word: Str, take terrain: Terrain) {
  [symbol] = word.char_list() else fail Mistake { message: "a symbol is one character" }
  if symbol.is_unsafe_to_print() or unicode.char_width(symbol) != 1 {
    fail Mistake { message: "a symbol has to be one column wide" }
  }

  if symbol == '#' or @legend.has(symbol) { fail Mistake { message: "{symbol} is already in use" } }
  @legend[symbol] = terrain
}

fn Draft.add_landmark(edit self, line: Int, place: Str, take feature: Feature) {
  @landmarks.push((line, Landmark { cell: parse_cell(place), feature }))
}

// A name that differs from another in a way that can't be seen would hide a look-alike. So spacing
// and accents are put in one form, invisible characters are dropped, and control characters are
// refused.
fn parse_name(words: [Str]) -> Text {
  var kept = ""
  for char in words.join(" ").chars {
    if char.is_unsafe_to_print() or not unicode.is_default_ignorable(char) { kept.push_char(char) }
  }

  name = unicode.words(kept).join(" ")
  if name.is_empty() or name.char_list().any(char => char.is_unsafe_to_print()) {
    fail Mistake { message: "that name can't be printed" }
  }

  unicode.nfc(name)
}

fn parse_sound(volume: Str, name: [Str]) -> Sound {
  if volume.to_int() is some(number) and Volume.of(number) is some(valid) {
    return Sound { name: parse_name(name), volume: valid }
  }

  fail Mistake { message: "a volume is a whole number, 1 or more" }
}

fn parse_muffling(word: Str) -> Muffling {
  if word.to_int() is some(number) and Muffling.of(number) is some(amount) { return amount }
  fail Mistake { message: "a door's amount is a whole number, 0 or more" }
}

fn parse_cell(word: Str) -> Cell {
  [some(column), some(row)] = word.split(',').map(part => Size.of(try part.to_int()))
    else fail Mistake { message: "a place is COLUMN,ROW, such as 12,3" }

  Cell { column, row }
}

fn Draft.tiles(self) -> Map<Cell, Tile> {
  var tiles = Map<Cell, Tile>()
  for row, (line, symbols) in @rows {
    for column, symbol in symbols.char_list() {
      if symbol == ' ' { continue }
      terrain: Terrain = if symbol == '#' {
        :wall
      } else {
        @legend.get(symbol) else fail MapError {
          line,
          message: "no floor, sound or door has the symbol {symbol}, in column {column + 1}",
        }
      }

      tiles[Cell { column: column + 1, row: row + 1 }] = Tile { symbol, terrain }
    }
  }

  tiles
}

fn Draft.find_start(self, tiles: Map<Cell, Tile>) -> Cell {
  if @start is some((line, cell)) {
    check_standing(tiles, cell, line)
    return cell
  }

  for cell, _ in tiles {
    if has_footing(tiles, cell) { return cell }
  }

  fail MapError { line: none, message: "the map has nowhere to stand" }
}

fn check_standing(tiles: Map<Cell, Tile>, cell: Cell, line: Int) {
  if not has_footing(tiles, cell) {
    fail MapError { line, message: "there's nowhere to stand at {cell}" }
  }
}
