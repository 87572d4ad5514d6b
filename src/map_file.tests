import system { FakeDisk, FakeLog }
import ./fixtures { cloister }
import ./rig { Rig }

with Fs, Disk, FileInfo, FileControl = FakeDisk.new(), Log = FakeLog.new()

const legend = "floor . wet  gravel\nsound F 9 a fountain\ndoor + closed 4\ndoor / open\n"

fn terrain_at(level: Level, column: Size, row: Size) -> Terrain? {
  level.tiles.get(Cell { column, row })?.terrain
}

fn complaint(text: Str) -> Text {
  _ = parse(text) catch e { return e.text() }
  "none"
}

test "each symbol becomes its terrain" {
  level = parse("# A comment\n\n{legend}|#.F\n| +/\n")
  expect terrain_at(level, 1, 1) == :wall and terrain_at(level, 2, 1) == :floor("wet gravel")
  expect terrain_at(level, 3, 1) == :fixture(Sound { name: "a fountain", volume: 9 })
  expect terrain_at(level, 1, 2) is none
  expect terrain_at(level, 2, 2) == :closed_door(4) and terrain_at(level, 3, 2) == :open_door
}

test "the walk starts where the file says, or else at the first place to stand" {
  expect parse("{legend}|#F.\n|...\nstart 2,2").start == Cell { column: 2, row: 2 }
  expect parse("{legend}|#F.\n|...").start == Cell { column: 3, row: 1 }
}

test "the legend can follow the rows, in a file from Windows" {
  expect terrain_at(parse("\u{feff}|é\r\nfloor é moss\r\n"), 1, 1) == :floor("moss")
}

test "names that look the same are the same" {
  level = parse("floor a caf\u{e9} tiles\nfloor b cafe\u{301}\u{a0}tiles\n|ab")
  expect terrain_at(level, 1, 1) == terrain_at(level, 2, 1)
}

test "a soft hyphen that was pasted into a name doesn't make it another name" {
  level = parse("floor a flagstones\nfloor b flag\u{ad}stones\n|ab")
  expect terrain_at(level, 2, 1) == :floor("flagstones")
}

// The level that has this name in every kind of line that takes one.
fn level_naming(name: Str) -> Level? {
  lines = ["floor .", "sound F 3", "landmark 1,1 floor", "landmark 1,1 sound 3"]
  parse(lines.map(line => "{line} {name}\n").join("") + "|.F") catch _ { return none }
}

test "no character that can't be seen makes a name differ, wherever it is" {
  plain = level_naming("old caf\u{e9}")
  expect plain is not none
  for code in 0..=0x10ffff {
    char = Char.of(u32(code)) else continue
    if not unicode.is_default_ignorable(char) { continue }

    // A mark that changes the direction of text is refused.
    expected = if char.is_unsafe_to_print() { none } else { plain }
    for name in ["_old caf\u{e9}", "o_ld caf\u{e9}_", "old _ caf\u{e9}", "old cafe_\u{301}"] {
      expect level_naming(name.replace("_", "{char}")) == expected
    }

    expect level_naming("{char}") is none
  }
}

test "a mistake is reported with its line" {
  expect complaint("") == "the map has nowhere to stand"
  expect complaint("\nfloor .") == "line 2: expected floor SYMBOL TEXTURE"
  expect complaint("flor . moss").starts_with("line 1: expected floor, sound")
  expect complaint("floor .. moss") == "line 1: a symbol is one character"
  expect complaint("floor 水 moss") == "line 1: a symbol has to be one column wide"
  expect complaint("floor # moss") == "line 1: # is already in use"
  expect complaint("{legend}floor F moss") == "line 5: F is already in use"
  expect complaint("floor . a\x1b[2J") == "line 1: that name can't be printed"
  expect complaint("sound F {each("0", "loud", "99999999999999999999")} bell")
    == "line 1: a volume is a whole number, 1 or more"
  expect complaint("door + closed -1") == "line 1: a door's amount is a whole number, 0 or more"
  expect complaint("start {each("1", "1,x", "-1,1", "1,1,1")}")
    == "line 1: a place is COLUMN,ROW, such as 12,3"
  expect complaint("start 1,1\nstart 1,1") == "line 2: there's already a start"
  expect complaint("{legend}|.F\nstart 2,1") == "line 6: there's nowhere to stand at 2,1"
  expect complaint("{legend}|.#\nlandmark 2,1 floor mat")
    == "line 6: there's nowhere to stand at 2,1"
  expect complaint("landmark 1,1 sound bell").starts_with("line 1: expected landmark COLUMN,ROW")
  expect complaint("{legend}|..x")
    == "line 5: no floor, sound or door has the symbol x, in column 3"
}

test "any other line between two rows is a mistake, and the first is reported" {
  between = each("", "# cellar", "start 1,1", "...", "\nflor", "# cellar\n|...\n")
  expect complaint("floor . stone\n|...\n{between}\n|...")
    == "line 3: expected a row that begins with |, since the rows have to stand together"
}

test "a row that has lost its | isn't taken for a comment" {
  run_as_written()
  var rig = Rig.walked()
  lines = cloister.lines()
  screen = rig.reload((lines[..18] + [lines[18].trim_prefix("|")] + lines[19..]).join("\n"))
  expect screen.contains("Not reloaded: line 19: ")
  expect screen.contains("Score: worst 10 steps at 8 places, 194 with a look-alike")
}

test "a | alone is a row of wall" {
  var rig = Rig.new("# Above\n\nfloor . stone\n|...\n|\n|...\n\n# Below\n")
  expect rig.press("c").contains("Score: worst never at 6 places, 6 with a look-alike")
}

// A row has a width, and the rest are all the other kinds of line.
type Line = row(Width) | indented_row(Width) | blank | spaces | comment | floor | landmark
type Width = Int where 0 <= it <= 3

test "each line from the first row to the last is a row of the level, or the map is refused" (
  lines: List<Line>,
  is_from_windows: Bool,
) {
  var text = "floor . moss\n|.\n", widths: List<Int?> = [1]
  for number, line in lines.first_items(12) {
    text.add(match line {
      :row(width) => "|{".".repeat(width)}\n"
      :indented_row(width) => " \t|{".".repeat(width)}\n"
      :blank => "\n"
      :spaces => " \t\n"
      :comment => "#..#\n"
      :floor => "floor {Char(u8('a' + number))} stone\n"
      :landmark => "landmark 1,1 floor mat\n"
    })

    widths.push(if line is :row(width) | :indented_row(width) { width } else { none })
  }

  if is_from_windows { text = text.replace("\n", "\r\n") }
  while widths.last() is some(none) { _ = widths.pop() }
  if widths.find_where(width => width is none) is some(at) {
    expect complaint(text).starts_with("line {at + 2}: ")
    return
  }

  level = parse(text)
  expect level.rows == widths.size
  for at, width in widths {
    expect level.tiles.count((cell, _) => cell.row == at + 1) == width
  }
}

test "any text is refused, or has a start to stand on" (before: Text, after: Text) {
  level = parse("{before}\n{legend}|.+\n{after}") catch _ { return }
  expect level.can_stand_at(level.start)
}
