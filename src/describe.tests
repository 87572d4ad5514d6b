import ./map_file
import ./model { World }

fn described(rows: [Str], column: Size, row: Size) -> Text {
  all_places(map_file.parse("{model.legend}|{rows.join("\n|")}"))[Cell { column, row }]
}

test "a description gives the floor, what's in reach and what can be heard" {
  expect described(["...", ".,.", "..."], 2, 2) == "On gravel. Silence."
  expect described([".."], 1, 1) == "On stone. Touch: wall north, south and west. Silence."
  expect described(["R..F"], 2, 1)
    == "On stone. Touch: wall north and south; railing west. Sound: fountain loud east; railing faint west."
  expect described([".+.", "/..", "..."], 2, 2)
    == "On stone. Door: closed north; open west. Silence."
  expect described([".+."], 2, 1) == "On a threshold. Touch: wall north and south. Silence."
}

test "a sound is loud from 8, clear from 4 and faint from 1" {
  (column, ending) = each(
    (3, "loud west."),
    (4, "clear west."),
    (7, "clear west."),
    (8, "faint west."),
    (10, "faint west."),
    (11, "Silence."),
  )
  expect described(["F..........."], column, 1).ends_with(ending)
}

test "a sound comes from the way that it arrives, and not from where its source is" {
  expect described(["F#.", ".#.", "..."], 3, 1).ends_with("fountain clear south.")
}

test "routes that are equally loud are all named" {
  expect described(["F.", ".."], 2, 2).ends_with("fountain loud north and west.")
  expect described(["F...F"], 3, 1).ends_with("fountain loud east and west.")
}

fn expect_agreement(world: World) {
  descriptions = all_places(map_file.parse(world.file()))
  expect descriptions.map((cell, words) => ((Int(cell.column), Int(cell.row)), words))
    == world.facts().map((place, words) => (place, words))
}

test "every place gets the very words that the model gives it" (seed: Int) {
  expect_agreement(World.drawn(seed))
}

test "every place gets the model's words with two landmarks anywhere around a door" {
  pieces: Map<model.Place, model.Piece> = Map.of_pairs([
    ((1, 1), :fixture("fountain", 9)),
    ((2, 1), :floor("stone")),
    ((3, 1), :closed_door(each(0, 1, 3, 9))),
    ((4, 1), :floor("stone")),
    ((5, 1), :open_door),
    ((6, 1), :floor("gravel")),
  ])

  marks: List<model.Mark> = [
    :floor("gravel"),
    :floor("stone"),
    :sound("railing", 5),
    :sound("fountain", 7),
    :sound("fountain", 4),
  ]
  landmarks = [2, 3, 4, 5, 6].flat_map(column => marks.map(mark => ((column, 1), mark)))
  for first in landmarks {
    for second in landmarks {
      expect_agreement(World { columns: 6, rows: 1, pieces, landmarks: [first, second] })
    }
  }
}

test "a floor landmark covers what was there, even in a doorway" {
  rows = [each("...", ".+.") + "\nlandmark 2,1 floor rug\nlandmark 2,1 floor rubber mat"]
  expect described(rows, 2, 1) == "On rubber mat. Touch: wall north and south. Silence."
}

test "a sound landmark is heard like any other source, and blocks nothing" {
  rows = ["..+..\nlandmark 2,1 sound 5 bell\nlandmark 2,1 sound 1 bell"]
  expect described(rows, 2, 1).ends_with("Sound: bell clear here.")
  expect described(rows, 1, 1)
    == "On stone. Touch: wall north, south and west. Sound: bell clear east."
  expect described(rows, 4, 1).ends_with("Sound: bell faint west.")
  expect described(rows, 5, 1).ends_with("Sound: bell faint west.")
}

test "a landmark overhead is named along with any route that's exactly as loud" {
  (map, volume, ending) = each(
    ("F...", 9, "fountain loud here."),
    ("F...", 8, "fountain loud here and west."),
    ("F...", 7, "fountain loud west."),
    ("F...F", 8, "fountain loud here, east and west."),
  )
  expect described(["{map}\nlandmark 3,1 sound {volume} fountain"], 3, 1).ends_with(ending)
}

test "places that sound alike are blocked in the same ways" (seed: Int) {
  descriptions = all_places(map_file.parse(World.drawn(seed).file()))
  var ways_out = Map<Text, List<Direction>>()
  for cell, words in descriptions {
    open = Direction.all.filter(way => cell.next(way) is some(next) and descriptions.has(next))
    expect ways_out.get_or_insert(words, open) == open
  }
}
