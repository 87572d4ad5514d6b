import ./map_file
import ./model { World }

fn described(rows: [Str], column: Size, row: Size) -> Text {
  all_places(map_file.parse("{model.legend}|{rows.join("\n|")}"))[Cell { column, row }]
}

test "a description gives the floor, what's in reach and what can be heard" {
  expect described(["...", ".,.", "..."], 2, 2) == "On gravel. Silence."
  expect described([".."], 1, 1) == "On stone. Touch: wall north, south and west. Silence."
  expect described(["R..F"], 2, 1)
    == "On stone. Touch: wall north and south; railing west. Sound: fountain loud east; railing faint west."
  expect described([".+.", "/..", "..."], 2, 2)
    == "On stone. Door: closed north; open west. Silence."
  expect described([".+."], 2, 1) == "On a threshold. Touch: wall north and south. Silence."
}

test "a sound is loud from 8, clear from 4 and faint from 1" {
  (column, ending) = each(
    (3, "loud west."),
    (4, "clear west."),
    (7, "clear west."),
    (8, "faint west."),
    (10, "faint west."),
    (11, "Silence."),
  )
  expect described(["F..........."], column, 1).ends_with(ending)
}

test "a sound comes from the way that it arrives, and not from where its source is" {
  expect described(["F#.", ".#.", "..."], 3, 1).ends_with("fountain clear south.")
}

test "routes that are equally loud are all named" {
  expect described(["F.", ".."], 2, 2).ends_with("fountain loud north and west.")
  expect described(["F...F"], 3, 1).ends_with("fountain loud east and west.")
}

test "two places get the same words exactly when they feel and sound the same" (world: World) {
  descriptions = all_places(map_file.parse(world.file()))
  places = model.places().filter(place => world.can_stand(place))
  expect descriptions.keys().map(cell => (Int(cell.column), Int(cell.row))) == places

  words = descriptions.values()
  facts = places.map(place => world.impressions(place))
  for a in 0..places.size {
    for b in 0..a { expect (words[a] == words[b]) == (facts[a] == facts[b]) }
  }
}

test "a floor landmark covers what was there, even in a doorway" {
  rows = [each("...", ".+.") + "\nlandmark 2,1 floor rug\nlandmark 2,1 floor rubber mat"]
  expect described(rows, 2, 1) == "On rubber mat. Touch: wall north and south. Silence."
}

test "a sound landmark is heard like any other source, and blocks nothing" {
  rows = ["..+..\nlandmark 2,1 sound 5 bell\nlandmark 2,1 sound 1 bell"]
  expect described(rows, 2, 1).ends_with("Sound: bell clear here.")
  expect described(rows, 1, 1)
    == "On stone. Touch: wall north, south and west. Sound: bell clear east."
  expect described(rows, 4, 1).ends_with("Sound: bell faint west.")
  expect described(rows, 5, 1).ends_with("Sound: bell faint west.")
}

test "a landmark overhead is named along with any route that's exactly as loud" {
  (map, volume, ending) = each(
    ("F...", 9, "fountain loud here."),
    ("F...", 8, "fountain loud here and west."),
    ("F...", 7, "fountain loud west."),
    ("F...F", 8, "fountain loud here, east and west."),
  )
  expect described(["{map}\nlandmark 3,1 sound {volume} fountain"], 3, 1).ends_with(ending)
}
