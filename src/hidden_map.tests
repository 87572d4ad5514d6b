// While the map is hidden, nothing on the screen gives away where I am.
import random
import system { FakeDisk, FakeLog }
import ./fixtures { cloister, write_map }
import ./model { World }
import ./rig { Rig, blind_keys, drawn_keys, east, landmark_keys, north, west }
import ./view { replay_pace }

with Fs, Disk, FileInfo, FileControl = FakeDisk.new(), Log = FakeLog.new()

// `choice` is the position of the place that `d` picks, among all the places.
fn Rig.drop_at(edit self, choice: Int) {
  Random.below.answer_next(choice)
  @press("d")
}

fn Rig.places_like(self, here: Int) -> List<Int> {
  words = @app.walk.descriptions.values()
  List.filled_by(words.size, place => place).filter(place => words[place] == words[here])
}

// Types the same keys at both rigs, for as long as their walks sound the same.
fn expect_same_screens(edit first: Rig, edit second: Rig, keys: [Text]) {
  for key in [Text()] + keys {
    first.session.advance(replay_pace / 2)
    second.session.advance(replay_pace / 2)
    screens = (first.press(key), second.press(key))
    if first.told() != second.told() { return }
    expect screens.0 == screens.1
  }
}

test "with the map hidden, two walks that sound alike look the same" {
  var first = Rig.new(cloister), second = Rig.new(cloister.replace("start 5,6", "start 9,6"))
  for key in ["", east, east, north, north, west, "[", "]", "r", west, west, "n"] {
    expect first.press(key) == second.press(key)
  }
}

test "with the map hidden, w says nothing that would tell the candidates apart" {
  var rig = Rig.new(cloister), screens = Map<Text, Text>()
  for _ in 0..rig.app.survey.worst.size {
    screen = rig.press("w")
    expect screens.get_or_insert(rig.app.walk.last().description, screen) == screen
  }
}

test "with the map hidden, the screen is the same from any two places that sound alike" (
  seed: Int,
) {
  var rng = random.new(seed)
  single = World.drawn(seed, max_columns: 5, max_rows: 3)
  file = if rng.below(2) == 0 { single.doubled().file() } else { World.drawn(seed).file() }
  var first = Rig.new(file), second = Rig.new(file)

  // Both put down the same landmarks on an earlier walk.
  earlier = drawn_keys(edit rng, blind_keys + landmark_keys, 6).join("")
  first.press(earlier)
  second.press(earlier)

  if rng.below(2) == 0 {
    here = rng.below(first.app.walk.descriptions.size)
    alike = first.places_like(here)
    first.drop_at(here)
    second.drop_at(alike[rng.below(alike.size)])
  } else {
    first.press("w")
    second.press("ww")
  }

  expect_same_screens(edit first, edit second, drawn_keys(edit rng, blind_keys, 10))
}

test "with the map hidden, d and w show one screen for all the places that sound alike" (
  seed: Int,
) {
  var rng = random.new(seed)
  var rig = Rig.new(World.drawn(seed, max_columns: 7, max_rows: 3).file())
  place_count = rig.app.walk.descriptions.size

  // Landmarks of one kind, at places that sound alike, make look-alikes that weren't so before.
  kind = landmark_keys[rng.below(landmark_keys.size)]
  alike = rig.places_like(rng.below(place_count))
  for _ in 0..rng.below(4) {
    rig.drop_at(alike[rng.below(alike.size)])
    rig.press(kind)
  }

  var dropped = Map<Text, Text>(), visited = Map<Text, Text>()
  for place in 0..place_count {
    rig.drop_at(place)
    screen = rig.press("")
    expect dropped.get_or_insert(rig.app.walk.last().description, screen) == screen
  }

  for _ in 0..rig.app.survey.worst.size {
    screen = rig.press("w")
    expect visited.get_or_insert(rig.app.walk.last().description, screen) == screen
  }
}

test "with the map hidden, two copies of a level look the same as landmarks are added" (seed: Int) {
  var rng = random.new(seed)
  single = World { ..World.drawn(seed, max_columns: 5, max_rows: 3), landmarks: [] }
  file = single.doubled().file()
  var first = Rig.new(file), second = Rig.new("{file}\nstart {single.columns + 2},1")
  expect_same_screens(edit first, edit second, drawn_keys(edit rng, blind_keys + landmark_keys, 12))
  expect first.told() == second.told()
}

test "with the map hidden, a reload looks the same from any two places that sound alike" (
  seed: Int,
) {
  run_as_written()
  var rng = random.new(seed)
  single = World.drawn(seed, max_columns: 5, max_rows: 3)
  file = single.doubled().file()
  var first = Rig.new(file), second = Rig.new(file)
  here = rng.below(first.app.walk.descriptions.size)
  alike = first.places_like(here)
  first.drop_at(here)
  second.drop_at(alike[rng.below(alike.size)])
  expect_same_screens(edit first, edit second, drawn_keys(edit rng, blind_keys, 5))

  // Which walk's start has been walled up is there to be seen, since that walk begins anew.
  edited = single.edited(edit rng).doubled()
  starts = [first.app.walk.steps[0].cell, second.app.walk.steps[0].cell]
  if first.told() != second.told()
      or not starts.all(cell => edited.can_stand((cell.column, cell.row))) {
    return
  }

  write_map(edited.file())
  expect_same_screens(edit first, edit second, ["f"] + drawn_keys(edit rng, blind_keys, 5))
}

test "Was is withheld while it would tell the candidates apart" {
  // Without the second mat, the first has no look-alike.
  (start, counts) = each((3, "1→2"), (6, "5→2"))
  var rig = Rig.new(
    "floor . moss\n|........\nstart {start},1\nlandmark 3,1 floor mat\nlandmark 6,1 floor mat"
  )

  expect rig.press("").contains("?→2") and rig.press("").contains("Was: hidden, since")
  expect rig.press("m").contains(counts)
  expect rig.press("m{east}").contains("?→2")
  expect rig.press(east).contains(counts) and not rig.press("").contains("?→")
}

test "Was is shown for a landmark that was put down on this walk" {
  var rig = Rig.new("floor . moss\n|........\nstart 6,1\nlandmark 3,1 floor a rubber mat")
  expect rig.press("l4").contains("5→2")
  expect rig.press("l1u").contains("5→2")
  expect rig.press("n").contains("?→2")
  expect rig.press("ul4").contains("5→2")
}

test "after a reload, Was is withheld unless the newest landmark was put down on this walk" {
  run_as_written()
  file = "floor . moss\n|........\nstart 6,1\nlandmark 3,1 floor a rubber mat\n"
  (mat, clock) = ("landmark 6,1 floor a rubber mat\n", "landmark 1,1 sound 1 clock\n")
  (keys, added, shown) = each(
    ("", mat, "?→2"),
    ("l4", "", "5→2"),
    ("l4", clock, "5→2"),
    ("l4n", "", "?→2"),
    ("l4s", mat, "5→2"),
    ("l4s", clock + mat, "5→2"),
    ("l4sn", mat, "?→2"),
    ("l1s", mat, "?→2"),
    ("l1", mat, "?→2"),
  )

  var rig = Rig.new(file)
  rig.press(keys)
  rig.reload(file + added)
  expect rig.press(if keys == "l1" { "u" } else { "" }).contains(shown)
}
