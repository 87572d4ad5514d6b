// What f does with the level and the walk. See also reloaded_landmarks.tests.
import random
import system { FakeDisk, FakeLog }
import ./fixtures { cloister, figures, map_on_disk, open_doors, write_map }
import ./model { World }
import ./rig {
  Rig, counts, east, escape, expect_up_to_date, is_only_notified, north, selection, south,
  unwrapped, west,
}
import ./score { Score }
import ./view { replay_pace }
import ./walk { Walk }

with Fs, Disk, FileInfo, FileControl = FakeDisk.new(), Log = FakeLog.new()

fn expect_open_doors(edit rig: Rig) {
  screen = rig.press("")
  expect screen.contains("@ 8,6") and counts(rig.app.walk) == [7, 4, 2, 2]
  expect screen.contains("Door: open north and south")
  expect rig.app.walk.steps[2].description.contains("Door: open north and south")
  expect screen.contains("Score: worst 7 steps at 8 places, 171 with a look-alike")
  expect screen.contains(
    "Map reloaded. Score before: worst 10 steps at 8 places, 194 with a look-alike"
  )
  expect selection(rig.ask("3")) == "◆ 15,6 worst 1 step at 114 places, 114 with a look-alike"
}

test "f reloads the map and keeps my walk, and nothing else does" {
  run_as_written()
  var rig = Rig.walked()
  screen = rig.press("")
  write_map(open_doors)
  rig.session.advance(1h)
  expect rig.press("cc") == screen and counts(rig.app.walk) == [10, 6, 3, 3]
  rig.press("f")
  expect_open_doors(edit rig)
  expect map_on_disk() == open_doors
}

test "a reload takes in changed rows" {
  run_as_written()
  var rig = Rig.new("floor . stone\nstart 2,1\n|.....")
  rig.press("{east}{east}c")
  expect counts(rig.app.walk) == [3, 2, 1]
  screen = rig.reload("floor . stone\nstart 2,1\n|........")
  expect counts(rig.app.walk) == [6, 5, 4]
  expect screen.contains("Score: worst 3 steps at 2 places, 6 with a look-alike")
  for _ in 0..4 { expect not rig.press(east).contains("Bump") }
  expect rig.press(east).contains("Bump")
}

test "a walk ends before a step that's blocked now, or begins anew if its start is" {
  run_as_written()
  var rig = Rig.new("floor . stone\nstart 2,1\n|......")
  rig.press("{east.repeat(3)}[m")
  (row, notice, column) = each(
    ("....#.", "Step 3 is blocked now, so your walk ends before it.", 4),
    ("..#...", "Step 1 is blocked now, so your walk ends before it.", 2),
    (".#....", "There's nowhere to stand where your walk began, so this is a new one.", 1),
  )

  screen = unwrapped(rig.reload("floor . stone\n|{row}"))
  expect screen.contains("Score before: worst 2 steps at 2 places, 4 with a look-alike. {notice}")
  expect screen.contains("you at {column},1") and rig.app.replay is none
  expect_up_to_date(rig.app)
}

test "a reload pauses a replay where it is, whatever the file's start" {
  run_as_written()
  var rig = Rig.walked()
  rig.press(each("[[", "r"))
  rig.session.advance(replay_pace)
  rig.press("")
  rig.reload(cloister.replace("start 5,6", "start 2,2"))
  rig.session.advance(replay_pace * 2)
  expect rig.press("").contains("Paused at step 1 of 3") and rig.press("").contains("@ 6,6")
  expect rig.press("]]").contains("@ 8,6") and rig.app.replay is none
}

test "after a reload, the map stays shown or hidden, and w begins again at the worst place" {
  run_as_written()
  var rig = Rig.new(cloister)
  screen = rig.press(each("", "m", "c") + "w")
  rig.press("ww")
  expect rig.press("fw") == screen
}

test "in a menu, a search or a list, f does nothing" {
  run_as_written()
  var rig = Rig.walked()
  write_map(open_doors)
  rig.press(each("l", "a", "a3"))
  screen = rig.search(each(2, 1000))
  expect rig.press("f") == screen and screen.contains("worst 10 steps at 8 places, 194 with")
  expect rig.press(escape).contains("worst 10 steps at 8 places, 194 with")
}

test "a file that can't be used changes nothing but the notice" {
  run_as_written()
  var rig = Rig.walked()
  rig.press(each("", "r"))
  earlier = copy rig.app
  screen = rig.reload(cloister.replace("door + closed 4", "door + ajar"))
  expect screen.contains("Not reloaded: line 9: expected door SYMBOL open, or")
  expect is_only_notified(rig.app, earlier)

  _ = Fs.files.swap_remove("map.txt")
  expect rig.press("f").contains("Not reloaded: the map can't be read") and Fs.files.is_empty()
  expect is_only_notified(rig.app, earlier)

  rig.press("]]]")
  rig.reload(open_doors)
  expect_open_doors(edit rig)
}

fn expect_as_modeled(walk: Walk?, found: Score?, world: World, moves: [Text]) {
  (some(actual), some(its_score)) = (walk, found) else panic("it has no such walk or score")
  facts = world.facts()
  expect actual.steps.map(step => step.description) == model.experience(facts, (1, 1), moves).1
  for number, step in actual.steps {
    expect step.candidate_count == model.count_fitting(facts, moves[..number])
  }

  expect figures(its_score) == world.score()
}

test "after any edits, a reload gives the model's words, counts and scores" (seed: Int) {
  run_as_written()
  var rng = random.new(seed), in_file = World.drawn(seed, max_columns: 5, max_rows: 3)
  var rig = Rig.new(in_file.file()), moves = List<Text>()
  var unsaved = List<(model.Place, model.Mark)>(), loaded = copy in_file
  for _ in 0..3 {
    facts = loaded.facts()
    for _ in 0..4 {
      way = rng.below(4)
      rig.press([north, east, south, west][way])
      moves = model.until_blocked(facts, moves + [model.compass[way].0])
      if rng.below(5) == 0 {
        rig.press("l2")
        unsaved.push((model.experience(facts, (1, 1), moves).0, :sound("wind chimes", 9)))
      }
    }

    in_file = loaded.edited(edit rng)
    screen = rig.reload(in_file.file())
    is_usable = unsaved.all(landmark => in_file.can_stand(landmark.0))
    expect screen.contains(if is_usable { "Map reloaded." } else { "Not reloaded: " })
    if is_usable { loaded = in_file }
    moves = model.until_blocked(loaded.facts(), moves)
    if rng.below(3) == 0 and unsaved.pop() is not none { rig.press("u") }

    var world = World { ..loaded, landmarks: loaded.landmarks + unsaved }
    expect_as_modeled(rig.app.walk, rig.app.survey.score, world, moves)
    if world.landmarks.pop() is not none {
      expect_as_modeled(rig.app.was?.walk, rig.app.was_score(), world, moves)
    }

    expect rig.app.unsaved_landmarks().size == unsaved.size
    expect_up_to_date(rig.app)
    expect map_on_disk() == in_file.file()
  }
}
