// Replaying a walk with r, and going through it with [ and ].
import random
import system { FakeDisk, FakeLog }
import ./fixtures { cloister }
import ./model { World }
import ./rig { Rig, counts, drawn_keys, drawn_map, east, north, south, west }
import ./view { replay_pace }

with Fs, Disk, FileInfo, FileControl = FakeDisk.new(), Log = FakeLog.new()

test "r replays the walk a step at a time, and ends where it was" {
  var rig = Rig.new(cloister)
  expect rig.press("r").contains("nothing to replay")
  whole = rig.press("{east.repeat(3)}l2m")
  for step in 0..3 {
    screen = rig.press(if step == 0 { "r" } else { "" })
    expect screen.contains("Replaying step {step} of 3") and screen.contains("you at {5 + step},6")
    rig.session.advance(replay_pace)
  }

  expect rig.press("") == whole
}

test "each frame of a replay has the model's words, and its counts with and without the landmark" (
  seed: Int,
) {
  var rng = random.new(seed), world = World.drawn(seed)
  var rig = Rig.new(world.file()), moves = List<Text>()
  rig.session.resize((400, 24))
  earlier = world.facts()
  for _ in 0..8 {
    way = rng.below(4)
    rig.press([north, east, south, west][way])
    longer = moves + [model.compass[way].0]
    if not model.experience(earlier, (1, 1), longer).1.has("bump") { moves = longer }
  }

  at = rng.below(moves.size + 1)
  (key, mark): (Text, model.Mark) = if rng.below(2) == 0 {
    ("2", :sound("wind chimes", 9))
  } else {
    ("4", :floor("a rubber mat"))
  }

  world.landmarks.push((model.experience(earlier, (1, 1), moves[..at]).0, mark))
  now = world.facts()
  rig.press("[".repeat(moves.size - at) + "l{key}r")

  var rows = List<Text>()
  for step in 0..=moves.size {
    done = moves[..step]
    counts = "{model.count_fitting(earlier, done)}→{model.count_fitting(now, done)}"
    words = model.experience(now, (1, 1), done).1[step]
    rows.push("│ {step} {done.last() else "start"} {counts} {words} │")
    lines = rig.press("").lines().map(line => line.words().list().join(" "))
    expect lines.filter(line => line.contains(" On ")) == rows
    rig.session.advance(replay_pace)
  }
}

test "stepping back or forward draws the map that was there when that step was taken" (seed: Int) {
  var rng = random.new(seed), rig = Rig.new(World.drawn(seed).file())
  var maps: List<Text> = [drawn_map(rig.press("m"))]
  for key in drawn_keys(edit rng, [north, east, south, west], 12) {
    screen = rig.press(key)
    if not screen.contains("Bump.") { maps.push(drawn_map(screen)) }
  }

  for step in reverse 0..maps.size - 1 { expect drawn_map(rig.press("[")) == maps[step] }
  for step in 1..maps.size { expect drawn_map(rig.press("]")) == maps[step] }
}

test "a landmark goes where the replay is, and the replay waits while it's chosen" {
  var rig = Rig.new(cloister)
  rig.press(east.repeat(3) + each("[[", "r]", "[[[[[]") + "l")
  rig.session.advance(replay_pace * 2)
  screen = rig.press("4")
  expect screen.contains("Paused at step 1 of 3") and screen.contains("On a rubber mat.")
  expect rig.app.level.landmarks[0].cell.column == 6
}

test "an arrow in a replay skips to the end without adding a step" {
  var rig = Rig.new(cloister)
  expect rig.press("{east}{east}r{west}").contains("back at the end")
  expect rig.app.walk.steps.size == 3 and rig.app.replay is none
}

test "n in a replay starts a new walk at the step that's shown" {
  var rig = Rig.new(cloister)
  screen = rig.press("{east.repeat(3)}[[n")
  expect screen.contains("A new walk starts here.") and screen.contains("unsure among 10 places")
  expect rig.press("m").contains("you at 6,6")
}

test "taking a landmark away pauses a replay" {
  var rig = Rig.new(cloister)
  rig.press("{east.repeat(3)}l4r")
  rig.session.advance(replay_pace)
  expect rig.press("").contains("Replaying step 1 of 3")
  screen = rig.press("u")
  expect screen.contains("Took away a rubber mat.") and screen.contains("Paused at step 1 of 3")
  rig.session.advance(2s)
  expect rig.press("") == screen
}
