// Adding a landmark with l, and taking it away with u.
import system { FakeDisk, FakeLog }
import ./fixtures { cloister }
import ./rig { Rig, east, unwrapped }

with Fs, Disk, FileInfo, FileControl = FakeDisk.new(), Log = FakeLog.new()

test "a landmark is added on the spot, and the walk is compared with and without it" {
  var rig = Rig.new(cloister)
  expect rig.press("{east.repeat(3)}l").contains("wind chimes     heard up to 8 steps away")
  screen = rig.press("2m")
  expect screen.contains("@♪") and screen.contains("wind chimes loud here")
  expect screen.contains("Was: unsure among 3 places. Longest confusion: steps 0 to 3.")
  expect screen.contains("Now: sure after 2 steps. Longest confusion: steps 0 to 1.")
  expect rig.press(east).contains("4 east          2→1")
}

test "the menu says which landmarks are felt underfoot, and q does nothing there" {
  var rig = Rig.new(cloister)
  screen = rig.press("l")
  for name in ["a rubber mat", "tactile paving"] {
    expect unwrapped(screen).contains("{name} felt underfoot")
  }

  expect rig.press("q") == screen and not rig.session.has_quit()
}

test "Escape adds nothing, and u takes landmarks away, the newest first" {
  var rig = Rig.new(cloister)
  plain = rig.press("m{east}")
  rig.press("l")
  expect rig.press("\x1b") == plain
  rig.press("l4")
  with_mat = rig.press("mm")
  expect rig.press("l1u").contains("Took away ticking clock.") and rig.press("mm") == with_mat
  expect rig.press("umm") == plain
}

test "u leaves a landmark that's in the file" {
  var rig = Rig.new("{cloister}landmark 5,6 floor a rug")
  expect rig.press("u").contains("no unsaved landmark") and rig.press("").contains("On a rug.")
}
