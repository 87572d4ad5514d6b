// Walking, the log and the help, and what holds whichever keys are pressed.
import random
import system { FakeDisk, FakeLog }
import ./fixtures { cloister }
import ./rig { Rig, drawn_keys, east, expect_up_to_date, north, south, unwrapped, west }

with Fs, Disk, FileInfo, FileControl = FakeDisk.new(), Log = FakeLog.new()

test "each step gets a description and a count of the places that fit" {
  var rig = Rig.new(cloister)
  expect rig.press("").contains("On flagstones. Touch: wall north and south. Silence.")
  expect rig.press("").contains("unsure among 10 places")
  expect rig.press(west + west).contains("Door: closed north and south.")
  expect rig.press(west).contains("sure after 3 steps")
}

test "the help names every key, in two lines of 80 columns" {
  var rig = Rig.new(cloister)
  expect rig.press("").lines().last_items(2).map(line => line.trim()) == [
    "arrows walk  Page Up/Page Down scroll  [ ] step  r replay  n new  d drop  m map",
    "c confusion  w worst  l landmark  a advice  u undo  s save  f reload  q quit",
  ]
}

test "a bump is reported until the next key" {
  var rig = Rig.new(cloister)
  expect rig.press(each(north, south)).contains("Bump.")
  expect not rig.press(east).contains("Bump.")
}

test "n forgets the walk, and d starts one anywhere" {
  var rig = Rig.new(cloister)
  expect rig.press("{west.repeat(3)}{east.repeat(2)}n").contains("unsure among 10 places")
  expect rig.app.walk.last().cell.column == 4
  rig.press("{east}d")
  expect rig.app.walk.steps.size == 1
}

test "w visits the confusing places in turn, the worst first" {
  var rig = Rig.new("floor . moss\n|......")
  rig.press(each("m", "c"))
  for (column, steps) in [
    (3, "2 steps."),
    (4, "2 steps."),
    (2, "1 step."),
    (5, "1 step."),
    (3, "2 steps."),
  ] {
    expect rig.press("w").contains("in under {steps}") and rig.app.walk.last().cell.column == column
  }

  rig = Rig.new("floor . moss\n|..")
  expect rig.press("w").contains("No two places in this level sound alike.")
}

test "w says so if no walk ever makes me sure" {
  var rig = Rig.new("floor . stone\n|.#.#.")
  expect rig.press("cw").contains("From here, no walk ever makes you sure.")
}

test "the summary names a confusion of one step, and the earlier of two wins the tie" {
  var rig = Rig.new("floor . stone\n|....")
  for keys in [east, east + east] {
    expect rig.press(keys).contains("You're sure from the start. Longest confusion: step 1.")
  }
}

test "the chart shows how long the confusion has lasted at each step" {
  var rig = Rig.new(cloister)
  expect rig.press(east.repeat(3)).contains("Confusion, step by step: ▂▄▆█")
}

test "the log scrolls up, and comes back for the next step" {
  var rig = Rig.new(cloister)
  expect not rig.press((east + west).repeat(15)).contains("0 start")
  expect rig.press("\x1b[5~\x1b[5~").contains("0 start")
  expect rig.press(east).contains("31 east")
}

// What the screen may offer, the key that it names, and what that key then has to show.
const offers: List<(Text, Text, Text)> = [
  ("Press r to replay the walk.", "r", "Replaying step 0"),
  ("Press r to replay the walk once it has a step.", "{east}{west}r", "Replaying step 0"),
  ("Press c to see how bad it is.", "c", "Steps to be sure"),
  ("Press m to see it.", "m", "Longest confusion"),
]

test "whenever the screen says to press a key, that key does what it says" (seed: Int) {
  var rng = random.new(seed), rig = Rig.new("floor . moss\n|........")
  for key in drawn_keys(edit rng, [east, west, "l4", "l1", "u", "n", "w", "[", "m", "a4"], 12) {
    rig.press(key)
    rig.search()
    screen = unwrapped(rig.press(if rig.app.advice is none { "" } else { "\r" }))
    made = offers.filter(offer => screen.contains(offer.0))
    expect made.size == screen.count("Press ")
    for (_, keys, shown) in made {
      var trial = Rig { app: rig.app, session: ui.Session.new((80, 24)) }
      expect trial.press(keys).contains(shown)
    }
  }
}

test "any keys can be pressed, on a screen of any size" (choices: List<u8>, columns: u8, rows: u8) {
  var rig = Rig.new(cloister)
  rig.session.resize((Int(columns), Int(rows)))
  rig.press("")
  for choice in choices.first_items(30) {
    events = rig.session.active_events()
    rig.session.send_event(events[choice % events.size])
    rig.session.advance(replay_pace / 2)
    rig.press("")
    expect_up_to_date(rig.app)
  }
}
