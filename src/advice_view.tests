// Asking for advice with a: the search, the list, and adding a landmark from it.
import random
import system { FakeDisk, FakeLog }
import ./fixtures { cloister, map_on_disk }
import ./model { World }
import ./rig {
  Rig, blind_keys, drawn_keys, drawn_map, east, entries, escape, expect_up_to_date, landmark_keys,
  north, selection, south, west,
}
import ./view { landmark_choices, replay_pace }

with Fs, Disk, FileInfo, FileControl = FakeDisk.new(), Log = FakeLog.new()

test "a shows the confusion map, and offers the landmarks that l does" {
  var rig = Rig.new(cloister)
  with_map = rig.press("c")
  screen = rig.press(each("", "c", "m") + "a")
  expect screen.contains("Score: worst 10 steps") and screen.contains("Find the best places")
  for (key, feature) in landmark_choices { expect screen.contains("{key}  {feature.label()}") }
  expect rig.press(escape) == with_map
}

test "the advice is the same whatever the walk, and pauses a replay" {
  var rig = Rig.new(cloister)
  rig.press(each("", "w", "d", "{east.repeat(3)}r]"))
  here = rig.app.here()
  expect entries(rig.ask("3")) == [
    "◆ 14,6 worst 2 steps at 16 places, 162 with a look-alike",
    "10,6 worst 2 steps at 18 places, 173 with a look-alike",
    "12,6 worst 2 steps at 20 places, 163 with a look-alike",
    "8,6 worst 2 steps at 20 places, 169 with a look-alike",
    "16,6 worst 3 steps at 8 places, 161 with a look-alike",
  ]

  rig.press(escape)
  rig.session.advance(replay_pace * 2)
  expect rig.press("").contains("Score: worst 10 steps") and rig.app.here() == here
}

test "a notice says so if a landmark helps nowhere, or no places sound alike" {
  (file, notice) = each(
    ("|.#.#.\nlandmark 1,1 floor a rubber mat", "Adding a rubber mat doesn't help anywhere."),
    ("|...", "No two places in this level sound alike."),
  )

  var rig = Rig.new("floor . stone\n{file}")
  expect rig.ask("4").contains(notice) and rig.press("\r").contains("Score: ")
  expect rig.app.unsaved_landmarks().is_empty()
}

test "a search counts its tries, and Escape lists the best so far" {
  var rig = Rig.new("floor . stone\n|......")
  expect rig.press("a4").contains("Tried 0 of 6 places")
  expect rig.search(2).contains("Tried 2 of 6 places")
  screen = rig.press(escape)
  expect screen.contains("so far. Tried 2 of 6 places")
  expect entries(screen) == [
    "◆ 3,1 worst 1 step at 3 places, 3 with a look-alike",
    "4,1 worst 1 step at 3 places, 3 with a look-alike",
  ]

  rig.session.advance(1s)
  expect rig.press("") == screen
}

test "a slow try is followed by time to read the keys" {
  var rig = Rig.new("floor . stone\n|......")
  rig.press("a4")
  now = Clock.monotonic()
  for time in [now, now + 2s] { Clock.monotonic.answer_next(time) }
  rig.search(1)
  rig.session.advance(2s + 60ms)
  expect rig.press("").contains("Tried 1 of 6 places")
  rig.session.advance(40ms)
  expect rig.press("").contains("Tried 2 of 6 places")
}

test "Escape isn't lost if another key follows it during the same try" {
  var rig = Rig.new("floor . stone\n|......")
  rig.press("a4")
  rig.search(2)
  key = each("q", "\r", "x")
  rig.press(escape + key)
  expect not rig.app.is_searching() and rig.session.has_quit() == (key == "q")
  expect rig.app.level.landmarks.is_empty()
}

test "a stopped search that found nothing doesn't say that nowhere helps" {
  var rig = Rig.new("floor . stone\n|.#.#.\nlandmark 1,1 floor a rubber mat")
  count = each(0, 2)
  rig.press("a4")
  rig.search(count)
  screen = rig.press(escape)
  expect screen.contains("Tried {count} of 3 places")
  expect entries(screen) == ["No place that was tried helps."]
  expect rig.press("\r{south}{north}") == screen
}

test "during a search or a list, q quits and the other keys do nothing" {
  var rig = Rig.new(cloister)
  without_advice = rig.press("{east}{east}l4[cmc")
  rig.press("a3")
  rig.search(3)
  is_listing = each(false, true)
  screen = rig.press(if is_listing { escape } else { "{south}\r" })
  for key in "amclurnwdsf[]1\t ".char_list().map(char => "{char}") + [east, west, "\x1b[5~"] {
    expect rig.press(key) == screen
  }

  expect map_on_disk() == cloister
  if each(false, true) {
    rig.press("q")
    expect rig.session.has_quit()
  } else {
    if not is_listing { rig.press(escape) }
    expect rig.press(escape) == without_advice
  }
}

test "Up and Down move the selection, and stop at the ends" {
  run_as_written()
  var rig = Rig.new(cloister)
  rig.ask("3")
  rig.press(each("\r", "\rs"))
  expect selection(rig.ask("3")).starts_with("◆ 11,6 ")
  expect selection(rig.press(north)).starts_with("◆ 11,6 ")
  expect selection(rig.press(south.repeat(6))).starts_with("◆ 10,9 ")
  expect selection(rig.press(north.repeat(3))).starts_with("◆ 10,3 ")
  expect rig.press("\r").contains("Added radio at 10,3.")
}

test "the map previews the selected landmark, and Escape puts it back" {
  var rig = Rig.new(cloister)
  as_it_was = rig.press("c")
  rig.ask("4")
  screen = rig.press(south)
  expect selection(screen) == "◆ 11,5 worst 7 steps at 8 places, 193 with a look-alike"
  expect screen.contains("Score now: worst 10 steps at 8 places")
  expect screen.contains("Worst: 7 at") and drawn_map(screen).lines()[5].contains("▒▒·◆▒▒")
  expect rig.press(escape) == as_it_was and rig.app.level.landmarks.is_empty()
}

test "the list and the selected place are in view, however far that is from me" {
  // Only these five sealed cells sound alike, and they're spread over 120 by 60.
  var file = "floor . stone\nfloor , moss\nstart 60,30\nlandmark 60,30 floor rug"
  for row in 1..=60 {
    file.add(match row {
      1 | 60 => "\n|.{"#".repeat(118)}."
      30 => "\n|{"#".repeat(59)},#."
      else => "\n|#"
    })
  }

  var rig = Rig.new(file)
  rig.ask("4")
  for number, place in ["1,1", "120,1", "62,30", "1,60", "120,60"] {
    screen = rig.press(if number == 0 { "" } else { south })
    expect entries(screen).size == 5 and selection(screen).starts_with("◆ {place} ")
    expect drawn_map(screen).contains("·◆")
  }
}

test "Enter adds the selected landmark, and leaves me and my walk where they were" {
  run_as_written()
  var rig = Rig.new(cloister)
  rig.press(east.repeat(3))
  rig.ask("3")
  screen = rig.press("\r")
  expect screen.contains("Added radio at 14,6.") and screen.contains("@ 8,6")
  expect screen.contains("3 east") and rig.app.walk.steps.size == 4
  expect screen.contains("Score: worst 2 steps at 16 places, 162 with a look-alike")
  expect screen.contains("newest landmark: worst 10 steps at 8 places, 194 with a look-alike")
  if each(false, true) {
    expect rig.press("u").contains("Score: worst 10 steps at 8 places, 194 with a look-alike")
  } else {
    rig.press("s")
    expect map_on_disk() == "{cloister}landmark 14,6 sound 16 radio\n"
  }
}

test "an advised landmark is just like one that l puts down on this walk" {
  var advised = Rig.new(cloister), by_hand = Rig.new(cloister)
  by_hand.press("{east.repeat(10)}[l3[c")
  advised.press("{east.repeat(10)}[[")
  advised.ask("3")
  advised.press("\r")
  for key in ["c", "r", "]", "m", "m", east, west, "n", "u"] {
    expect advised.press(key) == by_hand.press(key)
  }
}

test "any entry gives the score and the map that were shown for it" (seed: Int) {
  var rng = random.new(seed)
  var rig = Rig.new(World.drawn(seed, max_columns: 7, max_rows: 4).file())
  rig.press(drawn_keys(edit rng, blind_keys + landmark_keys, 6).join("") + "a{1 + rng.below(5)}")
  rig.search(1 + rng.below(40))
  if rig.app.is_searching() { rig.press(escape) }
  if rig.app.suggestion() is none { return }

  preview = rig.press(south.repeat(rng.below(5)))
  (told, here) = (rig.told().map(step => step.0), rig.app.here())
  screen = rig.press("\r")
  (place, some(score)) = selection(preview).trim_prefix("◆ ").cut(' ') else panic("it has no score")
  expect screen.contains("Score: {score}") and screen.contains(" at {place}. Press r")
  expect rig.told().map(step => step.0) == told and rig.app.here() == here
  expect_up_to_date(rig.app)

  // The landmark's own symbol has taken the place of the mark.
  expect drawn_map(preview).count("◆") == 1
  expect drawn_map(preview).replace("◆", "♪").replace("≡", "♪")
    == drawn_map(screen).replace("≡", "♪")
}
