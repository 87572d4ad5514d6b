// What a reload does with landmarks: those that it keeps, those that are gone from the file, and
// unsaved ones that have nowhere to stand.
import random
import system { FakeDisk, FakeLog }
import ./fixtures { cloister, closet, drawn_line, map_on_disk, open_doors, radio_line, write_map }
import ./level { Landmark }
import ./model
import ./rig { Rig, closet_keys, counts, drawn_keys, east, is_only_notified, unwrapped, west }

with Fs, Disk, FileInfo, FileControl = FakeDisk.new(), Log = FakeLog.new()

test "the file's landmarks count as saved, and can be moved or deleted" {
  run_as_written()
  var rig = Rig.walked()
  expect rig.reload("{cloister}{radio_line}")
    .contains("Score: worst 2 steps at 16 places, 162 with")
  expect rig.press("u").contains("no unsaved landmark")
  moved = "{cloister}{radio_line.replace("14,6", "10,6")}"
  expect rig.reload(moved).contains("Score: worst 2 steps at 18 places, 173 with")
  screen = rig.reload(cloister)
  expect screen.contains("Score: worst 10 steps at 8 places, 194 with")
  expect not screen.contains("Was") and not screen.contains("Without")
}

test "an unsaved landmark is kept, and can be saved after a reload" {
  run_as_written()
  var rig = Rig.walked()
  rig.press("l2")
  write_map(open_doors)
  expect rig.press("s").contains("Not saved: the map in the file has changed")
  screen = rig.press("f")
  expect counts(rig.app.was?.walk) == [7, 4, 2, 2] and counts(rig.app.walk) == [3, 2, 1, 1]
  expect screen.contains("Score: worst 2 steps at 12 places, 141 with a look-alike")
  expect screen.contains("newest landmark: worst 7 steps at 8 places, 171 with a look-alike")
  expect rig.press("s").contains("Saved 1 landmark") and rig.app.unsaved_landmarks().is_empty()
  expect map_on_disk() == "{open_doors}landmark 8,6 sound 9 wind chimes\n"
}

test "my unsaved landmarks come after the file's" {
  run_as_written()
  var rig = Rig.walked()
  rig.press("l4")
  screen = rig.reload("{cloister}{radio_line}")
  expect screen.contains("Score: worst 2 steps at 12 places, 161 with")
  expect screen.contains("newest landmark: worst 2 steps at 16 places, 162 with")
  expect rig.app.unsaved_landmarks().map(landmark => landmark.feature) == [:floor("a rubber mat")]

  screen_after = rig.press("u")
  expect screen_after.contains("Score: worst 2 steps at 16 places, 162 with")
  expect screen_after.contains("newest landmark: worst 10 steps at 8 places, 194 with")
  expect rig.press("u").contains("no unsaved landmark")
}

test "an unsaved landmark isn't mistaken for one just like it that I saved or typed" {
  run_as_written()
  var rig = Rig.new(cloister)
  rig.press(each("l4sl4", "l4"))
  rig.reload("{cloister}landmark 5,6 floor a rubber mat\n")
  expect rig.app.level.landmarks.size == 2 and rig.app.unsaved_landmarks().size == 1
}

test "a reload says so if an editor has undone a save" {
  run_as_written()
  var rig = Rig.new(cloister)
  rig.press("{east.repeat(3)}l2s")
  expect unwrapped(rig.reload(cloister)).contains(
    "Map reloaded. Score before: worst 5 steps at 8 places, 180 with a look-alike. "
      + "The file no longer has wind chimes. "
  )
  expect not rig.press("f").contains("wind chimes") and rig.app.unsaved_landmarks().is_empty()
}

test "a landmark whose place, name or volume I've edited is gone" {
  run_as_written()
  var rig = Rig.walked()
  expect not unwrapped(rig.reload("{cloister}{radio_line}")).contains("no longer")
  (from, to) = each(("14,6", "10,6"), ("radio", "Radio"), ("16", "15"))
  screen = unwrapped(rig.reload(cloister + radio_line.replace(from, to)))
  expect screen.contains("The file no longer has radio at 14,6. ")
  expect to != "10,6" or screen.contains("Score: worst 2 steps at 18 places, 173 with")
}

test "the three newest that are gone are named, and the whole notice fits beside any map" {
  run_as_written()
  level = "floor . stone\n" + "|......\n".repeat(30)
  lines = [1, 2, 3, 4, 5].map(column => "landmark {column},9 floor tactile paving {column}\n")
  var rig = Rig.new(level + lines.join(""))
  rig.press(east + each("m", "c"))
  expect not unwrapped(rig.reload(level + lines.reversed().join(""))).contains("no longer")
  expect unwrapped(rig.reload(level.replace("|..", "|.#").replace("stone", "moss"))).contains(
    "Step 1 is blocked now, so your walk ends before it. The file no longer has tactile paving 1 "
      + "at 1,9; tactile paving 2 at 2,9; tactile paving 3 at 3,9; and 2 more. "
  )
}

test "of two landmarks that are just alike, one can go" {
  run_as_written()
  var rig = Rig.new("{cloister}{radio_line}{radio_line}")
  expect unwrapped(rig.reload("{cloister}{radio_line}")).contains("The file no longer has radio. ")
}

fn names(landmarks: [Landmark]) -> List<Text> {
  landmarks.map(landmark => "{landmark.feature.label()} at {landmark.cell}")
}

test "no landmark leaves my level unless I'm told, whatever I press or edit" (seed: Int) {
  run_as_written()
  var rng = random.new(seed), rig = Rig.new(closet)
  for key in drawn_keys(edit rng, closet_keys, 30) {
    var lines = map_on_disk().lines()[2..].map(line => "{line}\n")
    match rng.below(8) {
      0 | 1 => for _ in 0..3 {
        lines.insert(rng.below(lines.size + 1), drawn_line(edit rng))
      }
      2 => lines.truncate(rng.below(lines.size + 1))
      3 => rng.shuffle(edit lines)
      else => {}
    }

    write_map(closet + lines.join(""))
    earlier = names(rig.app.level.landmarks)
    unsaved = names(rig.app.unsaved_landmarks())
    screen = unwrapped(rig.press(key))
    now = names(rig.app.level.landmarks)
    if key == "u" and unsaved.last() is some(newest) {
      expect now + [newest] == earlier and screen.contains("Took away {newest.cut_text(" at ").0}.")
      continue
    }

    expect now.ends_with(unsaved) or key.starts_with("l")
    kept = if key == "f" { unsaved.size } else { 0 }
    gone = model.gone(earlier[..earlier.size - kept], now[..now.size - kept])
    expect screen.contains("no longer has") == not gone.is_empty()
    var told = gone.first_items(3)
      .map(name => if rig.app.map_mode == :hidden { Text(name.cut_text(" at ").0) } else { name })
    if gone.size > 3 { told.push("and {gone.size - 3} more") }
    expect gone.is_empty() or screen.contains("The file no longer has {told.join("; ")}. ")
  }
}

test "a map with nowhere to stand at an unsaved landmark isn't used until that's taken away" {
  run_as_written()
  var rig = Rig.new("floor . stone\n|....")
  (key, place) = each(("", ""), ("m", ", at 3,1"))
  rig.press("{east}{east}l2{key}")
  earlier = copy rig.app
  screen = unwrapped(rig.reload("floor . stone\nsound F 3 fountain\n|..{each("#.", "F.", "")}"))
  expect screen.contains(
    "Not reloaded: there's nowhere to stand where you put wind chimes{place}. "
  )
  expect is_only_notified(rig.app, earlier)
  expect rig.press("uf").contains("Map reloaded.")
}

// The cloister with a wall at each of these columns of its gallery, which is row 6.
fn walled(columns: [Int]) -> Text {
  tiles = List.filled_by(19, at => if columns.has(at + 2) { "#" } else { "." }).join("")
  cloister.replace("|#{".".repeat(19)}+", "|#{tiles}+")
}

test "the notice says how many newer landmarks u would take away before a stranded one" {
  run_as_written()
  var rig = Rig.new(cloister)
  rig.press("{east.repeat(3)}l2{east}l4{east}l1")
  expect unwrapped(rig.reload(walled([8] + each([], [9], [10])))).contains(
    "Not reloaded: there's nowhere to stand where you put wind chimes. Change the map, or quit: "
      + "u would take away 2 newer landmarks first, but quitting prints them all."
  )
  expect rig.app.unsaved_landmarks().size == 3

  expect unwrapped(rig.reload(walled([10])))
    .contains("where you put ticking clock. Change the map, or take that landmark away with u.")
  expect rig.press("uf").contains("Map reloaded.")
  expect rig.app.unsaved_landmarks().map(landmark => landmark.feature.label())
    == ["wind chimes", "a rubber mat"]
}

// The number that comes right after these words, if they're on the screen.
fn number_after(screen: Str, words: Str) -> Int? {
  (try screen.cut_text(words).1).cut(' ').0.to_int()
}

test "whichever landmarks are stranded, u does just what the notice says" (seed: Int) {
  run_as_written()
  var rng = random.new(seed), rig = Rig.new("floor . stone\n|....")
  for _ in 0..1 + rng.below(6) {
    rig.press(drawn_keys(edit rng, [east, east, west], 1)[0] + ["l2", "l4"][rng.below(2)])
    rig.press(["", "", "m", "c"][rng.below(4)])
  }

  put_down = copy rig.app.level.landmarks
  walls = [put_down[rng.below(put_down.size)].cell.column, 1 + rng.below(4)]
  row = List.filled_by(4, at => if walls.has(at + 1) { "#" } else { "." }).join("")
  screen = unwrapped(rig.reload("floor . stone\n|{row}"))
  oldest = put_down.find_where(landmark => walls.has(landmark.cell.column)) else panic("one is")
  place = if rig.app.map_mode == :hidden { "" } else { ", at {put_down[oldest].cell}" }
  expect screen.contains("where you put {put_down[oldest].feature.label()}{place}. ")

  newer_count = number_after(screen, "u would take away ") else 0
  expect screen.contains("take that landmark away with u") == (newer_count == 0)
  expect screen.contains("quitting prints them all") == (newer_count > 0)
  expect rig.app.unsaved_landmarks() == put_down
  rig.press("u".repeat(newer_count + 1))
  expect rig.app.unsaved_landmarks() == put_down[..oldest]
  expect rig.press("f").contains("Map reloaded.")
}
