// Writing landmarks to the map file, and then what s does. See also save_in_doubt.tests.
import random
import sim
import system { FakeLog }
import tasks
import ./fixtures {
  chimes_line, cloister, closet, disk_with_map, drawn_line, map_on_disk, write_map,
}
import ./grid { Cell }
import ./level { Feature, Sound }
import ./model { World }
import ./rig { Mishap, Rig, closet_keys, drawn_keys, east, is_only_notified, unwrapped }

const original = "# Mine\nfloor . moss\n|...\n"
const mat = Landmark { cell: Cell { column: 1, row: 1 }, feature: :floor("a rubber mat") }

const bell = Landmark {
  cell: Cell { column: 3, row: 1 },
  feature: :sound(Sound { name: "old bell", volume: 7 }),
}

with Fs, Disk, FileInfo, FileControl = disk_with_map(original), Log = FakeLog.new()

test "landmarks are added as lines that read back the same" {
  run_as_written()
  save("map.txt", map_file.parse(original), none, [mat, bell])
  expect map_on_disk()
    == "{original}landmark 1,1 floor a rubber mat\nlandmark 3,1 sound 7 old bell\n"
  expect map_file.parse(map_on_disk()).landmarks == [mat, bell]
}

test "the file's line endings are kept, even if its last line has none" {
  text = "floor . moss\r\n|..."
  expect extended(text, map_file.parse(text), none, [mat])
    == copy "{text}\r\nlandmark 1,1 floor a rubber mat\r\n".bytes
}

test "any map, however its file ends, takes landmarks and loads again with just those added" (
  seed: Int,
) {
  var rng = random.new(seed)
  world = World.drawn(seed)
  ending = ["", "\n", "\n\n", "\r", " ", "\n# A last comment", "\n|", "\nstart 1,1"][rng.below(8)]

  // A last row has to stand with the others, so the landmarks go above them.
  lines = world.file().lines().sorted_by(line => ending == "\n|" and line.starts_with("|"))
  text = ["", "\u{feff}"][rng.below(2)]
    + (lines.join("\n") + ending).replace("\n", ["\n", "\r\n"][rng.below(2)])
  level = map_file.parse(text)

  places = world.places().filter(place => world.can_stand(place))
  names = ["radio", "a rubber mat", "caf\u{e9} # 2", "| 7", "floor"]
  landmarks = List.filled_by(1 + rng.below(3), _ => {
    (column, row) = places[rng.below(places.size)]
    name = names[rng.below(names.size)]
    feature: Feature = if rng.below(2) == 0 {
      :floor(name)
    } else {
      :sound(Sound { name, volume: 1 + rng.below(20) })
    }

    Landmark { cell: Cell { column, row }, feature }
  })

  saved = extended(text, level, none, landmarks).utf8_lossy()
  expect saved.starts_with(text)
  expect map_file.parse(saved) == Level { ..level, landmarks: level.landmarks + landmarks }
}

test "a landmark that wouldn't load again as it is never reaches the file" {
  run_as_written()
  odd = each(
    Landmark { ..mat, cell: Cell { column: 9, row: 9 } },
    Landmark { ..mat, feature: :floor("") },
    Landmark { ..mat, feature: :floor("two  spaces") },
    Landmark { ..mat, feature: :floor("a mat\n|...") },
  )
  expect save("map.txt", map_file.parse(original), none, [bell, odd]) fails Refusal.would_not_load
  expect map_on_disk() == original
}

test "other edits that were made meanwhile are kept" {
  run_as_written()
  edited = "{original}start 2,1\nlandmark 2,1 floor a rug\n"
  write_map(edited)
  save("map.txt", map_file.parse(original), none, [mat])
  expect map_on_disk() == "{edited}landmark 1,1 floor a rubber mat\n"
}

test "a map that has been redrawn or broken meanwhile is left alone" {
  run_as_written()
  changed = each("{original}|...\n", "|...\n{original}", "{original}oops")
  write_map(changed)
  expect save("map.txt", map_file.parse(original), none, [mat]) fails Refusal.map_changed
  expect map_on_disk() == changed
}

test "two designers who save at once both keep their landmarks" {
  level = map_file.parse(original)
  simulate(() => {
    saved = tasks.map([mat, bell], landmark => {
      save("map.txt", level, none, [landmark]) catch _ { return none }
      landmark
    })

    for landmark in saved.filter_map(landmark => landmark) {
      expect map_file.parse(map_on_disk()).landmarks.has(landmark)
    }
  })
}

test "a crash or a failing disk leaves the old map, with whole landmarks or none" {
  level = map_file.parse(original)
  simulate(() => sim.with_crashes(() => {
    save("map.txt", level, none, [mat]) catch _ {}
  }))

  Disk.restart(Sim.below(9))
  expect map_on_disk().replace("landmark 1,1 floor a rubber mat\n", "") == original
}

test "s saves each landmark once, and says if it couldn't" {
  run_as_written()
  var rig = Rig.new(cloister)
  expect rig.press("l4s").contains("Saved 1 landmark")
    and rig.press("s").contains("no new landmark")
  expect map_on_disk() == "{cloister}landmark 5,6 floor a rubber mat\n"
  Fs.free_bytes = 0
  expect rig.press("l1s").contains("Not saved") and rig.app.unsaved_landmarks().size == 1
}

test "s is refused while the file has a mistake, and works once that's put right" {
  run_as_written()
  var rig = Rig.new(cloister)
  expect rig.press("{east.repeat(3)}l2").contains("Walk, before and after adding wind chimes")
  write_map(cloister.replace("door + closed 4", "door + ajar"))
  expect rig.press("s").contains("Not saved: the map in the file has changed since it was loaded.")
  write_map("{cloister}# mine\n")
  rig.press("s")
  expect map_on_disk() == "{cloister}# mine\nlandmark 8,6 sound 9 wind chimes\n"
}

test "s adds a line of its own after one just like it that I typed" {
  run_as_written()
  var rig = Rig.walked()
  rig.press("l2")
  write_map("{cloister}{chimes_line}")
  expect rig.press("s").contains("Saved 1 landmark")
  expect map_on_disk() == "{cloister}{chimes_line}{chimes_line}"
  screen = unwrapped(rig.reload("{cloister}{chimes_line.replace("8,6", "16,6")}{chimes_line}"))
  expect screen.contains("Score: worst 7 steps at 8 places, 185 with")
  expect not screen.contains("no longer")
}

test "after a save that wrote nothing, a line that I type is still a landmark of its own" {
  run_as_written()
  var rig = Rig.walked()
  rig.press("l2")
  rig.save_in_vain(each(Mishap.all))
  screen = rig.reload("{cloister}{chimes_line}")
  expect screen.contains("Score: worst 5 steps at 8 places, 180 with")
  expect screen.contains("newest landmark: worst 5 steps at 8 places, 180 with")
  expect rig.press("u").contains("Score: worst 5 steps at 8 places, 180 with")
  expect rig.press("c").contains("wind chimes loud here")
}

test "whichever call to the disk fails, a save that leaves the file alone changes only the notice" {
  run_as_written()
  var rig = Rig.new(closet)
  rig.press("l2")
  if each(false, true) { rig.save_but_fail() }
  rig.press("l4")
  (earlier, file) = (copy rig.app, map_on_disk())
  Fs.failing_calls = [each(0..40)]
  rig.press("s")
  expect is_only_notified(rig.app, earlier) == (map_on_disk() == file)
}

fn lines_of(landmarks: [Landmark]) -> List<Text> {
  landmarks.map(landmark => "{map_file.landmark_line(landmark)}\n")
}

test "each landmark that I put down or type is one of its own, in the file and in the level" (
  seed: Int,
) {
  run_as_written()
  var rng = random.new(seed), rig = Rig.new(closet), desk = model.Desk {}
  for turn, key in drawn_keys(edit rng, closet_keys, 30) {
    match rng.below(6) {
      0 | 1 => {
        at = if rng.below(2) == 0 { desk.in_file.size } else { rng.below(desk.in_file.size + 1) }
        desk.in_file.insert(at, model.Line { text: drawn_line(edit rng), number: -1 - turn })
      }
      2 if not desk.in_file.is_empty() => {
        // No program could tell which of two such lines has gone, which is README.md's limit.
        at = rng.below(desk.in_file.size)
        if not desk.is_in_doubt(desk.in_file[at]) { _ = desk.in_file.remove(at) }
      }
      else => {}
    }

    write_map(closet + model.texts(desk.in_file).join(""))
    if desk.unsaved.any(line => not desk.in_file.has(line)) {
      match rng.below(4) {
        // The model isn't told, since this must make no difference.
        0 => rig.save_in_vain(Mishap.all[rng.below(Mishap.all.size)])
        1 => {
          rig.save_but_fail()
          desk.write()
        }
        else => {}
      }
    }

    rig.press(key)
    match key {
      "l2" | "l4" => {
        feature = if key == "l2" { "sound 9 wind chimes" } else { "floor a rubber mat" }
        desk.unsaved.push(model.Line {
          text: "landmark {rig.app.here()} {feature}\n",
          number: turn,
        })
      }
      "u" => _ = desk.unsaved.pop()
      "s" => desk.save()
      "f" => desk.reload()
      else => {}
    }

    expect map_on_disk() == closet + model.texts(desk.in_file).join("")
    expect lines_of(rig.app.unsaved_landmarks()) == model.texts(desk.unsaved)
    expect lines_of(rig.app.level.landmarks) == model.texts(desk.saved + desk.unsaved)
  }
}
