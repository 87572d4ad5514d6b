import random
import sim
import system { FakeLog }
import tasks
import ./fixtures { disk_with_map, map_on_disk, write_map }
import ./grid { Cell }
import ./level { Feature, Sound }
import ./model { World }

const original = "# Mine\nfloor . moss\n|...\n"
const mat = Landmark { cell: Cell { column: 1, row: 1 }, feature: :floor("a rubber mat") }

const bell = Landmark {
  cell: Cell { column: 3, row: 1 },
  feature: :sound(Sound { name: "old bell", volume: 7 }),
}

with Fs, Disk, FileInfo, FileControl = disk_with_map(original), Log = FakeLog.new()

test "landmarks are added as lines that read back the same" {
  run_as_written()
  save("map.txt", map_file.parse(original), FailedSave {}, [mat, bell])
  expect map_on_disk()
    == "{original}landmark 1,1 floor a rubber mat\nlandmark 3,1 sound 7 old bell\n"
  expect map_file.parse(map_on_disk()).landmarks == [mat, bell]
}

test "the file's line endings are kept, even if its last line has none" {
  text = "floor . moss\r\n|..."
  expect extended(text, map_file.parse(text), FailedSave {}, [mat])
    == copy "{text}\r\nlandmark 1,1 floor a rubber mat\r\n".bytes
}

test "any map, however its file ends, takes landmarks and loads again with just those added" (
  seed: Int,
) {
  var rng = random.new(seed)
  world = World.drawn(seed)
  ending = ["", "\n", "\n\n", "\r", " ", "\n# A last comment", "\n|", "\nstart 1,1"][rng.below(8)]

  // A last row has to stand with the others, so the landmarks go above them.
  lines = world.file().lines().sorted_by(line => ending == "\n|" and line.starts_with("|"))
  text = ["", "\u{feff}"][rng.below(2)]
    + (lines.join("\n") + ending).replace("\n", ["\n", "\r\n"][rng.below(2)])
  level = map_file.parse(text)

  places = world.places().filter(place => world.can_stand(place))
  names = ["radio", "a rubber mat", "caf\u{e9} # 2", "| 7", "floor"]
  landmarks = List.filled_by(1 + rng.below(3), _ => {
    (column, row) = places[rng.below(places.size)]
    name = names[rng.below(names.size)]
    feature: Feature = if rng.below(2) == 0 {
      :floor(name)
    } else {
      :sound(Sound { name, volume: 1 + rng.below(20) })
    }

    Landmark { cell: Cell { column, row }, feature }
  })

  saved = extended(text, level, FailedSave {}, landmarks).utf8_lossy()
  expect saved.starts_with(text)
  expect map_file.parse(saved) == Level { ..level, landmarks: level.landmarks + landmarks }
}

test "a landmark that wouldn't load again as it is never reaches the file" {
  run_as_written()
  odd = each(
    Landmark { ..mat, cell: Cell { column: 9, row: 9 } },
    Landmark { ..mat, feature: :floor("") },
    Landmark { ..mat, feature: :floor("two  spaces") },
    Landmark { ..mat, feature: :floor("a mat\n|...") },
  )
  expect save("map.txt", map_file.parse(original), FailedSave {}, [
    bell,
    odd,
  ]) fails Refusal.would_not_load
  expect map_on_disk() == original
}

test "other edits that were made meanwhile are kept" {
  run_as_written()
  edited = "{original}start 2,1\nlandmark 2,1 floor a rug\n"
  write_map(edited)
  save("map.txt", map_file.parse(original), FailedSave {}, [mat])
  expect map_on_disk() == "{edited}landmark 1,1 floor a rubber mat\n"
}

test "a map that has been redrawn or broken meanwhile is left alone" {
  run_as_written()
  changed = each("{original}|...\n", "|...\n{original}", "{original}oops")
  write_map(changed)
  expect save("map.txt", map_file.parse(original), FailedSave {}, [mat]) fails Refusal.map_changed
  expect map_on_disk() == changed
}

test "two designers who save at once both keep their landmarks" {
  level = map_file.parse(original)
  simulate(() => {
    saved = tasks.map([mat, bell], landmark => {
      save("map.txt", level, FailedSave {}, [landmark]) catch _ { return none }
      landmark
    })

    for landmark in saved.filter_map(landmark => landmark) {
      expect map_file.parse(map_on_disk()).landmarks.has(landmark)
    }
  })
}

test "a crash or a failing disk leaves the old map, with whole landmarks or none" {
  level = map_file.parse(original)
  simulate(() => sim.with_crashes(() => {
    save("map.txt", level, FailedSave {}, [mat]) catch _ {}
  }))

  Disk.restart(Sim.below(9))
  expect map_on_disk().replace("landmark 1,1 floor a rubber mat\n", "") == original
}
