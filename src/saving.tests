import sim
import system { FakeDisk, FakeLog }
import tasks
import ./grid { Cell }
import ./level { Sound }

const original = "# Mine\nfloor . moss\n|...\n"
const mat = Landmark { cell: Cell { column: 1, row: 1 }, feature: :floor("a rubber mat") }

const bell = Landmark {
  cell: Cell { column: 3, row: 1 },
  feature: :sound(Sound { name: "old bell", volume: 7 }),
}

fn disk_with_map() -> FakeDisk {
  var disk = FakeDisk.new()
  disk.files["map.txt"] = copy original.bytes
  disk
}

with Fs, Disk, FileInfo, FileControl = disk_with_map(), Log = FakeLog.new()

fn on_disk() -> Text { Fs.files["map.txt"].utf8_lossy() }

test "landmarks are added as lines that read back the same" {
  run_as_written()
  save("map.txt", map_file.parse(original), [mat, bell])
  expect on_disk() == "{original}landmark 1,1 floor a rubber mat\nlandmark 3,1 sound 7 old bell\n"
  expect map_file.parse(on_disk()).landmarks == [mat, bell]
}

test "the file's line endings are kept, even if its last line has none" {
  text = "floor . moss\r\n|..."
  expect extended(text, map_file.parse(text), [mat])
    == copy "{text}\r\nlandmark 1,1 floor a rubber mat\r\n".bytes
}

test "a map that has been redrawn or broken meanwhile is left alone" {
  run_as_written()
  changed = each("|...\n{original}", "{original}oops")
  Fs.files["map.txt"] = copy changed.bytes
  expect save("map.txt", map_file.parse(original), [mat]) fails MapChanged {}
  expect on_disk() == changed
}

test "two designers who save at once both keep their landmarks" {
  level = map_file.parse(original)
  simulate(() => {
    saved = tasks.map([mat, bell], landmark => {
      save("map.txt", level, [landmark]) catch _ { return none }
      landmark
    })

    for landmark in saved.filter_map(landmark => landmark) {
      expect map_file.parse(on_disk()).landmarks.has(landmark)
    }
  })
}

test "a crash or a failing disk leaves the old map, with whole landmarks or none" {
  level = map_file.parse(original)
  simulate(() => sim.with_crashes(() => {
    save("map.txt", level, [mat]) catch _ {}
  }))

  Disk.restart(Sim.below(9))
  expect on_disk().replace("landmark 1,1 floor a rubber mat\n", "") == original
}
