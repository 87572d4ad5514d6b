// What s and f do after a save that failed, but may have reached the file.
import sim
import system { FakeDisk, FakeLog }
import ./fixtures { chimes_line, cloister, map_on_disk, radio_line, write_map }
import ./rig { Rig }

with Fs, Disk, FileInfo, FileControl = FakeDisk.new(), Log = FakeLog.new()

test "s doesn't repeat a landmark that a save in doubt had already written" {
  run_as_written()
  var rig = Rig.new(cloister)
  rig.press("l4")
  rig.save_but_fail()
  expect rig.press("s").contains("Saved 1 landmark")
  expect map_on_disk() == "{cloister}landmark 5,6 floor a rubber mat\n"
}

test "a reload doesn't repeat a landmark that a save in doubt had already written" {
  run_as_written()
  var rig = Rig.new(cloister)
  rig.press("l4")
  rig.save_but_fail()
  rig.press(each("l1f", "fl1f"))
  expect rig.app.level.landmarks.size == 2 and rig.press("s").contains("Saved 2 landmarks")
  expect map_on_disk()
    == "{cloister}landmark 5,6 floor a rubber mat\nlandmark 5,6 sound 4 ticking clock\n"
}

test "the line of a save in doubt isn't repeated, wherever in the file it has ended up" {
  run_as_written()
  clock = "landmark 8,6 sound 4 ticking clock\n"
  (at_first, keys, edited) = each(
    ("", "l2l1", chimes_line + clock),     // The clock is taken away below, which leaves its line.
    ("", "l2", chimes_line + radio_line),  // I type a line after it.
    (radio_line, "l2", chimes_line),       // I delete a line before it.
  )

  var rig = Rig.walked()
  rig.reload(cloister + at_first)
  rig.press(keys)
  rig.save_but_fail()
  write_map(cloister + edited)
  if keys.ends_with("l1") { rig.press("u") }
  expect rig.press(each("s", "fs")).contains("Saved 1 landmark")
  expect map_on_disk() == cloister + edited
}

test "the line of a save in doubt is added again if it's gone, even beside an older one like it" {
  run_as_written()
  var rig = Rig.walked()
  older = cloister + each("", chimes_line)
  write_map(older)
  rig.press("l2")
  rig.save_but_fail()
  write_map(older)
  expect rig.press(each("s", "fs")).contains("Saved 1 landmark")
  expect map_on_disk() == older + chimes_line
}

test "no line is taken for a landmark that wasn't in the save that failed" {
  run_as_written()
  var rig = Rig.walked()
  rig.press("l2")
  if each(false, true) { rig.save_but_fail() } else { rig.save_in_vain(:missing) }
  write_map(cloister)
  rig.press("ful4f")
  rig.reload("{cloister}landmark 8,6 floor a rubber mat\n")
  expect rig.press("u").contains("Score: worst 7 steps at 8 places, 193 with")
}

test "however saves fail, each landmark is in the file once after one succeeds" {
  level = "floor . moss\n|...\n"
  var rig = Rig.new(level)

  // A designer may put down the same landmark twice, and then it's in the file twice.
  (key, feature) = each(("4", "floor a rubber mat"), ("1", "sound 4 ticking clock"))
  _ = simulate(() => rig.press("l4sl{key}s"))
  rig.press("s")
  expect rig.app.unsaved_landmarks().is_empty()
  Disk.restart(Sim.below(9))
  expect map_on_disk() == "{level}landmark 1,1 floor a rubber mat\nlandmark 1,1 {feature}\n"
}

test "however saves fail, each landmark is in the file once, even with a reload after each" {
  level = "floor . moss\n|...\n"
  var rig = Rig.new(level)
  for _ in 0..2 {
    rig.press("l4")
    _ = simulate(() => rig.press("s"))
    rig.press("f")
  }

  rig.press("s")
  expect rig.app.level.landmarks.size == 2 and rig.app.unsaved_landmarks().is_empty()
  Disk.restart(Sim.below(9))
  expect map_on_disk() == level + "landmark 1,1 floor a rubber mat\n".repeat(2)
}
