// The two drawn maps, and the scores above the confusion map.
import system { FakeDisk, FakeLog }
import ./fixtures { cloister }
import ./rig { Rig, drawn_map, east, entries, north, west }

with Fs, Disk, FileInfo, FileControl = FakeDisk.new(), Log = FakeLog.new()

test "m shows the walker among the candidates, and hides them again" {
  var rig = Rig.new(cloister)
  expect not rig.press("").contains("▒")
  expect rig.press("m").contains("▒▒. . ? @ ? . ? ? ? . ? ? ? . ? . . . . + , ")
  expect rig.press(east).contains("▒▒. . ~ ? @ . . ? ? . . ? ? . . . . . . + , ")
  expect rig.press("").contains("you at 6,6")
  expect not rig.press("m").contains("▒")
}

test "the longest confusion is named, and drawn with its twin" {
  var rig = Rig.new(cloister.replace("start 5,6", "start 2,6"))
  expect rig.press("").contains("No step has a look-alike.")
  screen = rig.press("{east}{north.repeat(3)}{west}m")
  expect screen.contains("sure from the start. Longest confusion: steps 1 to 5.")
  expect screen.contains("▒▒@ * _ ▒▒~ ~ _ ▒▒") and screen.contains("▒▒o * . . . ~ . ")
}

test "c shows how long confusion lasts at each place" {
  var rig = Rig.new("floor . moss\n|........#..#..")
  expect rig.press("c").contains("@ 1 2 3 3 2 1 1 ▒▒! ! ▒▒! ! ")
  expect rig.press("").contains("Worst: never at 10,1")
  rig = Rig.new("floor . moss\n|{".".repeat(22)}")
  expect rig.press("c").contains("@ 1 2 3 4 5 6 7 8 9 # # 9 8 7 6 5 4 3 2 1 · ")
}

test "the confusion map's title says so if no two places sound alike" {
  var rig = Rig.new("floor . stone\n|...")
  expect rig.press("c").contains("No two places sound alike. @ 1,1")
}

test "floor and sound landmarks each have a symbol, and a # in a name begins no comment" {
  var rig = Rig.new("floor . stone\n|...\nlandmark 2,1 floor rug # old\nlandmark 3,1 sound 2 bell")
  screen = rig.press("m{east}")
  expect drawn_map(screen).contains("o @≡.♪")
  expect entries(screen)
    .join(" ")
    .contains("On rug # old. Touch: wall north and south. Sound: bell faint east.")
}

test "c gives the level's score" {
  (file, words) = each(
    (cloister, "worst 10 steps at 8 places, 194 with a look-alike"),
    ("floor . stone\n|.#.#.", "worst never at 3 places, 3 with a look-alike"),
    ("floor . stone\n|....", "worst 1 step at 2 places, 2 with a look-alike"),
    ("floor . stone\n|...", "no look-alikes"),
    ("floor . stone\n|{".#".repeat(1000)}", "worst never at 1,000 places, 1,000 with a look-alike"),
  )

  var rig = Rig.new(file)
  expect rig.press("c").contains("Score: {words}")
  expect not rig.press(each("c", "m")).contains("Score")
}

test "c gives the score without the newest landmark, if there is one" {
  var rig = Rig.new("floor . stone\n|.......\nlandmark 4,1 floor a rubber mat")
  with_mat = "worst 1 step at 4 places, 4 with a look-alike"
  bare = "worst 2 steps at 3 places, 5 with a look-alike"
  expect rig.press("c").contains("Score: {with_mat}")
  expect rig.press("").contains("Without the newest landmark: {bare}")
  expect rig.press("l3").contains("Without the newest landmark: {with_mat}")
  expect rig.press("u").contains("Without the newest landmark: {bare}")

  rig = Rig.new(cloister)
  expect not rig.press(each("c", "cl3u")).contains("Without")
}

test "a map that's larger than the screen scrolls to the walker" {
  (column, row) = (each(1, 50, 100), each(1, 30, 60))
  var rig = Rig.new("floor . moss\nstart {column},{row}" + "\n|{".".repeat(100)}".repeat(60))
  expect rig.press("m").count("@") == 2  // The other is in the title.
}
