// What several test files share: sample maps, the map file on a fake disk, and a score's figures.
import random
import system { FakeDisk }
import ./model { Figures }
import ./score { Score }

pub const cloister: Str = embed "../levels/cloister.txt"
pub const open_doors: Text = cloister.replace("door + closed 4", "door + open")
pub const radio_line = "landmark 14,6 sound 16 radio\n"
pub const chimes_line = "landmark 8,6 sound 9 wind chimes\n"

// With so few places and kinds, landmarks are often just alike.
pub const closet = "floor . stone\n|..\n"

// A landmark's line for the closet.
pub fn drawn_line(edit rng: random.Rng) -> Text {
  "landmark {1 + rng.below(2)},1 {["sound 9 wind chimes", "floor a rubber mat"][rng.below(2)]}\n"
}

pub fn disk_with_map(file: Str) -> FakeDisk {
  var disk = FakeDisk.new()
  disk.files["map.txt"] = copy file.bytes
  disk
}

// This only tells the helpers below what type the caller's disk has.
with Fs = FakeDisk.new()

pub fn write_map(file: Str) { Fs.files["map.txt"] = copy file.bytes }

pub fn map_on_disk() -> Text {
  Fs.files["map.txt"].utf8() else panic("the map file isn't UTF-8")
}

// A score in the form that the model gives it.
pub fn figures(found: Score) -> Figures {
  worst = if found.worst is :steps(steps) { steps } else { model.never_sure }
  (worst, found.worst_count, found.alike_count)
}
