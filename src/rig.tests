// Runs the view with no terminal, for the tests that press keys and read the screen.
import random
import system { FakeDisk }
import extra/term_ui as ui
import ./app { App }
import ./fixtures { cloister, map_on_disk, write_map }
import ./grid { Direction }
import ./level { Level }
import ./map_file
import ./view
import ./walk { Walk }

// This only tells the helpers below what type the caller's disk has.
with Fs = FakeDisk.new()

pub const north = "\x1b[A"
pub const south = "\x1b[B"
pub const east = "\x1b[C"
pub const west = "\x1b[D"
pub const escape = "\x1b"

pub const blind_keys: List<Text> = [north, east, south, west, "r", "[", "]", "n", "u", "\x1b[5~"]
pub const landmark_keys: List<Text> = ["l1", "l2", "l3", "l4", "l5"]

pub const closet_keys: List<Text> = [
  east,
  west,
  "l2",
  "l2",
  "l4",
  "l4",
  "u",
  "s",
  "s",
  "f",
  "f",
  "m",
]

pub fn drawn_keys(edit rng: random.Rng, keys: [Text], count: Size) -> List<Text> {
  List.filled_by(count, _ => keys[rng.below(keys.size)])
}

pub data Rig { app: App, session: ui.Session }

// Starts the program on this map, which is put on the disk too.
pub fn Rig.new(file: Str) -> Rig {
  write_map(file)
  Rig { app: App.new(map_file.parse(file)), session: ui.Session.new((80, 24)) }
}

// The cloister after three steps east, with its confusion map showing.
pub fn Rig.walked() -> Rig {
  var rig = Rig.new(cloister)
  rig.press("{east.repeat(3)}c")
  rig
}

// Returns the text on the screen after these keys are typed.
pub fn Rig.press(edit self, keys: Str) -> ignorable Text {
  @session.send_keys(keys)
  @session
    .render((edit provider) => with ui.View = edit provider { view.show(edit @app, "map.txt") })
    .text()
}

// Lets a search try up to this many places, and returns the screen.
pub fn Rig.search(edit self, count: Size = 1000) -> ignorable Text {
  for _ in 0..count {
    if not @app.is_searching() { break }
    @session.advance(1ms)
    @press("")
  }

  @press("")
}

// Asks for advice on the landmark that has this key, and waits for it.
pub fn Rig.ask(edit self, key: Str) -> ignorable Text {
  @press("a{key}")
  @search()
}

// Changes the map file, and presses f.
pub fn Rig.reload(edit self, file: Str) -> ignorable Text {
  write_map(file)
  @press("f")
}

// The ways that a save can fail or be refused before it has touched the file.
pub type Mishap = missing | redrawn | denied | disk_full | first_sync_fails

// Presses s during the mishap, and then puts everything right again.
pub fn Rig.save_in_vain(edit self, mishap: Mishap) {
  (file, free_bytes) = (map_on_disk(), Fs.free_bytes)
  match mishap {
    :missing => _ = Fs.files.swap_remove("map.txt")
    :redrawn => write_map("floor . moss\n|.")
    :denied => Fs.denied = ["map.txt"]
    :disk_full => Fs.free_bytes = 0
    :first_sync_fails => Fs.syncs_before_failure = 0
  }

  expect @press("s").contains("Not saved")
  Fs.denied = []
  Fs.free_bytes = free_bytes
  Fs.syncs_before_failure = none
  if mishap is :missing | :redrawn { write_map(file) }
  expect map_on_disk() == file
}

// Presses s, and leaves that save in doubt. The new file is in place when its folder's sync fails.
pub fn Rig.save_but_fail(edit self) {
  Fs.syncs_before_failure = 1
  expect @press("s").contains("Not saved")
  Fs.syncs_before_failure = none
}

// The moves and the words of the walk, which is all that the player has to go on.
pub fn Rig.told(self) -> List<(Direction?, Text)> {
  @app.walk.steps.map(step => (step.direction, step.description))
}

// The screen as one line, so that it doesn't matter where a notice wraps.
pub fn unwrapped(screen: Str) -> Text { screen.words().list().join(" ") }

// The title and the rows of the map.
pub fn drawn_map(screen: Str) -> Text { (screen.cut_text("╭").1 else "").cut_text("╰").0 }

// The lines inside the last panel on the screen.
pub fn entries(screen: Str) -> List<Text> {
  lines = screen.lines()
  top = lines.find_last_where(line => line.starts_with("╭")) else panic("there's no panel")
  lines[top..]
    .filter(line => line.starts_with("│"))
    .map(line => line.replace("│", "").words().list().join(" "))
}

pub fn selection(screen: Str) -> Text {
  entries(screen).first_where(entry => entry.starts_with("◆")) else panic("nothing is selected")
}

pub fn is_only_notified(app: App, take earlier: App) -> Bool {
  var expected = earlier
  expected.notice = app.notice
  app == expected
}

// How many places fit at each step.
pub fn counts(walk: Walk?) -> List<Size> {
  (walk else panic("there's no such walk")).steps.map(step => step.candidate_count)
}

// Nothing that the app keeps may differ from what its level and its walk's moves would give afresh.
pub fn expect_up_to_date(app: App) {
  var fresh = App.new(Level { ..app.level.value, start: app.walk.steps[0].cell })
  for direction in app.walk.steps.filter_map(step => step.direction) { fresh.go(direction) }
  expect app.walk == fresh.walk and app.was == fresh.was and app.survey == fresh.survey
  expect app.was_score() == fresh.was_score()
  expect app.shown() == fresh.walk.steps[..app.shown().size]
}
