// Types into the built program, PROGRAM, on a terminal of its own, and checks what it draws.
//
// The large maps are bare halls. That's the hard case, since nearly every place in one is a
// candidate at every step.
import exec
import io
import settings
import tasks
import extra/tui

const cloister: Str = embed "../levels/cloister.txt"

// `screen` is a terminal emulator, which the program's output is played on.
type Session { child: exec.Child, screen: tui.Pane }

fn Session.new(map: Str) -> Session {
  program = settings.program("PROGRAM") else panic("PROGRAM isn't set")
  options = exec.Start {
    input: :terminal,
    output: :terminal,
    rows: 24,
    columns: 80,
    input_permit: exec.any_input(),
  }

  io.save("map.txt", map)
  :started(child) = exec.start("{program} map.txt", options) else panic("it didn't start")
  Session { child, screen: tui.Pane.new(80, 24, 0) }
}

fn Session.send(self, keys: Str) {
  terminal = Exec.stream(@child, :input) else panic("it has no terminal")
  terminal.add(keys.bytes)
}

// Returns none once the program has closed its terminal.
fn Session.next_output(self) -> List<u8>? {
  terminal = Exec.stream(@child, :input) else panic("it has no terminal")
  tasks.limit_waits(60s, () => terminal.next())
}

fn Session.text(self) -> Text { @screen.frame(0).text() }

fn Session.read_output(edit self, awaited: Str) {
  output = @next_output() catch _ { none }
  _ = @screen.push(output else panic("it didn't show {awaited}, but {@text()}"))
}

// Types the keys, and waits until the screen shows `text`.
fn Session.press(edit self, keys: Str, text: Str, limit: Duration = 60s) {
  started = Clock.monotonic()
  @send(keys)
  while not @text().contains(text) {
    @read_output(text)
    if Clock.monotonic() - started > limit { panic("it took over {limit} to show {text}") }
  }
}

fn Session.quit(edit self) {
  @send("q")

  // Read to the end, since it can't end while the terminal's buffer is full.
  while @next_output() is some(output) { _ = @screen.push(output) }
  if not exec.wait_for_end(@child) is :exited(0) { panic("it didn't end cleanly") }
}

fn rows_of_hall(side: Size) -> Text { "|{".".repeat(side)}\n".repeat(side) }

fn walk_a_large_hall() {
  side = 500
  hall = "floor . moss\nstart 250,250\n" + rows_of_hall(side)
  var session = Session.new(hall)
  inner = side - 2
  steps: List<(Text, Text)> = [
    ("", "unsure among {inner * inner} places"),
    ("\x1b[C".repeat(10), "unsure among {inner * (inner - 10)} places"),
    ("c", "Worst: 249 at 250,1."),
    ("l4", "Now: sure after 10 steps"),
    ("mr", "Replaying step"),
    ("s", "Saved 1 landmark"),
    ("]".repeat(10) + "\x1b[B".repeat(150), "160 south"),
    ("[".repeat(150), "Paused at step 10 of 160"),
  ]

  for (keys, expected) in steps { session.press(keys, expected) }
  session.quit()
  if io.read_text("map.txt") != "{hall}landmark 260,250 floor a rubber mat\n" {
    panic("it didn't save the landmark")
  }
}

// `io.save` puts a new file in the old one's place, as many editors do.
fn reload_a_large_hall() {
  hall = "start 250,250\n" + rows_of_hall(500)
  var session = Session.new("floor . moss\n{hall}")
  session.press("\x1b[C".repeat(10) + "l4l1".repeat(3) + "m", "you at 260,250")
  io.save("map.txt", "floor . gravel\n{hall}")
  session.press("f", "Map reloaded.")
  session.press("[", "On gravel.")
  session.press("us", "Saved 5 landmarks")
  io.save("map.txt", "floor . gravel\n{hall}")
  session.press("f", "and 2 more.")
  session.quit()
}

fn reload_what_is_no_map() {
  var session = Session.new(cloister)
  session.press("l4", "Added a rubber mat")
  io.remove("map.txt")
  session.press("f", "no such file")
  if io.exists("map.txt") { panic("it made a file") }

  _ = exec.run("mkfifo map.txt")
  session.press("f", "it's a pipe")
  io.remove("map.txt")
  io.save("map.txt", cloister)
  session.press("f", "Map reloaded.")
  session.quit()
  if not session.text().contains("landmark 5,6 floor a rubber mat") { panic("it printed no mat") }
}

fn advise_on_the_cloister() {
  var session = Session.new(cloister)
  session.press("", "unsure among 10 places")
  session.press("a3", "16,6      worst 3 steps at 8 places", limit: 2s)
  session.press("\r", "Added radio at 14,6.")
  session.quit()
  if not session.text().contains("landmark 14,6 sound 16 radio") { panic("it printed no radio") }
}

// Returns a session in which a long search has got under way.
fn long_search() -> Session {
  var session = Session.new("floor . stone\n" + rows_of_hall(200))
  session.press("", "sure from the start")
  session.press("l4", "Added a rubber mat")
  session.press("a3", " of 40,000 places")
  while tried_count(session.text()) < 5 { session.read_output("five tries") }
  session
}

fn tried_count(screen: Str) -> Int {
  (screen.cut_text("Tried ").1 else "").cut(' ').0.to_int() else 0
}

fn stop_a_long_search() {
  var session = long_search()
  session.press("\x1b", "Enter add it", limit: 1s)
  screen = session.text()
  if tried_count(screen) < 5 { panic("the list doesn't say how many were tried: {screen}") }

  entry = screen.lines().first_where(line => line.starts_with("│ ◆")) else panic("it lists nothing")
  score = entry.replace("│", "").words().list()[2..].join(" ")
  session.press("\r", "Score: {score}")
  session.quit()
}

fn quit_a_long_search() {
  var session = long_search()
  started = Clock.monotonic()
  session.quit()
  if Clock.monotonic() - started > 1s { panic("it took over a second to quit") }
  if not session.text().contains("landmark 1,1 floor a rubber mat") { panic("it printed no mat") }
}

fn main() {
  walk_a_large_hall()
  reload_a_large_hall()
  reload_what_is_no_map()
  advise_on_the_cloister()
  stop_a_long_search()
  quit_a_long_search()
}
