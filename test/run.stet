// Types into the built program, PROGRAM, on a terminal of its own, and checks what it draws.
//
// The map is a bare hall of 250,000 places. That's the hard case, since nearly every place in it is
// a candidate at every step.
import exec
import io
import net
import settings
import tasks
import extra/tui

const side = 500

// Plays the program's output on `screen`, which is a terminal emulator, until that shows `text`.
fn wait_for(terminal: net.Conn, edit screen: tui.Pane, text: Str) {
  started = Clock.monotonic()
  while not screen.frame(0).text().contains(text) {
    if Clock.monotonic() - started > 60s { panic("it took over a minute to show {text}") }
    output = tasks.limit_waits(60s, () => terminal.next()) catch _ { none }
    _ = screen.push(output else panic("it didn't show {text}, but {screen.frame(0).text()}"))
  }
}

fn main() {
  program = settings.program("PROGRAM") else panic("PROGRAM isn't set")
  options = exec.Start {
    input: :terminal,
    output: :terminal,
    rows: 24,
    columns: 80,
    input_permit: exec.any_input(),
  }

  hall = "floor . moss\nstart 250,250\n" + "|{".".repeat(side)}\n".repeat(side)
  io.save("map.txt", hall)
  :started(child) = exec.start("{program} map.txt", options) else panic("it didn't start")
  terminal = Exec.stream(child, :input) else panic("it has no terminal")
  var screen = tui.Pane.new(80, 24, 0)
  inner = side - 2
  steps: List<(Text, Text)> = [
    ("", "unsure among {inner * inner} places"),
    ("\x1b[C".repeat(10), "unsure among {inner * (inner - 10)} places"),
    ("c", "Worst: 249 at 250,1."),
    ("l4", "Now: sure after 10 steps"),
    ("mr", "Replaying step"),
    ("s", "Saved 1 landmark"),
    ("]".repeat(10) + "\x1b[B".repeat(150), "160 south"),
    ("[".repeat(150), "Paused at step 10 of 160"),
  ]

  for (keys, expected) in steps {
    terminal.add(keys.bytes)
    wait_for(terminal, edit screen, expected)
  }

  terminal.add("q".bytes)

  // Read to the end, since it can't end while the terminal's buffer is full.
  while tasks.limit_waits(60s, () => terminal.next()) is not none {}
  if not exec.wait_for_end(child) is :exited(0) { panic("it didn't end cleanly") }
  if io.read_text("map.txt") != "{hall}landmark 260,250 floor a rubber mat\n" {
    panic("it didn't save the landmark")
  }
}
