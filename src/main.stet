// alike MAP
//
// Walks a game level by sound and touch, to find the places that a blind player can't tell apart.
import cli
import io
import screen_io { ScreenIo }
import system
import terminal
import extra/term_ui as ui
import ./app { App }
import ./map_file
import ./saving
import ./view
import ./walk { Walk }

// Nothing else ever writes to a file, or counts a landmark as saved or a save as in doubt.
claim never uses files except [files.read, saving.save]
claim never uses App.mark_saved except [saving.save_landmarks]
claim never uses App.mark_in_doubt except [saving.save_landmarks]

// Taking a step reads the whole level. So it's only done for a new step, or when the level has
// changed, and never just to show a step that has been taken.
claim never uses Walk.go except [App.go, App.new, App.put_down, App.undo_landmark, App.reload]

// Walks a level by sound and touch, and finds the places that a blind player can't tell apart.
data Options { map: cli.File }

Options is cli.Cli { map as "MAP" }

// How long the program has to finish after a signal such as SIGTERM.
const time_to_stop = 5s

// Takes over the terminal, runs the view until it ends, and then puts the terminal back.
fn run_on_screen(edit app: App, path: Path) -> ui.Ending {
  (ending, received) = terminal.full_screen(time_to_stop, screen => with ScreenIo = screen.io() {
    ui.run(edit app, (edit draft, edit provider) => with ui.View = edit provider {
      view.show(edit draft, path)
    })
  })

  // If a signal stopped the program, it exits by that signal once main has returned.
  if received is some(signal) { Signals.exit_with_signal(signal) }
  ending
}

// After a quit, Ctrl-C or a signal, the designer can still paste these lines into her map.
fn print_unsaved(app: App) {
  if app.unsaved_landmarks().is_empty() { return }
  Console.print("# These landmarks weren't saved. To keep them, add these lines to the map file.")
  for landmark in app.unsaved_landmarks() { Console.print(map_file.landmark_line(landmark)) }
}

fn main() -> u8 {
  claim after run_on_screen returned _ { print_unsaved called }
  claim after run_on_screen failed _ { print_unsaved called }

  options = cli.read<Options>("alike") catch e { return cli.report(e) }
  path = options.map.path()
  text = io.read_text(path) catch e { return io.report(1, "alike: {e}") }
  level = map_file.parse(text) catch e {
    return io.report(1, "alike: {path}: {system.unquoted_line(e.text())}")
  }

  var app = App.new(level)
  ending = run_on_screen(edit app, path) catch e {
    print_unsaved(app)
    return io.report(1, "alike: can't use the terminal: {e}")
  }

  print_unsaved(app)
  match ending {
    :quit => 0
    :interrupted => 130  // as a shell reports Ctrl-C
  }
}
