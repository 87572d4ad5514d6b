// These tests run the real main on a fake terminal. Time is simulated, so waiting takes no time.
import file_details
import sockets { FakeSignals }
import system { FakeEnv, FakeLog, FakeStdin, FakeStdout }
import tasks
import unix { FakeTerminal }
import ./fixtures { cloister, disk_with_map, map_on_disk, write_map }

const corridor = "floor . stone\n|......"

with Env = FakeEnv { vars: Map(), arguments: ["map.txt"] },
  Fs, Disk, FileInfo, FileControl = disk_with_map(corridor),
  Log = FakeLog.new(),
  Signals = FakeSignals.new(),
  Stdin = FakeStdin { input: [], stays_open: true },
  Stdout, Console = FakeStdout.new(),
  Terminal = FakeTerminal.new()

// The lines that the program printed as it ended, below their heading.
fn printed_landmarks() -> Text {
  Stdout.out.utf8_lossy().cut_text("add these lines to the map file.\n").1 else ""
}

// Runs the program, and replaces the map file once `delay` has passed.
fn run_and_edit_map(delay: Duration, file: Str) {
  _ = tasks.all(
    () => main(),
    () => {
      _ = tasks.sleep(delay)
      write_map(file)
    },
  )
}

test "q quits, and the terminal is put back" {
  // If the q were lost, the program would rightly keep running.
  run_as_written()
  Stdin.after(1s, "\x1b[C")
  Stdin.after(2s, "q")
  expect main() == 0 and Terminal.mode is :normal
  expect Stdout.out.contains("On stone.")
}

test "Ctrl-C isn't a success, even in a menu" {
  run_as_written()
  Stdin.after(1s, each("", "l", "lq") + "\x03")
  expect main() == 130
}

test "the terminal is put back after SIGTERM" {
  run_as_written()  // If the signal were lost, the program would rightly keep running.
  Signals.after(1s, :term)
  _ = main()
  expect Terminal.mode is :normal and Signals.exit_signal == :term
}

test "the program says so if there's no terminal" {
  Terminal.attached = false
  expect main() == 1 and Log.lines.any(line => line.contains("can't use the terminal"))
}

test "a mistake in the map is reported with its line" {
  run_as_written()
  (rows, mistake) = each(("|.x", "line 2: no floor"), ("|..\n#.\n|..", "line 3: expected a row"))
  write_map("floor . stone\n{rows}")
  Stdin.after(1s, "q")  // If the map were accepted, the program would keep running.
  expect main() == 1
  expect Log.lines.any(line => line.contains("map.txt") and line.contains(mistake))
}

test "starting with no map is a mistake in the command line" {
  run_as_written()
  Env.arguments = []
  expect main() == 2 and Log.lines.any(line => line.contains("too few arguments for MAP"))
}

test "a missing map is reported" {
  run_as_written()
  Fs.files.clear()
  expect main() == 1 and Log.lines.any(line => line.contains("no such file"))
}

test "a save follows a symbolic link, and leaves it a link" {
  run_as_written()
  write_map(cloister)
  file_details.make_symlink("map.txt", "link.txt")
  Env.arguments = ["link.txt"]
  Stdin.after(1s, "l5sq")
  expect main() == 0 and file_details.link_target("link.txt") == "map.txt".bytes
  expect map_on_disk() == "{cloister}landmark 5,6 floor tactile paving\n"
}

test "landmarks that weren't saved are printed, however the program ends" {
  run_as_written()
  Stdin.after(1s, "l4s\x1b[Cl1")
  if each(true, false) { Signals.after(2s, :term) } else { Stdin.after(2s, each("q", "\x03")) }
  _ = main()
  expect map_on_disk() == "{corridor}\nlandmark 1,1 floor a rubber mat\n"
  expect Stdout.out.ends_with("the map file.\nlandmark 2,1 sound 4 ticking clock\n")
}

test "an advised landmark is printed only if Enter added it" {
  run_as_written()
  (key, is_added) = each(("\r", true), ("\x1b", false), ("\x1b[B", false))
  Stdin.after(1s, "a4")
  Stdin.after(2s, key)
  Stdin.after(3s, "q")
  expect main() == 0 and map_on_disk() == corridor
  expect printed_landmarks() == if is_added { "landmark 2,1 floor a rubber mat\n" } else { "" }
}

test "after a reload, quitting prints just the landmarks that are still unsaved" {
  run_as_written()
  edited = "floor . gravel\n|.......\nlandmark 4,1 sound 16 radio\n"
  mat = "landmark 1,1 floor a rubber mat\n"
  (keys, saved, unsaved) = each(("fq", "", mat), ("fsq", mat, ""), ("fuq", "", ""))
  Stdin.after(1s, "l4")
  Stdin.after(3s, keys)
  run_and_edit_map(2s, edited)
  expect map_on_disk() == "{edited}{saved}"
  expect printed_landmarks() == unsaved
}

test "quitting prints every landmark after a refused reload, and none that was saved and has gone" {
  run_as_written()
  all_three = "landmark 1,1 sound 9 wind chimes\nlandmark 2,1 floor a rubber mat\nlandmark 3,1 sound 4 ticking clock\n"
  (keys, printed) = each(("l2\x1b[Cl4\x1b[Cl1", all_three), ("l2s", ""))
  Stdin.after(1s, keys)
  Stdin.after(3s, "fq")
  run_and_edit_map(2s, "floor . stone\n|#.....")
  expect printed_landmarks() == printed
}

type Action = step | add_mat | add_clock | undo | save | replay | new_walk | reload

test "each landmark ends up in the file or is printed, once, unless it's taken away" (
  actions: List<Action>,
  is_quit: Bool,
) {
  run_as_written()
  var keys = "", column = 1, saved = List<Text>(), unsaved = List<Text>()
  for action in actions.first_items(20) {
    match action {
      :step => {
        keys.add("\x1b[C")
        column = min(column + 1, 6)
      }
      :add_mat => {
        keys.add("l4")
        unsaved.push("landmark {column},1 floor a rubber mat\n")
      }
      :add_clock => {
        keys.add("l1")
        unsaved.push("landmark {column},1 sound 4 ticking clock\n")
      }
      :undo => {
        keys.add("u")
        _ = unsaved.pop()
      }
      :save => {
        keys.add("s")
        saved.append(replace(edit unsaved, []))
      }
      :replay => keys.add("r" + "]".repeat(5))
      :new_walk => keys.add("n")
      :reload => keys.add("f")
    }
  }

  Stdin.after(1s, keys)
  Stdin.after(2s, if is_quit { "q" } else { "\x03" })
  _ = main()
  expect map_on_disk() == if saved.is_empty() { corridor } else { "{corridor}\n{saved.join("")}" }
  expect printed_landmarks() == unsaved.join("")
}
