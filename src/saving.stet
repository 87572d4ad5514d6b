// What s does. It adds landmarks to the end of the map file, and leaves the rest as its author
// wrote it.
import io
import ./app { App }
import ./level { Landmark, Level, copies, without }
import ./map_file
import ./save_in_doubt { SaveInDoubt, copies_left, left_in, others_in }

pub table Refusal | reason: Str {
  // The landmarks' places may mean something else now.
  map_changed     | "the map in the file has changed since it was loaded"
  would_not_load  | "the landmarks wouldn't load again as they are"
}

pub fn save_landmarks(edit app: App, map_path: Path) {
  // Landmarks count as saved only once a save of all of them has succeeded.
  claim before App.mark_saved(current) {
    last save(_, _, in_doubt, written) returned _
      and in_doubt == current.save_in_doubt
      and written == current.unsaved_landmarks()
  }

  // A save that's refused, or that surely left the file alone, makes no difference later.
  claim (save returned _) or (save failed SaveInDoubt(_)) or app.is_only_notified(old app)

  count = app.unsaved_landmarks().size
  if count == 0 { return app.notice.add("There's no new landmark to save.") }

  save(map_path, app.level.value, app.save_in_doubt, app.unsaved_landmarks()) catch e {
    if e is SaveInDoubt(in_doubt) { app.mark_in_doubt(in_doubt) }
    app.notice = match e {
      Refusal(refusal) => "Not saved: {refusal.reason}."
      io.Error(problem) | SaveInDoubt { problem, .. } => "Not saved: {problem}"
    }

    return
  }

  app.mark_saved()
  app.notice = "Saved {count.with_noun("landmark", "landmarks")} in the map file."
}

// The file is read again, since its author may have it open in an editor too. A save that fails
// with anything but a SaveInDoubt has left the file alone.
pub fn save(path: Path, level: Level, in_doubt: SaveInDoubt?, landmarks: [Landmark]) {
  require not landmarks.is_empty()
  claim if fails SaveInDoubt(failed) { failed.landmarks == landmarks }

  // What the file held, once there's new text to replace that with.
  var to_replace: List<u8>? = none
  io.update(path, found => {
    claim if succeeds {
      found is some(contents) and only_adds(contents, result, in_doubt, landmarks)
    }

    // If the file changes meanwhile, `update` drops the new text and calls this again. Should that
    // call fail, nothing has been written, so what the earlier one found mustn't count.
    to_replace = none
    contents = found else fail io.error(path, :missing)
    longer = extended(contents, level, in_doubt, landmarks)
    to_replace = contents
    longer
  }) catch io.Error(problem) {
    // The error doesn't say whether it came before the new file took the old one's place.
    contents = to_replace else fail problem
    if surely_holds(path, contents) { fail problem }
    earlier = loaded(contents) else panic("only a file that loads is replaced")
    fail SaveInDoubt { problem, landmarks, others: others_in(in_doubt, earlier.landmarks) }
  }
}

fn surely_holds(path: Path, contents: [u8]) -> Bool {
  // Reading a pipe could wait for good.
  (io.stat(path)?.kind == :file and io.read(path) == contents) catch _ { false }
}

// Whether the longer file keeps every byte of the other, and loads as the same level with just
// these landmarks added. None is left out, unless a save in doubt has left it there already.
spec fn only_adds(
  contents: [u8],
  longer: [u8],
  in_doubt: SaveInDoubt?,
  landmarks: [Landmark],
) -> Bool {
  contents.is_prefix_of(longer)
    and loaded(contents) is some(earlier)
    and loaded(longer) is some(now)
    and now.tiles == earlier.tiles
    and (now.columns, now.rows, now.start) == (earlier.columns, earlier.rows, earlier.start)
    and now.landmarks.starts_with(earlier.landmarks)
    and (in_doubt is not none or now.landmarks == earlier.landmarks + landmarks)
    and every landmark: Landmark {
      copies(now.landmarks, landmark) + copies_left(in_doubt, earlier.landmarks, landmark)
        == copies(earlier.landmarks, landmark) + copies(landmarks, landmark)
    }
}

fn extended(
  contents: [u8],
  level: Level,
  in_doubt: SaveInDoubt?,
  landmarks: [Landmark],
) -> List<u8> {
  require if in_doubt is some(failed) { landmarks.starts_with(failed.landmarks) }
  claim if succeeds { only_adds(contents, result, in_doubt, landmarks) }
  claim if succeeds {
    loaded(contents) is some(earlier) and earlier.tiles == level.tiles
  }

  current = loaded(contents) else fail Refusal.map_changed
  if current.tiles != level.tiles { fail Refusal.map_changed }

  missing = without(landmarks, left_in(in_doubt, current.landmarks))
  line_end = if contents.contains("\r\n") { "\r\n" } else { "\n" }
  var added = ""
  if not contents.ends_with("\n") { added.add(line_end) }
  for landmark in missing { added.add("{map_file.landmark_line(landmark)}{line_end}") }

  var longer = copy contents
  longer.extend(added)

  // Nothing proves that the reader undoes `landmark_line`, so that's checked before each save.
  expected = Level { ..current, landmarks: current.landmarks + missing }
  if loaded(longer) != expected { fail Refusal.would_not_load }
  longer
}

fn loaded(contents: [u8]) -> Level? {
  map_file.parse(try contents.utf8()) catch _ { return none }
}
