// Adds landmarks to the end of a map file, and leaves the rest as its author wrote it.
import io
import ./level { Landmark, Level, copies, without }
import ./map_file

pub table Refusal | reason: Str {
  // The landmarks' places may mean something else now.
  map_changed     | "the map in the file has changed since it was loaded"
  would_not_load  | "the landmarks wouldn't load again as they are"
}

// A save that fails at its very end has written its `landmarks` all the same. `others` are the ones
// that the file had besides. If no save is in doubt, there are no `landmarks`.
pub data FailedSave { others: List<Landmark> = [], landmarks: List<Landmark> = [] }

// A save has failed, but it may have reached the file. After any other failure, it hasn't.
pub data Unconfirmed { problem: io.Error, others: List<Landmark> }

// The file is read again, since its author may have it open in an editor too.
pub fn save(path: Path, level: Level, failed: FailedSave, landmarks: [Landmark]) {
  var replaced: List<u8>? = none
  io.update(path, found => {
    claim if succeeds {
      found is some(contents) and only_adds(contents, result, failed, landmarks)
    }

    replaced = none
    contents = found else fail io.error(path, :missing)
    longer = extended(contents, level, failed, landmarks)
    replaced = contents
    longer
  }) catch io.Error(problem) {
    // The error doesn't say whether it came before the new file took the old one's place.
    contents = replaced else fail problem
    if surely_holds(path, contents) { fail problem }
    was = loaded(contents) else panic("only a file that loads is replaced")
    fail Unconfirmed { problem, others: failed.others_in(was.landmarks) }
  }
}

fn surely_holds(path: Path, contents: [u8]) -> Bool {
  // Reading a pipe could wait for good.
  (io.stat(path)?.kind == :file and io.read(path) == contents) catch _ { false }
}

// Whether the longer file keeps every byte of the other, and loads as the same level with just
// these landmarks added. None is left out, unless a failed save has left it there already.
spec fn only_adds(contents: [u8], longer: [u8], failed: FailedSave, landmarks: [Landmark]) -> Bool {
  contents.is_prefix_of(longer)
    and loaded(contents) is some(was)
    and loaded(longer) is some(now)
    and now.tiles == was.tiles
    and (now.columns, now.rows, now.start) == (was.columns, was.rows, was.start)
    and now.landmarks.starts_with(was.landmarks)
    and (not failed.landmarks.is_empty() or now.landmarks == was.landmarks + landmarks)
    and every landmark: Landmark {
      copies(now.landmarks, landmark) + failed.copies_left(was.landmarks, landmark)
        == copies(was.landmarks, landmark) + copies(landmarks, landmark)
    }
}

fn extended(contents: [u8], level: Level, failed: FailedSave, landmarks: [Landmark]) -> List<u8> {
  require landmarks.starts_with(failed.landmarks)
  claim if succeeds { only_adds(contents, result, failed, landmarks) }
  claim if succeeds { loaded(contents) is some(was) and was.tiles == level.tiles }

  current = loaded(contents) else fail Refusal.map_changed
  if current.tiles != level.tiles { fail Refusal.map_changed }

  missing = without(landmarks, failed.left_in(current.landmarks))
  line_end = if contents.contains("\r\n") { "\r\n" } else { "\n" }
  var added = ""
  if not contents.ends_with("\n") { added.add(line_end) }
  for landmark in missing { added.add("{map_file.landmark_line(landmark)}{line_end}") }

  var longer = copy contents
  longer.extend(added)

  // Nothing proves that the reader undoes `landmark_line`, so that's checked before each save.
  expected = Level { ..current, landmarks: current.landmarks + missing }
  if loaded(longer) != expected { fail Refusal.would_not_load }
  longer
}

// How many lines for this landmark are taken to be the save's. They're no more than it wrote, and
// none that the file had before it.
pub spec fn FailedSave.copies_left(self, in_file: [Landmark], landmark: Landmark) -> Int {
  min(copies(@landmarks, landmark), max(copies(in_file, landmark) - copies(@others, landmark), 0))
}

// Those of the save's landmarks that the file has. Its author may have edited around them since.
fn FailedSave.left_in(self, in_file: [Landmark]) -> List<Landmark> {
  claim every landmark: Landmark { copies(result, landmark) == @copies_left(in_file, landmark) }
  claim if @landmarks.is_empty() { result.is_empty() }

  absent = without(@landmarks, without(in_file, @others))
  without(@landmarks, absent)
}

// The rest of the file's landmarks. Of lines that are just alike, the last is taken for the save's.
pub fn FailedSave.others_in(self, in_file: [Landmark]) -> List<Landmark> {
  claim every landmark: Landmark {
    copies(result, landmark) == copies(in_file, landmark) - @copies_left(in_file, landmark)
  }

  claim if @landmarks.is_empty() { result == in_file }

  without(in_file.reversed(), @left_in(in_file)).reversed()
}

fn loaded(contents: [u8]) -> Level? {
  map_file.parse(try contents.utf8()) catch _ { return none }
}
