// Adds landmarks to the end of a map file, and leaves the rest as its author wrote it.
import io
import ./level { Landmark, Level }
import ./map_file

pub table Refusal | reason: Str {
  // The landmarks' places may mean something else now.
  map_changed     | "the map in the file has changed since it was loaded"
  would_not_load  | "the landmarks wouldn't load again as they are"
}

// A save that failed at its very end has written its `landmarks` all the same, after the
// `saved_count` that were known to be in the file. There are none if no such save is in doubt.
pub data FailedSave { saved_count: Size = 0, landmarks: List<Landmark> = [] }

// A save has failed, but it may have reached the file. After any other failure, it hasn't.
pub data Unconfirmed { problem: io.Error }

// The file is read again, since its author may have it open in an editor too.
pub fn save(path: Path, level: Level, failed: FailedSave, landmarks: [Landmark]) {
  var replaced: List<u8>? = none
  io.update(path, found => {
    claim if succeeds {
      found is some(contents) and only_adds(contents, result, failed, landmarks)
    }

    replaced = none
    contents = found else fail io.error(path, :missing)
    longer = extended(contents, level, failed, landmarks)
    replaced = contents
    longer
  }) catch io.Error(problem) {
    // The error doesn't say whether it came before the new file took the old one's place.
    contents = replaced else fail problem
    if surely_holds(path, contents) { fail problem }
    fail Unconfirmed { problem }
  }
}

fn surely_holds(path: Path, contents: [u8]) -> Bool {
  // Reading a pipe could wait for good.
  (io.stat(path)?.kind == :file and io.read(path) == contents) catch _ { false }
}

// Whether the longer file keeps every byte of the other, and loads as the same level with just
// these landmarks added. Only those of a failed save may have been there already, and none of the
// saved ones can stand in for them.
spec fn only_adds(contents: [u8], longer: [u8], failed: FailedSave, landmarks: [Landmark]) -> Bool {
  contents.is_prefix_of(longer)
    and loaded(contents) is some(was)
    and loaded(longer) is some(now)
    and now.tiles == was.tiles
    and (now.columns, now.rows, now.start) == (was.columns, was.rows, was.start)
    and now.landmarks.starts_with(was.landmarks)
    and now.landmarks.ends_with(landmarks)
    and max(min(failed.saved_count, was.landmarks.size), was.landmarks.size - failed.landmarks.size)
      <= now.landmarks.size - landmarks.size
      <= was.landmarks.size
}

fn extended(contents: [u8], level: Level, failed: FailedSave, landmarks: [Landmark]) -> List<u8> {
  require landmarks.starts_with(failed.landmarks)
  claim if succeeds { only_adds(contents, result, failed, landmarks) }
  claim if succeeds { loaded(contents) is some(was) and was.tiles == level.tiles }

  current = loaded(contents) else fail Refusal.map_changed
  if current.tiles != level.tiles { fail Refusal.map_changed }

  missing = landmarks[failed.already_written(current.landmarks)..]
  line_end = if contents.contains("\r\n") { "\r\n" } else { "\n" }
  var added = ""
  if not contents.ends_with("\n") { added.add(line_end) }
  for landmark in missing { added.add("{map_file.landmark_line(landmark)}{line_end}") }

  var longer = copy contents
  longer.extend(added)

  // Nothing proves that the reader undoes `landmark_line`, so that's checked before each save.
  expected = Level { ..current, landmarks: current.landmarks + missing }
  if loaded(longer) != expected { fail Refusal.would_not_load }
  longer
}

// How many of its first landmarks the file ends with, beyond the saved ones.
pub fn FailedSave.already_written(self, in_file: [Landmark]) -> Size {
  claim result <= @landmarks.size and in_file.ends_with(@landmarks[..result])
  claim result == 0 or @saved_count + result <= in_file.size

  for count in reverse 1..=min(@landmarks.size, in_file.size - @saved_count) {
    if in_file.ends_with(@landmarks[..count]) { return count }
  }

  0
}

fn loaded(contents: [u8]) -> Level? {
  map_file.parse(try contents.utf8()) catch _ { return none }
}
