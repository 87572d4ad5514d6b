// Adds landmarks to the end of a map file, and leaves the rest as its author wrote it.
import io
import ./level { Landmark, Level }
import ./map_file

pub table Refusal | reason: Str {
  // The landmarks' places may mean something else now.
  map_changed     | "the map in the file has changed since it was loaded"
  would_not_load  | "the landmarks wouldn't load again as they are"
}

// The file is read again, since its author may have it open in an editor too.
pub fn save(path: Path, level: Level, landmarks: [Landmark]) {
  io.update(path, found => {
    claim if succeeds {
      found is some(contents) and only_adds(contents, result, landmarks)
    }

    contents = found else fail io.error(path, :missing)
    extended(contents, level, landmarks)
  })
}

// Whether the longer file keeps every byte of the other, and loads as the same level with just
// these landmarks added.
spec fn only_adds(contents: [u8], longer: [u8], landmarks: [Landmark]) -> Bool {
  contents.is_prefix_of(longer)
    and loaded(contents) is some(was)
    and loaded(longer) is some(now)
    and now.tiles == was.tiles
    and (now.columns, now.rows, now.start) == (was.columns, was.rows, was.start)
    and now.landmarks == was.landmarks + landmarks
}

fn extended(contents: [u8], level: Level, landmarks: [Landmark]) -> List<u8> {
  claim if succeeds { only_adds(contents, result, landmarks) }
  claim if succeeds { loaded(contents) is some(was) and was.tiles == level.tiles }

  current = loaded(contents) else fail Refusal.map_changed
  if current.tiles != level.tiles { fail Refusal.map_changed }

  line_end = if contents.contains("\r\n") { "\r\n" } else { "\n" }
  var added = ""
  if not contents.ends_with("\n") { added.add(line_end) }
  for landmark in landmarks { added.add("{map_file.landmark_line(landmark)}{line_end}") }

  var longer = copy contents
  longer.extend(added)

  // Nothing proves that the reader undoes `landmark_line`, so that's checked before each save.
  expected = Level { ..current, landmarks: current.landmarks + landmarks }
  if loaded(longer) != expected { fail Refusal.would_not_load }
  longer
}

fn loaded(contents: [u8]) -> Level? {
  map_file.parse(try contents.utf8()) catch _ { return none }
}
