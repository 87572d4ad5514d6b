// Adds landmarks to the end of a map file, and leaves the rest as its author wrote it.
import io
import ./level { Landmark, Level }
import ./map_file

pub type MapChanged {}

// The file is read again, since its author may have it open in an editor too.
pub fn save(path: Path, level: Level, landmarks: [Landmark]) {
  io.update(path, found => {
    contents = found else fail io.error(path, :missing)
    extended(contents, level, landmarks) else fail MapChanged {}
  })
}

// Returns none if the file no longer has this level's tiles, so that the landmarks' places may mean
// something else.
fn extended(contents: [u8], level: Level, landmarks: [Landmark]) -> List<u8>? {
  // Whatever the file held is kept, byte for byte.
  claim if result is some(longer) {
    longer.size >= contents.size and longer[..contents.size] == contents
  }

  text = try contents.utf8()
  current = map_file.parse(text) catch _ { return none }
  if current.tiles != level.tiles { return none }

  line_end = if text.contains("\r\n") { "\r\n" } else { "\n" }
  var added = ""
  if not text.ends_with("\n") { added.add(line_end) }
  for landmark in landmarks { added.add("{map_file.landmark_line(landmark)}{line_end}") }

  var longer = copy contents
  longer.extend(added)
  longer
}
