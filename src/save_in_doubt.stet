// A save in doubt has failed, but so late that it may have reached the map file all the same. Its
// landmarks stay unsaved, so the next save or reload has to know its lines from the others.
import io
import ./level { Landmark, copies, in_common, without }

// Saving fails with this, and the app keeps it until a save works or its landmarks are taken away.
pub data SaveInDoubt {
  problem: io.Error,
  // The landmarks that were being saved, the oldest first.
  landmarks: List<Landmark>,
  // The ones that the file had besides.
  others: List<Landmark>,
} where not landmarks.is_empty()

// What's still in doubt once only the oldest `count` unsaved landmarks are left.
pub fn SaveInDoubt.of_oldest(self, count: Size) -> SaveInDoubt? {
  if count == 0 { return none }
  SaveInDoubt { ..self, landmarks: @landmarks.first_items(count) }
}

// How many lines for this landmark are taken to be the save's. They're no more than it wrote, and
// none that the file had before it.
pub spec fn copies_left(in_doubt: SaveInDoubt?, in_file: [Landmark], landmark: Landmark) -> Int {
  save = in_doubt else return 0
  min(
    copies(save.landmarks, landmark),
    max(copies(in_file, landmark) - copies(save.others, landmark), 0),
  )
}

// Those of the save's landmarks that the file has. Its author may have edited around them since, so
// they're looked for among all that the file has gained, wherever those are.
pub fn left_in(in_doubt: SaveInDoubt?, in_file: [Landmark]) -> List<Landmark> {
  claim every landmark: Landmark {
    copies(result, landmark) == copies_left(in_doubt, in_file, landmark)
  }

  claim if in_doubt is none { result.is_empty() }

  save = in_doubt else return []
  gained = without(in_file, save.others)
  in_common(save.landmarks, gained)
}

// The rest of the file's landmarks. Of lines that are just alike, the last is taken for the save's.
pub fn others_in(in_doubt: SaveInDoubt?, in_file: [Landmark]) -> List<Landmark> {
  claim every landmark: Landmark {
    copies(result, landmark) == copies(in_file, landmark) - copies_left(in_doubt, in_file, landmark)
  }

  claim if in_doubt is none { result == in_file }

  without(in_file.reversed(), left_in(in_doubt, in_file)).reversed()
}
