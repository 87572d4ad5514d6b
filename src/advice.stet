// Finds the places where one more landmark would help most.
//
// Each place is tried by surveying the whole level again with the landmark there, as adding it
// would. That can take hours on a large level, so a search goes one place at a time.
import ./describe
import ./grid { Cell }
import ./level { Feature, Landmark, Level }
import ./score { Score }
import ./survey { Survey }

pub const max_listed = 5

// A place for the landmark, and the survey that the level would have with it there.
pub data Suggestion { cell: Cell, survey: Frozen<Survey> }

pub type Search {
  pub readonly level: Frozen<Level>,
  pub readonly feature: Feature,
  // The level's score as it is.
  to_beat: Score,
  // The places in the order that they're tried.
  pub readonly places: Frozen<List<Cell>>,
  pub readonly tried_count: Size = 0,
  pub readonly best: List<Suggestion> = [],
}
  claim @to_beat == survey.of(describe.all_places(@level.value)).score
  // Every place where the walker can stand gets one try.
  claim every cell: Cell { @places.has(cell) == @level.can_stand_at(cell) }
  claim @places.all_distinct(cell => cell) and @tried_count <= @places.size
  // What's listed has been tried, is true, and helps.
  claim every listed in @best {
    @places.value[..@tried_count].has(listed.cell)
      and identical(listed.survey.value, survey_with(@level.value, listed.cell, @feature))
      and score.is_better(listed.survey.score, @to_beat)
  }
  claim @best.size <= 5 and is_best_first(@best)
  // A place that was tried and left out doesn't help, or is behind all of a full list.
  claim every cell in @places.value[..@tried_count] {
    is_accounted_for(@best, @to_beat, cell, survey_with(@level.value, cell, @feature).score)
  }

// Ties go to the lower row, and then the lower column.
spec fn goes_before(cell: Cell, its_score: Score, other: Cell, other_score: Score) -> Bool {
  score.is_better(its_score, other_score)
    or (its_score == other_score
      and (cell.row < other.row or (cell.row == other.row and cell.column < other.column)))
}

spec fn is_best_first(best: [Suggestion]) -> Bool {
  every later in 0..best.size {
    every sooner in 0..later {
      goes_before(
        best[sooner].cell,
        best[sooner].survey.score,
        best[later].cell,
        best[later].survey.score,
      )
    }
  }
}

spec fn is_accounted_for(best: [Suggestion], to_beat: Score, cell: Cell, its_score: Score) -> Bool {
  (any listed in best { listed.cell == cell })
    or not score.is_better(its_score, to_beat)
    or (best.size == 5 and every listed in best {
      goes_before(listed.cell, listed.survey.score, cell, its_score)
    })
}

spec fn is_full_of_better(best: [Suggestion], cell: Cell, its_score: Score) -> Bool {
  best.size == 5 and every listed in best {
    goes_before(listed.cell, listed.survey.score, cell, its_score)
  }
}

spec fn is_listed_or_beaten(best: [Suggestion], cell: Cell, its_score: Score) -> Bool {
  (any listed in best { listed.cell == cell }) or is_full_of_better(best, cell, its_score)
}

fn survey_of(level: Level) -> Survey { survey.of(describe.all_places(level)) }

fn survey_with(level: Level, cell: Cell, feature: Feature) -> Survey {
  survey_of(Level { ..level, landmarks: level.landmarks + [Landmark { cell, feature }] })
}

// `current` is the level's survey as it is.
pub fn Search.new(level: Frozen<Level>, current: Survey, feature: Feature) -> Search {
  proved require identical(current, survey.of(describe.all_places(level.value)))
  proved require every cell: Cell { current.confusion.has(cell) == level.can_stand_at(cell) }
  proved require survey.is_worst_first(current.confusion, current.worst)
  claim identical(result.level, level) and result.feature == feature and result.tried_count == 0

  // It begins with the worst places.
  claim result.places.starts_with(current.worst)

  others = current.confusion.keys().filter(cell => current.confusion[cell] == :steps(0))
  Search { level, feature, to_beat: current.score, places: Frozen.of(current.worst + others) }
}

pub fn Search.is_complete(self) -> Bool {
  // After a full search, no better place has been missed anywhere in the level.
  claim every cell: Cell {
    if result and @level.can_stand_at(cell) {
      is_accounted_for(@best, @to_beat, cell, survey_with(@level.value, cell, @feature).score)
    }
  }

  @tried_count == @places.size
}

pub fn Search.try_next_place(edit self) {
  require not @is_complete()
  claim identical(self, Search { ..old self, tried_count: old @tried_count + 1, best: @best })

  cell = @places.value[@tried_count]
  found = survey_with(@level.value, cell, @feature)
  if found.score.rank() < @to_beat.rank() {
    shortlist(edit @best, Suggestion { cell, survey: Frozen.of(found) })
  }

  @tried_count += 1
}

fn shortlist(edit best: List<Suggestion>, take suggestion: Suggestion) {
  proved require best.size <= 5 and is_best_first(best)
  proved require every listed in best { listed.cell != suggestion.cell }
  claim best.size <= 5 and is_best_first(best)
  claim every listed in best {
    identical(listed, suggestion) or any earlier in old best { identical(listed, earlier) }
  }

  // Whatever is left out, new or not, is behind all of a full list.
  claim is_listed_or_beaten(best, suggestion.cell, suggestion.survey.score)
  claim every earlier in old best {
    is_listed_or_beaten(best, earlier.cell, earlier.survey.score)
  }

  claim every cell: Cell, its_score: Score {
    if is_full_of_better(old best, cell, its_score) { is_full_of_better(best, cell, its_score) }
  }

  position = best.find_where(listed => suggestion.rank() < listed.rank()) else best.size
  best.insert(position, suggestion)
  best.truncate(max_listed)
}

fn Suggestion.rank(self) -> (score.Rank, Size, Size) {
  (@survey.score.rank(), @cell.row, @cell.column)
}
