// Why the numbers that are shown beside a walk say no more than its descriptions do. Only proofs
// use this.
part of walk

// Whether two walks in one level made the same moves and were told the same words.
pub spec fn Walk.sounds_like(self, other: Walk) -> Bool {
  identical(@descriptions, other.descriptions)
    and @steps.size == other.steps.size
    and every i in 0..@steps.size {
      @steps[i].direction == other.steps[i].direction
        and @steps[i].description == other.steps[i].description
    }
}

spec fn mix_up_length(step: Step) -> Int { step.mix_up?.length else 0 }

pub proof fn numbers_give_nothing_away(a: Walk, b: Walk) {
  require a.sounds_like(b)

  claim every i in 0..a.steps.size {
    a.steps[i].candidate_count == b.steps[i].candidate_count
      and mix_up_length(a.steps[i]) == mix_up_length(b.steps[i])
  }

  claim a.candidates.size == b.candidates.size and a.steps_until_sure() == b.steps_until_sure()
  claim if a.longest_confusion() returns mine and b.longest_confusion() returns hers {
    mine?.first == hers?.first and mine?.last == hers?.last
  }

  prove every i in 0..a.steps.size { a.steps[i].candidate_count == b.steps[i].candidate_count } by {
    as_many_fit(a, b, i + 1)
  }

  prove every i in 0..a.steps.size { mix_up_length(a.steps[i]) == mix_up_length(b.steps[i]) } by {
    // Neither is longer than the other.
    mix_up_is_no_longer(a, b, i)
    mix_up_is_no_longer(b, a, i)
  }
}

proof fn the_same_places_fit(a: Walk, b: Walk, count: Int, cell: Cell) {
  require a.sounds_like(b), 0 <= count <= a.steps.size
  claim fits(a.descriptions.value, a.steps[..count], cell)
    == fits(a.descriptions.value, b.steps[..count], cell)
  decreases count

  if count > 0
      and a.steps[count - 1].direction is some(direction)
      and cell.next(opposite(direction)) is some(previous) {
    the_same_places_fit(a, b, count - 1, previous)
  }
}

proof fn as_many_fit(a: Walk, b: Walk, count: Int) {
  require a.sounds_like(b), 0 <= count <= a.steps.size
  claim count_fitting(a.descriptions.value, a.steps[..count])
    == count_fitting(a.descriptions.value, b.steps[..count])

  prove every cell: Cell {
    fits(a.descriptions.value, a.steps[..count], cell)
      == fits(a.descriptions.value, b.steps[..count], cell)
  } by {
    the_same_places_fit(a, b, count, cell)
  }
}

// A twin of one walker is a twin of the other too, unless it's that other walker. Then the first is
// hers.
proof fn twins_are_shared(a: Walk, b: Walk, last: Int, twin: Cell) {
  require a.sounds_like(b), 0 <= last < a.steps.size
  claim matched(a.descriptions.value, a.steps[..last + 1], twin) <= matched(
    a.descriptions.value,
    b.steps[..last + 1],
    if twin == b.steps[last].cell { a.steps[last].cell } else { twin },
  )
  decreases last

  if last > 0
      and a.steps[last].direction is some(direction)
      and twin.next(opposite(direction)) is some(previous) {
    twins_are_shared(a, b, last - 1, previous)
  }
}

proof fn mix_up_is_no_longer(a: Walk, b: Walk, last: Int) {
  require a.sounds_like(b), 0 <= last < a.steps.size
  claim mix_up_length(a.steps[last]) <= mix_up_length(b.steps[last])

  if a.steps[last].mix_up is some(mix_up) { twins_are_shared(a, b, last, mix_up.twin) }
}
