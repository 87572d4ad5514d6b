// Sums up a confusion map in three figures, so that two levels can be compared.
import ./confusion { Confusion }
import ./grid { Cell }

// With no look-alikes, all three are 0.
pub data Score {
  worst: Confusion,
  // How many places have a look-alike that lasts that long.
  worst_count: Size,
  // How many places have a look-alike at all.
  alike_count: Size,
}

pub Score is Shown {
  fn text(self) -> Text {
    if @alike_count == 0 { return "no look-alikes" }
    worst = if @worst is :steps(steps) { steps.with_noun("step", "steps") } else { "never" }
    places = @worst_count.with_noun("place", "places")
    "worst {worst} at {places}, {@alike_count.with_commas()} with a look-alike"
  }
}

pub fn of(confusion: Map<Cell, Confusion>) -> Score {
  claim is_score_of(confusion.values(), result)

  alike = confusion.values().filter(found => found != :steps(0))
  worst = alike.max_by(found => found.severity()) else :steps(0)
  Score { worst, worst_count: alike.count(found => found == worst), alike_count: alike.size }
}

pub spec fn is_score_of(places: [Confusion], score: Score) -> Bool {
  score.alike_count == places.count(found => found != :steps(0))
    and if score.alike_count == 0 {
      score.worst == :steps(0) and score.worst_count == 0
    } else {
      places.has(score.worst)
        and (every found in places { not lasts_longer(found, score.worst) })
        and score.worst_count == places.count(found => found == score.worst)
    }
}

// Lower is better.
pub type Rank = (Int, Size, Size)

pub fn Score.rank(self) -> Rank { (@worst.severity(), @worst_count, @alike_count) }

// Scores are compared a figure at a time, in order.
pub spec fn is_better(a: Score, b: Score) -> Bool {
  if a.worst != b.worst { return lasts_longer(b.worst, a.worst) }
  if a.worst_count != b.worst_count { return a.worst_count < b.worst_count }
  a.alike_count < b.alike_count
}

spec fn lasts_longer(a: Confusion, b: Confusion) -> Bool {
  match (a, b) {
    (_, :endless) => false
    (:endless, _) => true
    (:steps(first), :steps(second)) => first > second
  }
}
