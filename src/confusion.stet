// How long confusion has to last at one place.

// `steps(n)` says that every look-alike can be ruled out by some walk of n steps, and that one
// can't by any shorter walk. So it's 0 for a place with no look-alike.
pub type Confusion = steps(Size) | endless

// Higher is worse. The worst places and the scores are both put in order by this.
pub fn Confusion.severity(self) -> Int {
  if self is :steps(steps) { steps } else { Int.max_value() }
}
