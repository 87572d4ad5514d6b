// The state of the interface, and what the designer can do to it. There are no ports here.
import ./describe
import ./grid { Direction }
import ./level { Level }
import ./survey { Survey }
import ./walk { Walk }

pub type MapMode = hidden | candidates | confusion

pub type App {
  pub readonly level: Frozen<Level>,
  pub readonly survey: Frozen<Survey>,
  pub readonly walk: Walk,
  pub readonly map_mode: MapMode = :hidden,
  // A message about the last key, or nothing.
  pub notice: Text = "",
  // The position in the survey's worst places that the next visit goes to.
  next_worst: Size = 0,
}

pub fn App.new(take level: Level) -> App {
  walk = Walk.new(Frozen.of(describe.all_places(level)), level.start)
  App { level: Frozen.of(level), survey: Frozen.of(survey.of(walk.descriptions.value)), walk }
}

pub fn App.go(edit self, direction: Direction) {
  if not @walk.go(direction) { @notice = "Bump. The way {direction.name} is blocked." }
}

// Shows that map, or hides it if it's the one that's showing.
pub fn App.toggle_map(edit self, mode: MapMode) {
  @map_mode = if @map_mode == mode { :hidden } else { mode }
}

// Forgets the walk, and starts another where it ended.
pub fn App.start_here(edit self) {
  @walk = Walk.new(@walk.descriptions, @walk.last().cell)
  @notice = "A new walk starts here."
}

// `choice` is below the number of places.
pub fn App.drop_at(edit self, choice: Size) {
  @walk = Walk.new(@walk.descriptions, @walk.descriptions.keys()[choice])
  @notice = "You've been dropped somewhere."
}

// Starts a walk at the most confusing place, and at the next one down each time after that.
pub fn App.visit_worst(edit self) {
  worst = @survey.worst
  if worst.is_empty() {
    return @notice.add("No two places in this level sound alike.")
  }

  cell = worst[@next_worst]
  @notice = match @survey.confusion[cell] {
    :steps(steps) =>
      "From here, no walk makes you sure in under {steps.with_noun("step", "steps")}."
    :endless => "From here, no walk ever makes you sure."
  }

  @next_worst = (@next_worst + 1) % worst.size
  @walk = Walk.new(@walk.descriptions, cell)
}
