// The state of the interface, and what the designer can do to it. There are no ports here.
import ./describe
import ./grid { Direction }
import ./level { Level }
import ./walk { Walk }

pub type MapMode = hidden | candidates

pub type App {
  pub readonly level: Frozen<Level>,
  pub readonly walk: Walk,
  pub readonly map_mode: MapMode = :hidden,
  // A message about the last key, or nothing.
  pub notice: Text = "",
}

pub fn App.new(take level: Level) -> App {
  walk = Walk.new(Frozen.of(describe.all_places(level)), level.start)
  App { level: Frozen.of(level), walk }
}

pub fn App.go(edit self, direction: Direction) {
  if not @walk.go(direction) { @notice = "Bump. The way {direction.name} is blocked." }
}

// Shows that map, or hides it if it's the one that's showing.
pub fn App.toggle_map(edit self, mode: MapMode) {
  @map_mode = if @map_mode == mode { :hidden } else { mode }
}

// Forgets the walk, and starts another where it ended.
pub fn App.start_here(edit self) {
  @walk = Walk.new(@walk.descriptions, @walk.last().cell)
  @notice = "A new walk starts here."
}

// `choice` is below the number of places.
pub fn App.drop_at(edit self, choice: Size) {
  @walk = Walk.new(@walk.descriptions, @walk.descriptions.keys()[choice])
  @notice = "You've been dropped somewhere."
}
