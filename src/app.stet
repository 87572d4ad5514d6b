// The state of the interface, and what the designer can do to it. There are no ports here.
import ./describe
import ./grid { Cell, Direction }
import ./level { Feature, Landmark, Level }
import ./survey { Survey }
import ./walk { Descriptions, Walk }

pub type MapMode = hidden | candidates | confusion

// `walk` is the beginning of the app's walk, and is always shorter than that.
pub data Replay { walk: Walk, is_playing: Bool }

pub type App {
  pub readonly level: Frozen<Level>,
  pub readonly survey: Frozen<Survey>,
  pub readonly walk: Walk,
  // The same walk without the newest landmark, if there's a landmark.
  pub readonly before: Walk?,
  pub readonly replay: Replay? = none,
  // The level's first landmarks are in its file, and this is how many.
  saved_count: Size,
  // This many of the level's landmarks were there before the walk began.
  inherited_count: Size,
  pub is_choosing_landmark: Bool = false,
  pub readonly map_mode: MapMode = :hidden,
  // A message about the last key, or nothing.
  pub notice: Text = "",
  // The position in the survey's worst places that the next visit goes to.
  next_worst: Size = 0,
}

pub fn App.new(take level: Level) -> App {
  walk = Walk.new(described(level), level.start)
  App {
    survey: Frozen.of(survey.of(walk.descriptions.value)),
    before: without_newest_landmark(level, walk),
    walk,
    saved_count: level.landmarks.size,
    inherited_count: level.landmarks.size,
    level: Frozen.of(level),
  }
}

fn described(level: Level) -> Descriptions { Frozen.of(describe.all_places(level)) }

fn without_newest_landmark(level: Level, walk: Walk) -> Walk? {
  if level.landmarks.is_empty() { return none }
  earlier = Level { ..level, landmarks: level.landmarks[..level.landmarks.size - 1] }
  walk.retraced(described(earlier), walk.steps.size)
}

// The walk as far as the step that's on the screen.
pub fn App.shown(self) -> read Walk {
  if @replay is some(replay) { replay.walk } else { @walk }
}

// Places that sound alike now may not have without the newest landmark, and then `before` says
// which of them is the true one. That's no secret if the designer put the landmark down on this
// very walk.
pub fn App.is_before_a_giveaway(self) -> Bool {
  @map_mode == :hidden
    and @level.landmarks.size <= @inherited_count
    and @before is some(before)
    and not before.candidates.has_all(@walk.candidates.value)
}

// In a replay this only skips to the end, so that a stray key can't change the walk.
pub fn App.go(edit self, direction: Direction) {
  if @replay.take() is not none { return @notice.add("You're back at the end of your walk.") }
  if not @walk.go(direction) {
    return @notice.add("Bump. The way {direction.name} is blocked.")
  }

  if edit @before is some(before) { before.repeat(@walk.last()) }
}

// Shows that map, or hides it if it's the one that's showing.
pub fn App.toggle_map(edit self, mode: MapMode) {
  @map_mode = if @map_mode == mode { :hidden } else { mode }
}

fn App.start_at(edit self, cell: Cell) {
  @replay = none
  @inherited_count = @level.landmarks.size
  @walk = Walk.new(@walk.descriptions, cell)
  @before = @before.map(before => Walk.new(before.descriptions, cell))
}

// Forgets the walk, and starts another at the step that's shown.
pub fn App.start_here(edit self) {
  @start_at(@shown().last().cell)
  @notice = "A new walk starts here."
}

// `choice` is below the number of places.
pub fn App.drop_at(edit self, choice: Size) {
  @start_at(@walk.descriptions.keys()[choice])
  @notice = "You've been dropped somewhere."
}

// Starts a walk at the most confusing place, and at the next one down each time after that.
pub fn App.visit_worst(edit self) {
  worst = @survey.worst
  if worst.is_empty() {
    return @notice.add("No two places in this level sound alike.")
  }

  cell = worst[@next_worst]

  // Places that sound alike can differ in how long their confusion lasts, so that would be a clue.
  @notice = match @survey.confusion[cell] {
    _ if @map_mode == :hidden =>
      "You're at the next of the worst places. Press c to see how bad it is."
    :steps(steps) =>
      "From here, no walk makes you sure in under {steps.with_noun("step", "steps")}."
    :endless => "From here, no walk ever makes you sure."
  }

  @next_worst = (@next_worst + 1) % worst.size
  @start_at(cell)
}

pub fn App.unsaved_landmarks(self) -> [Landmark] { @level.landmarks[@saved_count..] }

pub fn App.mark_saved(edit self) {
  @notice = "Saved {@unsaved_landmarks().size.with_noun("landmark", "landmarks")} in the map file."
  @saved_count = @level.landmarks.size
}

pub fn App.choose_landmark(edit self) {
  @pause()
  @is_choosing_landmark = true
}

pub fn App.add_landmark(edit self, feature: Feature) {
  landmark = Landmark { cell: @shown().last().cell, feature }
  @level.edit_value(level => level.landmarks.push(landmark))
  @before = @walk
  @adopt(@walk.retraced(described(@level.value), @walk.steps.size))
  @notice = "Added {feature.label()} here. Press r to replay the walk."
}

pub fn App.undo_landmark(edit self) {
  newest =
    @unsaved_landmarks().last() else return @notice.add("There's no unsaved landmark to take away.")
  @notice = "Took away {newest.feature.label()}."
  _ = @level.edit_value(level => level.landmarks.pop())
  @inherited_count = min(@inherited_count, @level.landmarks.size)
  @adopt(@before else panic("a level with a landmark has a walk without it"))
  @before = without_newest_landmark(@level.value, @walk)
}

// Switches to a walk whose descriptions have changed.
fn App.adopt(edit self, take walk: Walk) {
  @survey = Frozen.of(survey.of(walk.descriptions.value))
  @next_worst = 0
  @walk = walk
  if @replay is some(replay) { @rewind(replay.walk.steps.size, is_playing: false) }
}

pub fn App.is_playing(self) -> Bool { @replay is some(replay) and replay.is_playing }

pub fn App.start_replay(edit self) {
  if @walk.steps.size == 1 {
    return @notice.add("There's nothing to replay until you take a step.")
  }

  @rewind(1, is_playing: true)
}

pub fn App.pause(edit self) {
  if edit @replay is some(replay) { replay.is_playing = false }
}

pub fn App.step_back(edit self) {
  @pause()
  count = @shown().steps.size
  if count > 1 { @rewind(count - 1, is_playing: false) }
}

pub fn App.step_forward(edit self) {
  edit replay = @replay else return
  replay.walk.repeat(@walk.steps[replay.walk.steps.size])
  if replay.walk.steps.size == @walk.steps.size { @replay = none }
}

// Shows just the walk's first `count` steps.
fn App.rewind(edit self, count: Size, is_playing: Bool) {
  @replay = Replay { walk: @walk.retraced(@walk.descriptions, count), is_playing }
}
