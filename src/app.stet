// The state of the interface, and what the designer can do to it. There are no ports here.
import parallel
import ./advice { Search, Suggestion }
import ./describe
import ./grid { Cell, Direction }
import ./level { Feature, Landmark, Level, copies, without }
import ./save_in_doubt { SaveInDoubt, others_in }
import ./score { Score }
import ./survey { Survey }
import ./walk { Descriptions, Step, Walk }

const none_alike = "No two places in this level sound alike."

pub type MapMode = hidden | candidates | confusion

// A replay shows the walk's first `count` steps.
pub data Replay { count: Size, is_playing: Bool }

// What the menu of landmarks is open for.
pub type Purpose = adding | advice

// A search for a landmark's best places, and then the list of what it found.
pub data Advice {
  search: Search,
  is_searching: Bool = true,
  last_try_time: Duration = 0s,
  selected: Size = 0,
}

// The same walk without the newest landmark. `was_level` and `was_score` are its level and score.
pub data Was {
  walk: Walk,
  // Whether it rules out any of the real walk's candidates. That's too slow to ask in every frame.
  is_telling: Bool,
}

fn Was.new(take walk: Walk, now: Walk) -> Was { Was { is_telling: is_telling(walk, now), walk } }

fn is_telling(was: Walk, now: Walk) -> Bool { not was.candidates.has_all(now.candidates.value) }

pub type App {
  pub readonly level: Frozen<Level>,
  pub readonly survey: Frozen<Survey>,
  // The level's score with fewer landmarks, by how many. These are kept until a reload, so that
  // taking a landmark away needs no second survey.
  earlier_scores: Map<Size, Score>,
  pub readonly walk: Walk,
  pub readonly was: Was?,
  pub readonly replay: Replay? = none,
  // The level's first landmarks are in its file, and this is how many.
  pub readonly saved_count: Size,
  pub readonly save_in_doubt: SaveInDoubt? = none,
  // This many of the level's landmarks weren't put down on this walk, and the rest were.
  inherited_count: Size,
  pub choosing_for: Purpose? = none,
  pub readonly advice: Advice? = none,
  pub readonly map_mode: MapMode = :hidden,
  // A message about the last key, or nothing.
  pub notice: Text = "",
  // The position in the survey's worst places that the next visit goes to.
  next_worst: Size = 0,
}
  // Nothing that's shown is out of date.
  claim identical(@walk.descriptions.value, describe.all_places(@level.value))
  claim identical(@survey.value, survey.of(@walk.descriptions.value))
  claim every cell: Cell { @walk.descriptions.has(cell) == @level.can_stand_at(cell) }
  claim every cell: Cell { @survey.confusion.has(cell) == @level.can_stand_at(cell) }
  claim survey.is_worst_first(@survey.confusion, @survey.worst)
  claim every count, score in @earlier_scores {
    count < @level.landmarks.size and score == score_of(with_first(@level.value, count))
  }
  claim @level.landmarks.is_empty() or @earlier_scores.has(@level.landmarks.size - 1)
  // The two walks that are compared differ in the newest landmark, and in nothing else.
  claim (@was is none) == @level.landmarks.is_empty()
  claim if @was is some(was) {
    was.walk.steps.size == @walk.steps.size
      and was.walk.follows(@walk)
      and (every cell: Cell { was.walk.descriptions.has(cell) == @level.can_stand_at(cell) })
      and identical(was.walk.descriptions.value, describe.all_places(was_level(@level.value)))
  }
  claim if @was is some(was) { was.is_telling == is_telling(was.walk, @walk) }
  // Advice is about the level as it is now, and a search goes on only while it has a place to try.
  claim if @advice is some(open) {
    identical(open.search.level, @level) and not (open.is_searching and open.search.is_complete())
  }
  // A replay is the beginning of the walk.
  claim if @replay is some(replay) { 1 <= replay.count < @walk.steps.size }
  // An unsaved landmark stays that way until it's saved or taken away.
  claim @saved_count <= @level.landmarks.size
  claim if @save_in_doubt is some(save) {
    @level.landmarks[@saved_count..].starts_with(save.landmarks)
  }
  claim every method except [mark_saved, undo_landmark, reload] {
    @saved_count == old @saved_count and (old @level.landmarks).is_prefix_of(@level.landmarks)
  }

pub fn App.new(take level: Level) -> App {
  claim identical(result.level.value, level) and result.unsaved_landmarks().is_empty()

  walk = Walk.new(described(level), level.start)
  App.with_walk(level, walk)
}

// An app that has just this level and this walk in it, with every landmark saved.
fn App.with_walk(take level: Level, take walk: Walk) -> App {
  proved require identical(walk.descriptions.value, describe.all_places(level))
  proved require every cell: Cell { walk.descriptions.has(cell) == level.can_stand_at(cell) }

  var earlier_scores = Map<Size, Score>()
  (found, was) = survey_and_was(level, walk, none, edit earlier_scores)
  App {
    survey: found,
    earlier_scores,
    was,
    walk,
    saved_count: level.landmarks.size,
    inherited_count: level.landmarks.size,
    level: Frozen.of(level),
  }
}

// Works out what follows from a new or changed level, given the walk in it, and adds Was's score to
// `earlier_scores`. All of that is slow, so a caller that has Was's walk already passes it in.
fn survey_and_was(
  level: Level,
  walk: Walk,
  take known_was: Walk?,
  edit earlier_scores: Map<Size, Score>,
) -> (Frozen<Survey>, Was?) {
  proved require every cell: Cell { walk.descriptions.has(cell) == level.can_stand_at(cell) }

  if level.landmarks.is_empty() { return (Frozen.of(survey.of(walk.descriptions.value)), none) }
  was_walk = known_was else walk.retraced(described(was_level(level)))
  known_score = earlier_scores.get(level.landmarks.size - 1)

  // A survey takes about half the time of loading a level, so the two are done side by side.
  (found, was_score) = parallel.both_complete(
    () => survey.of(walk.descriptions.value),
    () => known_score else survey.of(was_walk.descriptions.value).score,
  )

  earlier_scores[level.landmarks.size - 1] = was_score
  (Frozen.of(found), Was.new(was_walk, walk))
}

fn described(level: Level) -> Descriptions { Frozen.of(describe.all_places(level)) }

spec fn score_of(level: Level) -> Score { survey.of(describe.all_places(level)).score }

fn with_first(level: Level, count: Size) -> Level {
  Level { ..level, landmarks: level.landmarks.first_items(count) }
}

fn was_level(level: Level) -> Level { with_first(level, max(level.landmarks.size - 1, 0)) }

pub fn App.was_score(self) -> Score? {
  claim (result is none) == @level.landmarks.is_empty()
  claim if result is some(score) { score == score_of(was_level(@level.value)) }

  if @level.landmarks.is_empty() { none } else { @earlier_scores[@level.landmarks.size - 1] }
}

// The walk as far as the step that's on the screen.
pub fn App.shown(self) -> [Step] { @walk.steps[..(@replay?.count else @walk.steps.size)] }

// The place of the step that's on the screen.
pub fn App.here(self) -> Cell { @walk.steps[@shown().size - 1].cell }

// Places that sound alike now may not have without the newest landmark, and then Was says
// which of them is the true one. That's no secret if the designer put the landmark down on this
// very walk.
pub fn App.is_was_a_giveaway(self) -> Bool {
  @map_mode == :hidden
    and @level.landmarks.size <= @inherited_count
    and @was is some(was)
    and was.is_telling
}

// In a replay this only skips to the end, so that a stray key can't change the walk.
pub fn App.go(edit self, direction: Direction) {
  claim if old @replay is not none { identical(@walk, old @walk) }

  if @replay.take() is not none { return @notice.add("You're back at the end of your walk.") }
  if not @walk.go(direction) {
    return @notice.add("Bump. The way {direction.name} is blocked.")
  }

  if @was.take() is some(was) {
    var was_walk = was.walk
    was_walk.repeat(@walk.last())
    @was = Was.new(was_walk, @walk)
  }
}

// Shows that map, or hides it if it's the one that's showing.
pub fn App.toggle_map(edit self, mode: MapMode) {
  @map_mode = if @map_mode == mode { :hidden } else { mode }
}

fn App.start_at(edit self, cell: Cell) {
  @replay = none
  @inherited_count = @level.landmarks.size
  @walk = Walk.new(@walk.descriptions, cell)
  @was = @was.map(was => Was.new(Walk.new(was.walk.descriptions, cell), @walk))
}

// Forgets the walk, and starts another at the step that's shown.
pub fn App.start_here(edit self) {
  @start_at(@here())
  @notice = "A new walk starts here."
}

// `choice` is below the number of places.
pub fn App.drop_at(edit self, choice: Size) {
  @start_at(@walk.descriptions.keys()[choice])
  @notice = "You've been dropped somewhere."
}

// Starts a walk at the most confusing place, and at the next one down each time after that.
pub fn App.visit_worst(edit self) {
  worst = @survey.worst
  if worst.is_empty() { return @notice.add(none_alike) }

  cell = worst[@next_worst]

  // Places that sound alike can differ in how long their confusion lasts, so that would be a clue.
  @notice = match @survey.confusion[cell] {
    _ if @map_mode == :hidden =>
      "You're at the next of the worst places. Press c to see how bad it is."
    :steps(steps) =>
      "From here, no walk makes you sure in under {steps.with_noun("step", "steps")}."
    :endless => "From here, no walk ever makes you sure."
  }

  @next_worst = (@next_worst + 1) % worst.size
  @start_at(cell)
}

pub fn App.unsaved_landmarks(self) -> [Landmark] { @level.landmarks[@saved_count..] }

pub fn App.mark_in_doubt(edit self, take save: SaveInDoubt) {
  proved require save.landmarks == @unsaved_landmarks()

  @save_in_doubt = save
}

pub fn App.mark_saved(edit self) {
  @saved_count = @level.landmarks.size
  @save_in_doubt = none
}

pub fn App.choose_landmark(edit self) {
  @pause()
  @choosing_for = :adding
}

pub fn App.add_landmark(edit self, feature: Feature) {
  // It goes at the step that's shown, and changes neither the walk nor the rest of the level.
  claim identical(@level.value, Level { ..old @level.value, landmarks: @level.landmarks })
  claim @level.landmarks == old @level.landmarks + [Landmark { cell: old @here(), feature }]
  claim @walk.steps.size == old @walk.steps.size and @walk.follows(old @walk)

  @put_down(Landmark { cell: @here(), feature })
  @notice = "Added {feature.label()} here. {@replay_hint()}"
}

fn App.replay_hint(self) -> Text {
  "Press r to replay the walk{if @walk.steps.size == 1 { " once it has a step" } else { "" }}."
}

// Advice and the order of the worst places hold only for the level as it is.
fn App.prepare_to_change_level(edit self) {
  @advice = none
  @next_worst = 0
  @pause()
}

fn App.put_down(edit self, landmark: Landmark) {
  @prepare_to_change_level()
  @earlier_scores[@level.landmarks.size] = @survey.score
  @level.edit_value(level => level.landmarks.push(landmark))
  @was = none  // This frees its descriptions before the new ones are made.
  was_walk = @walk
  @walk = was_walk.retraced(described(@level.value))
  (@survey, @was) = survey_and_was(@level.value, @walk, was_walk, edit @earlier_scores)
}

pub fn App.undo_landmark(edit self) {
  claim @saved_count == old @saved_count
  claim identical(
    @level.value,
    if old @unsaved_landmarks().is_empty() {
      old @level.value
    } else {
      was_level(old @level.value)
    },
  )
  claim @walk.steps.size == old @walk.steps.size and @walk.follows(old @walk)

  newest =
    @unsaved_landmarks().last() else return @notice.add("There's no unsaved landmark to take away.")
  @notice = "Took away {newest.feature.label()}."
  @prepare_to_change_level()
  _ = @level.edit_value(level => level.landmarks.pop())
  if @save_in_doubt is some(save) {
    @save_in_doubt = save.of_oldest(@level.landmarks.size - @saved_count)
  }

  _ = @earlier_scores.swap_remove(@level.landmarks.size)
  @inherited_count = min(@inherited_count, @level.landmarks.size)
  @walk = (@was.take() else panic("a level with a landmark has a Was")).walk
  (@survey, @was) = survey_and_was(@level.value, @walk, none, edit @earlier_scores)
}

// The oldest unsaved landmark at a place where a map has nowhere to stand, and how many were put
// down after it.
pub data Stranded { landmark: Landmark, newer_count: Size }

// What became of the walk in a reloaded level.
pub type WalkChange = kept | cut_short(blocked_step: Size) | begun_anew

pub data Reloaded {
  earlier_score: Score,
  walk_change: WalkChange,
  // The saved landmarks that the file no longer has, the newest last.
  gone: List<Landmark>,
}

// Goes on in the level that the map file has now, with the same walk and unsaved landmarks.
pub fn App.reload(edit self, take in_file: Level) -> Reloaded {
  // It fails only if an unsaved landmark can't be kept, and then it changes nothing.
  claim fails
    == any landmark in old @unsaved_landmarks() { not in_file.can_stand_at(landmark.cell) }
  claim if fails { identical(self, old self) }

  // The one that it names is the oldest such, and `u` gets to it after just that many others.
  claim if fails Stranded(stranded) {
    at = @unsaved_landmarks().size - 1 - stranded.newer_count
    at >= 0
      and @unsaved_landmarks()[at] == stranded.landmark
      and not in_file.can_stand_at(stranded.landmark.cell)
      and every older in @unsaved_landmarks()[..at] { in_file.can_stand_at(older.cell) }
  }

  // No unsaved landmark is lost, moved or counted as saved.
  claim @unsaved_landmarks() == old @unsaved_landmarks()

  // What's reported as gone is all that has left the level, and nothing else.
  claim if succeeds {
    every landmark: Landmark {
      copies(result.gone, landmark)
        == max(copies(old @level.landmarks, landmark) - copies(@level.landmarks, landmark), 0)
    }
  }

  // The level is the file's, and then the unsaved landmarks. The only ones that aren't repeated are
  // those that a save in doubt left in the file.
  claim if succeeds {
    identical(@level.value, Level { ..in_file, landmarks: @level.landmarks })
      and @level.landmarks[..@saved_count] == others_in(old @save_in_doubt, in_file.landmarks)
  }

  // The walk keeps its steps up to the first that's blocked, and pauses at the one that was shown.
  claim if succeeds and in_file.can_stand_at(old @walk.steps[0].cell) {
    @walk.follows(old @walk)
      and (@walk.steps.size == old @walk.steps.size
        or not in_file.can_stand_at((old @walk).steps[@walk.steps.size].cell))
  }

  claim if succeeds {
    @shown().size == min(old @shown().size, @walk.steps.size) and not @is_playing()
  }

  claim @map_mode == old @map_mode

  if @stranded_in(in_file) is some(stranded) { fail stranded }

  // What a save in doubt has left in the file stays unsaved, since it may not have reached the
  // disk.
  var level = in_file
  level.landmarks = others_in(@save_in_doubt, level.landmarks)
  gone = without(@level.landmarks[..@saved_count], level.landmarks)
  level.landmarks.extend(@unsaved_landmarks())

  (walk, walk_change) = @walk_again(level)
  earlier_score = @survey.score
  self = @carried_into(level, walk, walk_change)
  Reloaded { earlier_score, walk_change, gone }
}

fn App.stranded_in(self, level: Level) -> Stranded? {
  unsaved = @unsaved_landmarks()
  at = try unsaved.find_where(landmark => not level.can_stand_at(landmark.cell))
  Stranded { landmark: unsaved[at], newer_count: unsaved.size - 1 - at }
}

// Takes the walk in another level as far as it goes, or begins one if its start is blocked.
fn App.walk_again(self, level: Level) -> (Walk, WalkChange) {
  descriptions = described(level)
  if not descriptions.has(@walk.steps[0].cell) {
    return (Walk.new(descriptions, level.start), :begun_anew)
  }

  walk = @walk.retraced(descriptions)
  count = walk.steps.size
  (walk, if count < @walk.steps.size { :cut_short(count) } else { :kept })
}

// The app for a reloaded level, which ends with the unsaved landmarks, and the walk in it.
fn App.carried_into(self, take level: Level, take walk: Walk, change: WalkChange) -> App {
  proved require identical(walk.descriptions.value, describe.all_places(level))
  proved require every cell: Cell { walk.descriptions.has(cell) == level.can_stand_at(cell) }
  proved require level.landmarks.ends_with(@unsaved_landmarks())

  count = @shown().size
  replay: Replay? = if count < walk.steps.size { Replay { count, is_playing: false } } else { none }
  saved_count = level.landmarks.size - @unsaved_landmarks().size
  own_count = if change is :begun_anew { 0 } else { @still_put_down(level.landmarks) }
  inherited_count = level.landmarks.size - own_count
  App {
    ..App.with_walk(level, walk),
    replay,
    saved_count,
    save_in_doubt: copy @save_in_doubt,
    inherited_count,
    map_mode: @map_mode,
  }
}

// How many of the last of these landmarks are the ones that were put down on this walk.
fn App.still_put_down(self, landmarks: [Landmark]) -> Size {
  own = @level.landmarks[@inherited_count..]
  for count in reverse 1..=own.size {
    if landmarks.ends_with(own.last_items(count)) { return count }
  }

  0
}

pub spec fn App.is_only_notified(self, earlier: App) -> Bool {
  identical(self, App { ..earlier, notice: @notice })
}

// Whether only the advice and the notice differ, so the level and the walk are as they were.
spec fn App.is_only_advised(self, earlier: App) -> Bool {
  identical(self, App { ..earlier, advice: @advice, notice: @notice })
}

pub fn App.ask_for_advice(edit self) {
  claim identical(@level, old @level) and identical(@walk, old @walk) and @here() == old @here()

  @pause()
  @map_mode = :confusion
  @choosing_for = :advice
}

pub fn App.start_search(edit self, feature: Feature) {
  claim @is_only_advised(old self)
  claim @survey.worst.is_empty() or (@advice is some(open) and open.search.feature == feature)

  if @survey.worst.is_empty() { return @notice.add(none_alike) }
  @advice = Advice { search: Search.new(@level, @survey.value, feature) }
}

pub fn App.is_searching(self) -> Bool { @advice is some(open) and open.is_searching }

pub fn App.try_next_place(edit self) {
  require @is_searching()
  claim @is_only_advised(old self)

  edit open = @advice else panic("a search is under way")
  open.search.try_next_place()
  open.is_searching = not open.search.is_complete()
  if open.search.is_complete() and open.search.best.is_empty() {
    @notice = "Adding {open.search.feature.label()} doesn't help anywhere."
    @advice = none
  }
}

pub fn App.note_try_time(edit self, time: Duration) {
  claim @is_only_advised(old self)

  if edit @advice is some(open) { open.last_try_time = time }
}

// Stops a search, which leaves its list, or else closes the list.
pub fn App.leave_advice(edit self) {
  claim @is_only_advised(old self)

  edit open = @advice else return
  if open.is_searching { open.is_searching = false } else { @advice = none }
}

// The list's selected entry, if a list is showing and has any.
pub fn App.suggestion(self) -> Suggestion? {
  open = try @advice
  if open.is_searching or open.search.best.is_empty() { return none }
  open.search.best[open.selected]
}

// The selection stops at the ends of the list.
pub fn App.move_selection(edit self, rows: Int) {
  claim @is_only_advised(old self)

  edit open = @advice else return
  if not open.is_searching and 0 <= open.selected + rows < open.search.best.size {
    open.selected += rows
  }
}

pub fn App.take_advice(edit self) {
  // The level gains just that landmark, and has the very score and map that were shown for it.
  claim if old @advice is some(open) and old @suggestion() is some(shown) {
    @level.landmarks
        == old @level.landmarks + [Landmark { cell: shown.cell, feature: open.search.feature }]
      and identical(@survey.value, shown.survey.value)
  } else {
    identical(self, old self)
  }

  claim identical(@level.value, Level { ..old @level.value, landmarks: @level.landmarks })
  claim @walk.steps.size == old @walk.steps.size and @walk.follows(old @walk)
  claim @here() == old @here()

  // Taking advice never makes the level worse, or leaves it no better.
  claim identical(self, old self) or score.is_better(@survey.score, old @survey.score)

  (some(open), some(suggestion)) = (@advice, @suggestion()) else return
  landmark = Landmark { cell: suggestion.cell, feature: open.search.feature }
  @put_down(landmark)
  @notice = "Added {landmark.feature.label()} at {landmark.cell}. {@replay_hint()}"
}

pub fn App.is_playing(self) -> Bool { @replay is some(replay) and replay.is_playing }

pub fn App.start_replay(edit self) {
  claim identical(@walk, old @walk) and @shown().size == 1

  if @walk.steps.size == 1 {
    return @notice.add("There's nothing to replay until you take a step.")
  }

  @replay = Replay { count: 1, is_playing: true }
}

pub fn App.pause(edit self) {
  if edit @replay is some(replay) { replay.is_playing = false }
}

pub fn App.step_back(edit self) {
  claim identical(@walk, old @walk) and @shown().size == max(old @shown().size - 1, 1)

  @pause()
  count = @shown().size
  if count > 1 { @replay = Replay { count: count - 1, is_playing: false } }
}

pub fn App.step_forward(edit self) {
  claim identical(@walk, old @walk)
  claim @shown().size == min(old @shown().size + 1, @walk.steps.size)

  edit replay = @replay else return
  replay.count += 1
  if replay.count == @walk.steps.size { @replay = none }
}
