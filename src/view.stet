// What the screen shows, and what each key does.
import extra/term_ui as ui
import extra/tui { Key, Style }
import ./advice_view
import ./app { App, MapMode, Purpose }
import ./grid { Direction }
import ./layout
import ./level { Feature, Sound }
import ./map_view
import ./reloading
import ./saving
import ./walk { Step, Walk }

pub const replay_pace = 700ms

const help: List<List<(Text, Text)>> = [
  [
    ("arrows", "walk"),
    ("Page Up/Page Down", "scroll"),
    ("[ ]", "step"),
    ("r", "replay"),
    ("n", "new"),
    ("d", "drop"),
    ("m", "map"),
  ],
  [
    ("c", "confusion"),
    ("w", "worst"),
    ("l", "landmark"),
    ("a", "advice"),
    ("u", "undo"),
    ("s", "save"),
    ("f", "reload"),
    ("q", "quit"),
  ],
]

pub const landmark_choices: List<(Char, Feature)> = [
  ('1', :sound(Sound { name: "ticking clock", volume: 4 })),
  ('2', :sound(Sound { name: "wind chimes", volume: 9 })),
  ('3', :sound(Sound { name: "radio", volume: 16 })),
  ('4', :floor("a rubber mat")),
  ('5', :floor("tactile paving")),
]

table arrow_key(direction: Direction) -> Key {
  :north => :up
  :east  => :right
  :south => :down
  :west  => :left
}

// What the screen may say about Was.
type WasDisplay = no_landmark | withheld | shown(read Walk)

fn was_display(app: App) -> WasDisplay {
  if app.is_was_a_giveaway() { return :withheld }
  if app.was is some(was) { :shown(was.walk) } else { :no_landmark }
}

// This runs again after every key or timer, so the state changes only inside a handler.
pub fn show(edit app: App, map_path: Path) {
  ui.intercept_keys(_ => {
    app.notice.clear()
    false
  })

  if app.map_mode == :confusion { scores(app) }
  if app.advice is not none { return advice_view.show(edit app) }

  was = was_display(app)
  ui.with_size((_, rows) => {
    map_rows = layout.map_rows(rows, min_log_rows(app.map_mode))
    match app.map_mode {
      :hidden => {}
      :candidates => map_view.show_candidates(app.level.value, app.walk, app.shown().size, map_rows)
      :confusion => map_view.show_confusion(app.level.value, app.survey.value, app.here(), map_rows)
    }

    ui.panel(log_title(app), height: :fill, padding: (1, 0), () => walk_log(app.shown(), was))
  })

  summary(app.walk, was)
  ui.text(app.notice, style: Style { color: :cyan, bold: true })
  handle_keys(edit app, map_path)
  for line in help { layout.help_line(line) }
  if app.choosing_for is some(purpose) { landmark_menu(edit app, purpose) }
}

// The log's heading and its last step or two. The score above the confusion map takes a row from
// the screen, and it's the log that gives that up, so that both maps are drawn at the same height.
table min_log_rows(map_mode: MapMode) -> Size {
  :hidden or :candidates => 4
  :confusion             => 3
}

// These go above the map, where the menu can't cover them.
fn scores(app: App) {
  // A preview's own score is in the list.
  ui.text("{if app.suggestion() is none { "Score" } else { "Score now" }}: {app.survey.score}")
  if app.was_score() is some(score) {
    ui.text("Without the newest landmark: {score}", style: Style { dim: true })
  }
}

fn handle_keys(edit app: App, map_path: Path) {
  for direction in Direction.all {
    if ui.is_pressed(arrow_key(direction)) { app.go(direction) }
  }

  if ui.is_pressed(:char('m')) { app.toggle_map(:candidates) }
  if ui.is_pressed(:char('c')) { app.toggle_map(:confusion) }
  if ui.is_pressed(:char('l')) { app.choose_landmark() }
  if ui.is_pressed(:char('a')) { app.ask_for_advice() }
  if ui.is_pressed(:char('u')) { app.undo_landmark() }
  if ui.is_pressed(:char('r')) { app.start_replay() }
  if ui.is_pressed(:char('[')) { app.step_back() }
  if ui.is_pressed(:char(']')) {
    app.pause()
    app.step_forward()
  }

  if app.is_playing() and ui.every("replay", replay_pace) { app.step_forward() }
  if ui.is_pressed(:char('w')) { app.visit_worst() }
  if ui.is_pressed(:char('n')) { app.start_here() }
  if ui.is_pressed(:char('d')) { app.drop_at(Random.below(app.walk.descriptions.size)) }

  if ui.is_pressed(:char('s')) { saving.save_landmarks(edit app, map_path) }
  if ui.is_pressed(:char('f')) { reloading.reload_map(edit app, map_path) }
  if ui.is_pressed(:char('q')) { ui.quit() }
}

table menu_title(purpose: Purpose) -> Str {
  :adding => "Add a landmark here"
  :advice => "Find the best places for a landmark"
}

fn landmark_menu(edit app: App, purpose: Purpose) {
  ui.dialog("landmark", menu_title(purpose), () => {
    for (key, feature) in landmark_choices {
      reach = if feature is :sound(sound) {
        "heard up to {sound.volume - 1} steps away"
      } else {
        "felt underfoot"
      }

      ui.label("{key}  {feature.label().pad_end(15)} {reach}")
      if ui.is_pressed(:char(key)) {
        app.choosing_for = none
        match purpose {
          :adding => app.add_landmark(feature)
          :advice => app.start_search(feature)
        }
      }
    }

    if ui.is_pressed(:escape, help: "cancel") { app.choosing_for = none }
    ui.key_help()
  })
}

fn log_title(app: App) -> Text {
  title = if app.replay is some(replay) {
    "{if replay.is_playing { "Replaying" } else { "Paused at" }} step {replay.count - 1} of {app.walk.steps.size - 1}"
  } else {
    "Walk"
  }

  newest = app.level.landmarks.last() else return title
  "{title}, before and after adding {newest.feature.label()}"
}

fn walk_log(steps: [Step], was: WasDisplay) {
  heading = if was is :no_landmark { "Fits" } else { "Was→Fits" }
  count_width = max(heading.char_count(), candidate_counts(steps, was, 0).char_count())
  log_row("Step", heading.pad_start(count_width), "", Style { dim: true })
  ui.scroll_list("log", steps.size, follows_end: true, takes_focus: false, number => {
    step = steps[number]
    counts = candidate_counts(steps, was, number).pad_start(count_width)
    style = Style { bold: number == steps.size - 1 }
    log_row("{number} {move_name(step)}", counts, step.description, style)
  })

  // A new step is shown even if the log was scrolled up.
  if ui.has_changed("steps", "{steps.size}") { ui.scroll_to("log", steps.size - 1) }
}

fn candidate_counts(steps: [Step], was: WasDisplay, number: Size) -> Text {
  now = steps[number].candidate_count
  match was {
    :no_landmark => "{now}"
    :withheld => "?→{now}"
    :shown(earlier) => "{earlier.steps[number].candidate_count}→{now}"
  }
}

fn log_row(step: Str, counts: Str, description: Str, style: Style) {
  ui.row(gap: 2, () => {
    ui.label(step.pad_end(9), style: style)
    ui.label(counts, style: style)
    ui.text(description, style: style, width: :fill)
  })
}

fn move_name(step: Step) -> Text {
  if step.direction is some(direction) { direction.name } else { "start" }
}

fn summary(walk: Walk, was: WasDisplay) {
  if was is not :no_landmark {
    words = if was is :shown(earlier) {
      "{outcome(earlier)}. {confusion(earlier)}"
    } else {
      "hidden, since it would give away where you are. Press m to see it."
    }

    ui.label("Was: {words}", style: Style { dim: true })
    return ui.label("Now: {outcome(walk)}. {confusion(walk)}")
  }

  ui.label("You're {outcome(walk)}. {confusion(walk)}")
  if walk.steps.size == 1 {
    return ui.label("Walk with the arrow keys. Up is north.", style: Style { dim: true })
  }

  lengths = walk.steps.map(step => step.mix_up?.length else 0)
  ui.row(gap: 1, () => {
    ui.label("Confusion, step by step:", style: Style { dim: true })
    ui.sparkline(lengths, style: Style { color: :red })
  })
}

fn confusion(walk: Walk) -> Text {
  stretch = walk.longest_confusion() else return "No step has a look-alike."
  steps = if stretch.first == stretch.last {
    "step {stretch.last}"
  } else {
    "steps {stretch.first} to {stretch.last}"
  }

  "Longest confusion: {steps}."
}

fn outcome(walk: Walk) -> Text {
  steps = walk.steps_until_sure() else return "unsure among {walk.candidates.size} places"
  if steps == 0 { "sure from the start" } else { "sure after {steps.with_noun("step", "steps")}" }
}
