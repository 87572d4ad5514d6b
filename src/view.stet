// What the screen shows, and what each key does.
import extra/term_ui as ui
import extra/tui { Key, Style }
import ./app { App }
import ./grid { Direction }
import ./map_view
import ./walk { Step, Walk }

// The map leaves room for its own border and for the last step or two of the log.
const rows_beside_map = 8

table arrow_key(direction: Direction) -> Key {
  :north => :up
  :east  => :right
  :south => :down
  :west  => :left
}

// This runs again after every key or timer, so the state changes only inside a handler.
pub fn show(edit app: App) {
  ui.intercept_keys(_ => {
    app.notice.clear()
    false
  })

  ui.with_size((_, rows) => {
    map_rows = max(rows - rows_beside_map, 3)
    match app.map_mode {
      :hidden => {}
      :candidates => map_view.show_candidates(app.level.value, app.walk, map_rows)
      :confusion =>
        map_view.show_confusion(app.level.value, app.survey.value, app.walk.last().cell, map_rows)
    }

    ui.panel("Walk", height: :fill, padding: (1, 0), () => walk_log(app.walk))
  })

  summary(app)
  ui.label(app.notice, style: Style { color: :cyan, bold: true })
  handle_keys(edit app)
  ui.key_help()
}

fn handle_keys(edit app: App) {
  for direction in Direction.all {
    if ui.is_pressed(arrow_key(direction)) { app.go(direction) }
  }

  if ui.is_pressed(:char('m'), help: "map") { app.toggle_map(:candidates) }
  if ui.is_pressed(:char('c'), help: "confusion") { app.toggle_map(:confusion) }
  if ui.is_pressed(:char('w'), help: "worst place") { app.visit_worst() }
  if ui.is_pressed(:char('n'), help: "new walk") { app.start_here() }
  if ui.is_pressed(:char('d'), help: "drop me") {
    app.drop_at(Random.below(app.walk.descriptions.size))
  }

  if ui.is_pressed(:char('q'), help: "quit") { ui.quit() }
}

fn walk_log(walk: Walk) {
  log_row("Step", "Fits", "", Style { dim: true })
  ui.scroll_list("log", walk.steps.size, follows_end: true, takes_focus: false, number => {
    step = walk.steps[number]
    style = Style { bold: number == walk.steps.size - 1 }
    log_row("{number} {move_name(step)}", "{step.candidate_count}", step.description, style)
  })
}

fn log_row(step: Str, fits: Str, description: Str, style: Style) {
  ui.row(gap: 1, () => {
    ui.label(step, style: style, width: :fixed(10))
    ui.label(fits, style: style, align: :right, width: :fixed(7))
    ui.text(description, style: style, width: :fill)
  })
}

fn move_name(step: Step) -> Text {
  if step.direction is some(direction) { direction.name } else { "start" }
}

fn summary(app: App) {
  ui.label("You're {outcome(app.walk)}. {confusion(app.walk)}")
  if app.walk.steps.size == 1 {
    return ui.label("Walk with the arrow keys. Up is north.", style: Style { dim: true })
  }

  ui.row(gap: 1, () => {
    ui.label("Confusion, step by step:", style: Style { dim: true })
    ui.sparkline(app.walk.steps.map(step => step.mix_up?.length else 0), style: Style {
      color: :red,
    })
  })
}

fn confusion(walk: Walk) -> Text {
  stretch = walk.longest_confusion() else return "No step has a look-alike."
  steps = if stretch.first == stretch.last {
    "step {stretch.last}"
  } else {
    "steps {stretch.first} to {stretch.last}"
  }

  "Longest confusion: {steps}."
}

fn outcome(walk: Walk) -> Text {
  steps = walk.steps_until_sure() else return "unsure among {walk.candidates.size} places"
  if steps == 0 { "sure from the start" } else { "sure after {steps.with_noun("step", "steps")}" }
}
