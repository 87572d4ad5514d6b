// The screen while advice is being searched for or listed, and the few keys that work there.
import extra/term_ui as ui
import extra/tui { Style }
import ./advice { Search, max_listed }
import ./app { App }
import ./layout
import ./map_view

pub fn show(edit app: App) {
  claim never uses files

  handle_keys(edit app)
  advice = app.advice else return
  suggestion = app.suggestion()
  ui.with_size((_, rows) => {
    map_rows = layout.map_rows(rows, max_listed)
    survey = suggestion?.survey else app.survey
    map_view.show_confusion(app.level.value, survey.value, app.here(), map_rows, suggestion?.cell)
    if advice.is_searching { progress(advice.search) } else { list(advice.search, advice.selected) }
  })

  if suggestion is not none {
    layout.help_line([
      ("Up/Down", "preview another place"),
      ("Enter", "add it at {map_view.proposal.text}"),
      ("Escape", "close"),
      ("q", "quit"),
    ])
  } else {
    layout.help_line([
      ("Escape", if advice.is_searching { "stop" } else { "close" }),
      ("q", "quit"),
    ])
  }
}

fn handle_keys(edit app: App) {
  if ui.is_pressed(:up) { app.move_selection(-1) }
  if ui.is_pressed(:down) { app.move_selection(1) }
  if ui.is_pressed(:enter) { app.take_advice() }
  if ui.is_pressed(:escape) { app.leave_advice() }
  if ui.is_pressed(:char('q')) { ui.quit() }
  if app.is_searching() { keep_searching(edit app) }
}

// One try takes as long as adding a landmark, so keys are read after each.
fn keep_searching(edit app: App) {
  // If Escape and another key are pressed during one try, they're read together as Alt and that
  // key.
  ui.on_event(event => {
    :key(key, :alt) = event else return false
    app.leave_advice()
    if key == :char('q') { ui.quit() }
    true
  })

  advice = app.advice else return
  if advice.is_searching
      and ui.after("try {advice.search.tried_count}", pace(advice.last_try_time)) {
    started = Clock.monotonic()
    app.try_next_place()
    app.note_try_time(Clock.monotonic() - started)
  }
}

// How long after one try began the next should begin. A timer that's due goes ahead of the keys,
// and Escape takes 50 ms to recognize, so without a gap it would wait for two more tries.
fn pace(try_time: Duration) -> Duration {
  if try_time > 200ms { try_time + 100ms } else { 1ms }
}

fn progress(search: Search) {
  ui.panel("Looking for the best places for {search.feature.label()}", padding: (1, 0), () => {
    ui.label("Tried {tried(search)}, the worst first.")
    ui.progress_bar(search.tried_count, search.places.size)
  })
}

fn tried(search: Search) -> Text {
  "{search.tried_count.with_commas()} of {search.places.size.with_commas()} places"
}

fn list(search: Search, selected: Size) {
  extent = if search.is_complete() { "" } else { " so far. Tried {tried(search)}" }
  ui.panel("Best for {search.feature.label()}{extent}", padding: (1, 0), () => {
    if search.best.is_empty() { ui.label("No place that was tried helps.") }
    for number, suggestion in search.best {
      mark = if number == selected { map_view.proposal.text } else { " " }
      place = "{suggestion.cell}".pad_end(9)
      ui.label("{mark} {place} {suggestion.survey.score}", Style { reverse: number == selected })
    }
  })
}
