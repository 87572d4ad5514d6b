// Draws the level, once the designer has asked to see it.
import extra/term_ui as ui
import extra/tui { Frame, Run, Style }
import ./confusion { Confusion }
import ./grid { Cell }
import ./level { Level, Tile }
import ./survey { Survey }
import ./walk { Walk }

const walker = Run { text: "@ ", style: Style { color: :green, reverse: true, bold: true } }
const candidate = Run { text: "? ", style: Style { color: :yellow, reverse: true } }
const confused = Run { text: "* ", style: Style { color: :red, reverse: true } }
const twin = Run { text: "~ ", style: Style { color: :magenta, reverse: true } }
const trail = Run { text: "o ", style: Style { color: :green } }
pub const proposal = Run { text: "◆", style: Style { color: :cyan, reverse: true, bold: true } }

// Shows the walk as of its first `count` steps.
pub fn show_candidates(level: Level, walk: Walk, count: Size, max_rows: Size) {
  here = walk.steps[count - 1].cell
  marks = walk_marks(walk, count)
  ui.panel("@ you at {here}  ? also fits  o your trail  * longest confusion  ~ its twin", () => {
    ui.canvas(height: :fixed(min(level.rows, max_rows)), (edit frame) => {
      draw(edit frame, level, here, none, cell => {
        if cell == here {
          walker
        } else if walk.was_candidate(cell, count) {
          candidate
        } else {
          marks.get(cell)
        }
      })
    })
  })
}

fn walk_marks(walk: Walk, count: Size) -> Map<Cell, Run> {
  var marks = Map.of(walk.steps[..count], step => (step.cell, trail))
  if walk.longest_confusion_within(count) is some(stretch) {
    for cell in stretch.twins { marks[cell] = twin }
    for step in walk.steps[stretch.first..stretch.last + 1] { marks[step.cell] = confused }
  }

  marks
}

// If it's a preview, `proposed` is the new landmark's place, which is marked and kept in view.
pub fn show_confusion(
  level: Level,
  survey: Survey,
  here: Cell,
  max_rows: Size,
  proposed: Cell? = none,
) {
  title = if survey.worst.first() is some(worst) {
    amount = if survey.confusion[worst] is :steps(steps) { "{steps}" } else { "never" }
    "Steps to be sure, at least (# 10+, ! never). Worst: {amount} at {worst}. @ {here}"
  } else {
    "No two places sound alike. @ {here}"
  }

  ui.panel(title, () => ui.canvas(height: :fixed(min(level.rows, max_rows)), (edit frame) => {
    draw(edit frame, level, proposed else here, proposed, cell => {
      if cell == here { walker } else { heat_mark(try survey.confusion.get(cell)) }
    })
  }))
}

fn heat_mark(confusion: Confusion) -> Run {
  :steps(steps) = confusion
    else return Run { text: "! ", style: Style { color: :magenta, reverse: true } }
  match steps {
    0 => Run { text: "· ", style: Style { dim: true } }
    1..=2 => Run { text: "{steps} ", style: Style { color: :yellow } }
    3..=5 => Run { text: "{steps} ", style: Style { color: :yellow, reverse: true } }
    6..=9 => Run { text: "{steps} ", style: Style { color: :red, reverse: true } }
    else => Run { text: "# ", style: Style { color: :red, reverse: true, bold: true } }
  }
}

// Each place takes two columns, so that it's about square. A mark is drawn in place of a tile.
fn draw(edit frame: Frame, level: Level, center: Cell, proposed: Cell?, mark: fn(Cell) -> Run?) {
  columns = frame.columns / 2
  left = first_shown(center.column, level.columns, columns)
  top = first_shown(center.row, level.rows, frame.rows)
  for row in 0..frame.rows {
    for column in 0..columns {
      cell = Cell { column: left + column, row: top + row }
      tile = level.tiles.get(cell) else continue
      run = mark(cell) else picture(tile)
      frame.put(column * 2, row, run.text, run.style)
    }
  }

  // A landmark goes in its place's second column, so that no mark can hide it.
  for landmark in level.landmarks {
    symbol = if landmark.feature is :sound(_) { "♪" } else { "≡" }
    cell = landmark.cell
    frame.put((cell.column - left) * 2 + 1, cell.row - top, symbol, Style {
      color: :cyan,
      bold: true,
    })
  }

  if proposed is some(cell) {
    frame.put((cell.column - left) * 2 + 1, cell.row - top, proposal.text, proposal.style)
  }
}

// Scrolls to keep `center` in the middle, but never past an edge of the level.
fn first_shown(center: Size, total: Size, room: Size) -> Size {
  max(1, min(center - room / 2, total - room + 1))
}

fn picture(tile: Tile) -> Run {
  text = "{tile.symbol} "
  match tile.terrain {
    :wall => Run { text: "▒▒" }
    :floor(_) => Run { text, style: Style { dim: true } }
    :open_door | :closed_door(_) => Run { text, style: Style { bold: true } }
    :fixture(_) => Run { text, style: Style { color: :cyan, bold: true } }
  }
}
