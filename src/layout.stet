// What the walk's screen and the advice's screen have in common.
import extra/term_ui as ui
import extra/tui { Run, Style }

const border_rows = 2
const min_map_rows = 3

// How many rows of a map to draw, if it shares `rows` with a panel that needs `panel_rows` inside.
// Each of the two has a border.
pub fn map_rows(rows: Size, panel_rows: Size) -> Size {
  max(rows - panel_rows - 2 * border_rows, min_map_rows)
}

pub fn help_line(keys: [(Text, Text)]) {
  var runs = List<Run>()
  for (key, action) in keys {
    runs.push(Run { text: key, style: Style { bold: true } })
    runs.push(Run { text: " {action}  ", style: Style { dim: true } })
  }

  ui.styled_text(runs)
}
