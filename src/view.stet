// What the screen shows, and the keys that work everywhere.
import extra/term_ui as ui
import extra/tui { Style }
import ./app { App, ValleyNumber }
import ./map

const min_columns = 80
const min_rows = 24

// Five digits at most, so that it's easy to pass on.
pub fn random_valley() -> ValleyNumber { u32(1 + Random.below(99_999)) }

// This runs again after every key or timer, so the state changes only inside a handler.
pub fn show(edit app: App) {
  ui.with_size((columns, rows) => {
    if columns < min_columns or rows < min_rows {
      ui.text("Please make the window at least {min_columns} columns by {min_rows} rows.")
    } else {
      ui.label("Where to Pitch Tonight · valley {app.number}", style: Style { bold: true })
      map.show(map.terrain(app.valley, app.shows_heights))
      if ui.is_pressed(:char('m'), help: "heights") { app.shows_heights = not app.shows_heights }
    }

    if ui.is_pressed(:char('q'), help: "quit") { ui.quit() }
    ui.key_help()
  })
}
