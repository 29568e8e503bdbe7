// What the screen shows, and the keys that work everywhere.
import colors { ColorSupport }
import extra/term_ui as ui
import ./app { App }
import ./guide_view
import ./layout { min_columns, min_rows }
import ./night_view
import ./report_view
import ./scout_view

// This runs again after every key or timer, so the state changes only inside a handler.
pub fn show(edit state: App, palette: ColorSupport) {
  ui.with_size((columns, rows) => {
    if columns < min_columns or rows < min_rows {
      ui.text("Please make the window at least {min_columns} columns by {min_rows} rows.")
    } else if state.shows_guide {
      guide_view.show(edit state)
    } else {
      match state.stage {
        :scouting => scout_view.show_scouting(edit state, palette)
        :placing_tent(cursor) => scout_view.show_placing_tent(edit state, palette, cursor)
        :placing_fire(tent, cursor) =>
          scout_view.show_placing_fire(edit state, palette, tent, cursor)
        :night(playback) => night_view.show(edit state, palette, playback)
        :morning(morning) => report_view.show(edit state, palette, morning)
      }
    }

    if layout.is_pressed(:char('?')) { state.shows_guide = not state.shows_guide }
    if layout.is_pressed(:char('q')) { ui.quit() }
  })
}
