// The frame of the morning report: its tabs, its keys, and which of its four pages is drawn.
import colors { ColorSupport }
import extra/term_ui as ui
import extra/tui { Style }
import ./app { App, Morning, OpenPage, Page }
import ./clues_page
import ./layout { bold }
import ./spots_page
import ./what_if_page
import ./world { World }
import ./your_night_page

pub fn show(edit state: App, palette: ColorSupport, morning: Morning) {
  report = morning.report
  page_tabs(state.world, morning.open.page())
  match morning.open {
    :night => ui.column(height: :fill, () => your_night_page.show(state.world, report))
    :spots(row) => spots_page.show(edit state, palette, report, row)
    :clues(index) => clues_page.show(edit state, palette, report, index)
    :what_if(what_if) => what_if_page.show(edit state, palette, report, what_if)
  }

  page_keys(morning.open)

  if layout.pressed_direction([:west, :east]) is some(direction) { state.turn_page(direction.dx) }
  for page in Page.all {
    if layout.is_pressed(:char(Char(u8('1' + Int(page))))) { state.open_page(page) }
  }

  if layout.is_pressed(:char('p')) { state.switch_ranking() }
  if layout.is_pressed(:enter) { state.open_spot() }
  if layout.is_pressed(:escape) { state.go_back() }
  if layout.is_pressed(:char('v')) { state.watch() }
  if layout.is_pressed(:char('r')) { state = App.new(state.world.number) }
  if layout.is_pressed(:char('n')) { state = App.new(app.random_valley()) }
}

const browsing_keys: List<(Str, Str)> = [("←→", "page"), ("↑↓", "select")]
const leaving_keys: List<(Str, Str)> = [("v", "view night"), ("r", "retry"), ("n", "new valley")]
const short_leaving_keys: List<(Str, Str)> = [("v", "view"), ("r", "retry"), ("n", "new")]

// The more keys a page has, the shorter their words and gaps have to be to fit.
fn page_keys(open: OpenPage) {
  match open {
    :night => layout.keys([("←→", "page")] + leaving_keys)
    :spots(row) => {
      other_list = if row.ranking is :same_night { "poorest" } else { "last night" }
      layout.keys(
        browsing_keys + [("Enter", "what if"), ("p", other_list)] + short_leaving_keys,
        gap: 1,
      )
    }
    :what_if(what_if) if what_if.returns_to is not none =>
      layout.keys(browsing_keys + [("Esc", "back")] + short_leaving_keys)
    :clues(_) | :what_if(_) => layout.keys(browsing_keys + leaving_keys)
  }
}

fn page_tabs(world: World, current: Page) {
  ui.row(() => {
    ui.label("Morning · valley {world.number}", style: bold)
    ui.spacer()
    for page in Page.all {
      ui.label(" {Int(page) + 1} {page.title} ", style: Style { reverse: page == current })
    }
  })
}
