// The frame of the morning report: its tabs, its keys, and which of its four pages is drawn.
import colors { ColorSupport }
import extra/term_ui as ui
import extra/tui { Style }
import ./app { App, Morning, Page }
import ./clues_page
import ./layout { bold }
import ./spots_page
import ./what_if_page
import ./world { World }
import ./your_night_page

pub fn show(edit state: App, palette: ColorSupport, morning: Morning) {
  page_tabs(state.world, morning.page)
  var selected = morning.selected
  match morning.page {
    :night => ui.column(height: :fill, () => your_night_page.show(state.world, morning.report))
    :spots => spots_page.show(state.world, palette, morning.report, morning.ranking, edit selected)
    :clues => clues_page.show(state.world, palette, state.scout, morning.report, edit selected)
    :what_if =>
      what_if_page.show(state.world, palette, morning.report, morning.site(), edit selected)
  }

  state.select(selected)
  page_keys(morning)

  if layout.pressed_direction([:west, :east]) is some(direction) { state.turn_page(direction.dx) }
  for page in Page.all {
    if layout.is_pressed(:char(Char(u8('1' + Int(page))))) { state.open_page(page) }
  }

  if layout.is_pressed(:char('p')) { state.switch_ranking() }
  if layout.is_pressed(:enter) { state.open_spot() }
  if layout.is_pressed(:escape) { state.go_back() }
  if layout.is_pressed(:char('v')) { state.watch() }
  if layout.is_pressed(:char('r')) { state = App.new(state.world.number) }
  if layout.is_pressed(:char('n')) { state = App.new(app.random_valley()) }
}

const browsing_keys: List<(Str, Str)> = [("←→", "page"), ("↑↓", "select")]
const leaving_keys: List<(Str, Str)> = [("v", "view night"), ("r", "retry"), ("n", "new valley")]
const short_leaving_keys: List<(Str, Str)> = [("v", "view"), ("r", "retry"), ("n", "new")]

// The more keys a page has, the shorter their words and gaps have to be to fit.
fn page_keys(morning: Morning) {
  match morning.page {
    :night => layout.keys([("←→", "page")] + leaving_keys)
    :spots => {
      other_list = if morning.ranking is :same_night { "poorest" } else { "last night" }
      layout.keys(
        browsing_keys + [("Enter", "what if"), ("p", other_list)] + short_leaving_keys,
        gap: 1,
      )
    }
    :what_if if morning.opened_spot is not none =>
      layout.keys(browsing_keys + [("Esc", "back")] + short_leaving_keys)
    :clues | :what_if => layout.keys(browsing_keys + leaving_keys)
  }
}

fn page_tabs(world: World, current: Page) {
  ui.row(() => {
    ui.label("Morning · valley {world.number}", style: bold)
    ui.spacer()
    for page in Page.all {
      ui.label(" {Int(page) + 1} {page.title} ", style: Style { reverse: page == current })
    }
  })
}
