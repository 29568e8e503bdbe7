// Reads what a screen shows.
import extra/term_ui as ui
import extra/tui { Color, Frame, Style }
import ./camp { Camp }
import ./clues
import ./grid { Grid, Square }
import ./hazards { Hazard }
import ./map
import ./play { Game }

// The rows of the report's fourth page begin with these.
pub const night_names = ["Last night", "Clear", "Showers", "Storm", "Dry wind", "Cloudburst"]

// The rows to the right of the map.
pub fn side_panel(screen: Str) -> List<Text> {
  screen.lines()[1..20].map(line => {
    var row = ""
    for char in line.pad_end(80).char_list()[56..] { row.push_char(char) }
    row.trim()
  })
}

// The rows below the side panel's heading that aren't blank, with one space between their words.
pub fn list_rows(screen: Str) -> List<Text> {
  side_panel(screen)[1..].filter(row => not row.is_empty()).map(row => row.words().list().join(" "))
}

// The three rows below the map.
pub fn messages(screen: Str) -> List<Text> { screen.lines()[20..23].map(line => line) }

// The two characters that the map shows on each square.
pub fn map_glyphs(screen: Str) -> Grid<Text> {
  rows = screen.lines()[1..20].map(line => line.pad_end(80).char_list())
  Grid.of(square => {
    column = 3 + 2 * square.x
    "{rows[1 + square.y][column]}{rows[1 + square.y][column + 1]}"
  })
}

pub fn map_styles(frame: Frame) -> Grid<Style> {
  rows =
    frame.runs().map(runs => runs.flat_map(run => List.filled(run.text.char_count(), run.style)))
  Grid.of(square => rows[2 + square.y][3 + 2 * square.x])
}

pub fn map_backgrounds(frame: Frame) -> Grid<Color> {
  styles = map_styles(frame)
  Grid.of(square => styles.at(square).background)
}

// The pieces of text that are drawn in their background's color.
pub fn invisible_text(frame: Frame) -> List<Text> {
  frame.runs()
    .flat_map(runs => runs)
    .filter(run => run.style.color != :usual and run.style.color == run.style.background)
    .map(run => run.text)
    .filter(text => not text.is_blank())
}

// The page's tab is the first thing that's highlighted, and the row is the second.
pub fn selected_row(edit game: Game) -> Text {
  ui.highlighted_text(game.frame()).lines()[1].words().list().join(" ")
}

pub fn highlighted_squares(edit game: Game) -> List<Square> {
  shown = map_backgrounds(game.frame())
  grid.squares.filter(square => shown.at(square) == map.white.color())
}

// The text of each red row to the right of the map.
pub fn red_rows(edit game: Game) -> List<Text> {
  game.frame().runs()[2..20].filter_map(runs => {
    red = runs.filter(run => run.style.color == :red).map(run => run.text).join("")
    if red.is_blank() { none } else { red.words().list().join(" ") }
  })
}

pub fn square_named(label: Str) -> Square {
  grid.squares.first_where(square => square.label() == label) else panic("{label} isn't a square")
}

// Reads the camp from a line such as "D6, with a fire at C6: 8h 00m of sleep."
pub fn camp_named(line: Str) -> Camp {
  (tent, some(fire)) =
    line.cut(':').0.cut_text(", with ") else panic("{line} doesn't give a tent and its fire")
  Camp {
    tent: square_named(tent),
    fire: fire.strip_prefix("a fire at ").map(at => square_named(at)),
  }
}

// Whether a square's glyph marks just these clues. It only has room for two.
pub fn marks(glyph: Str, kinds: [Hazard]) -> Bool {
  shown = Hazard.all.filter(hazard => glyph.chars.has(clues.sign_of(hazard).glyph))
  shown.size == min(kinds.size, 2) and shown.all(hazard => kinds.has(hazard))
}
