// The pieces that every screen shares.
import colors { ColorSupport }
import extra/term_ui as ui
import extra/tui { Key, Run, Style }
import ./clues
import ./grid { Direction, Grid }
import ./hazards { Hazard }
import ./map { Tile }

pub const min_columns = 80
pub const min_rows = 24

pub const bold = Style { bold: true }
pub const faint = Style { dim: true }
pub const warning = Style { color: :yellow }
pub const alarm = Style { color: :red, bold: true }

pub fn header(title: Str, status: Str) {
  ui.row(() => {
    ui.label(title, style: bold)
    ui.spacer()
    ui.label(status, style: bold)
  })
}

// The map, with `side` to its right and `below` in the rows under both.
pub fn around_map(tiles: Grid<Tile>, palette: ColorSupport, side: fn(), below: fn()) {
  ui.row(height: :fixed(1 + grid.height), gap: 1, () => {
    map.show(tiles, palette)
    ui.column(width: :fill, side)
  })

  ui.column(height: :fill, below)
}

pub type Paragraph = List<Run>

pub fn paragraph(text: Str, style: Style = Style {}) -> Paragraph { [Run { text, style }] }

// A clue's mark, and what it teaches.
pub fn lesson(hazard: Hazard) -> Paragraph {
  [map.clue_mark(hazard), Run { text: " {clues.sign_of(hazard).lesson}" }]
}

// Shows the first paragraph, and as many of the next as there's room to show whole.
pub fn show_what_fits(paragraphs: [Paragraph]) {
  ui.with_size((columns, rows) => {
    var needed = 0
    for index, runs in paragraphs {
      needed += tui.wrap(runs, columns).size
      if index > 0 and needed > rows { return }
      ui.styled_text(runs)
    }
  })
}

pub fn blank_line() { ui.label("") }

pub fn legend_line(glyph: Str, ink: map.Tint, meaning: Str) {
  ui.styled_text([map.swatch(glyph, ink), Run { text: " {meaning}", style: faint }])
}

// The bottom row, which pairs each key with what it does, and ends with those that work everywhere.
// `gap` is how many spaces part one pair from the next.
pub fn keys(pairs: [(Str, Str)], gap: Size = 2) {
  everywhere: List<(Str, Str)> = [("?", "guide"), ("q", "quit")]
  var runs = List<Run>()
  for index, (key, action) in pairs + everywhere {
    if index > 0 { runs.push(Run { text: " ".repeat(gap) }) }
    runs += [Run { text: key, style: bold }, Run { text: " {action}", style: faint }]
  }

  ui.styled_text(runs, wraps: false)
}

// A small letter stands for its capital too, since Caps Lock may be on.
pub fn is_pressed(key: Key) -> Bool {
  ui.is_pressed(key) or (key is :char(letter) and ui.is_pressed(:char(letter.upper_ascii())))
}

const movement_keys: List<(Direction, [Key; 3])> = [
  (:north, [:up, :char('w'), :char('k')]),
  (:south, [:down, :char('s'), :char('j')]),
  (:west, [:left, :char('a'), :char('h')]),
  (:east, [:right, :char('d'), :char('l')]),
]

pub fn pressed_direction(wanted: [Direction] = Direction.all) -> Direction? {
  for (direction, choices) in movement_keys {
    if not wanted.has(direction) { continue }
    for key in choices {
      if is_pressed(key) { return direction }
    }
  }

  none
}
