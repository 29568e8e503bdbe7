// Draws the valley from above. A square is two columns wide, so that it looks square.
import colors { ColorSupport }
import extra/term_ui as ui
import extra/tui { Color, Run, Style }
import ./clues { Clue }
import ./grid { Grid, Square, squares }
import ./hazards { Hazard }
import ./valley { Valley }

// The row numbers take three columns, and the column letters one row.
const margin = 3

pub data Tint { red: Int, green: Int, blue: Int }

pub fn tint(red: Int, green: Int, blue: Int) -> Tint { Tint { red, green, blue } }

pub const black = tint(0, 0, 0)
pub const white = tint(255, 255, 255)

// Moves this percentage of the way to the other tint, stopping at either end.
pub fn Tint.toward(self, other: Tint, percent: Int) -> Tint {
  share = percent.clamp(0, 100)
  Tint {
    red: @red + (other.red - @red) * share / 100,
    green: @green + (other.green - @green) * share / 100,
    blue: @blue + (other.blue - @blue) * share / 100,
  }
}

pub fn Tint.color(self) -> Color { :rgb(u8(@red), u8(@green), u8(@blue)) }

// One square of the picture. Its two characters tell it apart even where there's no color.
pub data Tile {
  glyph: Text,
  ink: Tint,
  paper: Tint,
  is_bold: Bool = false,
  stays_green: Bool = false,
  // A clue that's added to this tile takes the left half, and this character takes the right.
  beside_clue: Char = ' ',
  // Whether the tile keeps its looks when a clue is added, in place of taking the clue's.
  keeps_looks: Bool = false,
}

// A terminal with 256 colors rounds the ground's soft greens to grey, so these are greens that it
// has. A tint gets one by how much green it holds, and the darkest is kept for dimmed squares.
const darkest_green = tint(0, 95, 0)

table plain_green(green: Int) -> Tint {
  ..=84     => tint(0, 135, 0)
  85..=114  => tint(95, 135, 0)
  115..=134 => tint(135, 175, 95)
  else      => tint(175, 175, 95)
}

// Gives the tile one of those greens. Its ink moves as far, so that it stands out as it did.
pub fn Tile.keep_green(edit self) {
  paper = plain_green(@paper.green)
  @ink = Tint {
    red: (@ink.red + paper.red - @paper.red).clamp(0, 255),
    green: (@ink.green + paper.green - @paper.green).clamp(0, 255),
    blue: (@ink.blue + paper.blue - @paper.blue).clamp(0, 255),
  }

  (@paper, @stays_green) = (paper, true)
}

pub fn Tile.darken(edit self, percent: Int) {
  if @stays_green {
    (@ink, @paper) = (@ink.toward(darkest_green, percent), darkest_green)
    return
  }

  night = tint(8, 10, 28)
  @ink = @ink.toward(night, percent)
  @paper = @paper.toward(night, percent)
}

// Higher ground is paler, and slopes are lit from the north-west.
fn ground_tint(valley: Valley, square: Square) -> Tint {
  rise = valley.above_stream(square)
  base = match valley.cover.at(square) {
    :stream => return tint(38, 88, 150)
    :meadow => tint(48, 100, 58).toward(tint(158, 156, 88), rise / 7)
    :forest => tint(22, 66, 42).toward(tint(72, 112, 62), rise / 9)
    :rock => tint(112, 108, 100).toward(tint(165, 160, 152), (rise - 600) / 8)
  }

  shadow = ((valley.rise(square, :north) else 0) + (valley.rise(square, :west) else 0)) / 14
  base.toward(black, min(shadow, 22)).toward(white, min(-shadow / 2, 10))
}

fn ground_tile(valley: Valley, square: Square) -> Tile {
  paper = ground_tint(valley, square)
  is_odd = (square.x + square.y) % 2 == 1
  (glyph, ink) = match valley.cover.at(square) {
    :stream => (if square.x % 5 == 2 { "~{valley.downstream.arrow}" } else { "~~" }, white)
    :meadow => (if (square.x * 7 + square.y * 11) % 5 == 0 { "' " } else { "  " }, white)
    :forest => (if is_odd { " ♣" } else { "♣ " }, tint(110, 230, 120))
    :rock => (if is_odd { " ^" } else { "^ " }, black)
  }

  Tile { glyph, ink: paper.toward(ink, 40), paper }
}

// With `shows_heights`, each square of land shows its height above the stream, to the nearest
// metre.
pub fn terrain(valley: Valley, shows_heights: Bool = false) -> Grid<Tile> {
  Grid.of(square => {
    var tile = ground_tile(valley, square)
    if shows_heights and valley.is_land(square) {
      tile.glyph = "{(valley.above_stream(square) + 50) / 100}".pad_start(2)
      tile.ink = tile.paper.toward(white, if square.x % 2 == 0 { 80 } else { 55 })
    }

    tile
  })
}

pub const hiker = Tile { glyph: "@ ", ink: black, paper: white, is_bold: true }
pub const tent = Tile { glyph: "/\\", ink: black, paper: tint(255, 215, 70), is_bold: true }

pub const fire = Tile {
  glyph: "()",
  ink: tint(255, 240, 150),
  paper: tint(225, 85, 20),
  is_bold: true,
}

pub const emergency = Tile { glyph: "!!", ink: white, paper: tint(215, 30, 30), is_bold: true }
pub const refused = Tile { glyph: "><", ink: black, paper: tint(190, 190, 190), is_bold: true }

pub fn add_trail(edit tiles: Grid<Tile>, trail: [Square]) {
  for square in trail {
    edit tile = tiles.at(square)
    tile.glyph = "• "
    tile.ink = tile.paper.toward(tint(255, 240, 200), 70)
  }
}

table clue_tint(hazard: Hazard) -> Tint {
  :flood    => tint(110, 190, 255)
  :runoff   => tint(110, 235, 210)
  :limb     => tint(255, 205, 90)
  :rockfall => tint(225, 215, 205)
  :gale     => tint(225, 165, 255)
  :frost    => tint(215, 235, 255)
  :wildfire => tint(255, 140, 100)
}

// A symbol from the map, for use in text. It brings its own background, so that it shows on a light
// terminal too.
pub fn swatch(glyph: Str, ink: Tint) -> Run {
  Run { text: glyph, style: Style { color: ink.color(), background: black.color(), bold: true } }
}

pub fn clue_mark(hazard: Hazard) -> Run {
  swatch("{clues.sign_of(hazard).glyph}", clue_tint(hazard))
}

// A square has the looks of its first clue, and room for the symbols of its last two.
pub fn add_clue(edit tiles: Grid<Tile>, clue: Clue) {
  edit tile = tiles.at(clue.at)
  if not tile.keeps_looks {
    tile.paper = if tile.stays_green { darkest_green } else { tile.paper.toward(black, 55) }
    (tile.ink, tile.is_bold, tile.keeps_looks) = (clue_tint(clue.hazard), true, true)
  }

  symbol = clue.sign().glyph
  tile.glyph = "{symbol}{tile.beside_clue}"
  tile.beside_clue = symbol
}

// The codes that a terminal is sent for this tint, once it's rounded to a color that it has.
fn Tint.codes(self, palette: ColorSupport) -> Text {
  tui.format_runs([Run { text: "x", style: Style { color: @color() } }], palette)
}

// A terminal with few colors may round ink and paper to the same one. The ink is then made paler,
// or darker on pale paper, until it shows.
fn Tile.visible_ink(self, palette: ColorSupport) -> Tint {
  if palette is not :ansi16 | :ansi256 or @glyph.is_blank() { return @ink }

  paper_codes = @paper.codes(palette)
  opposite = if @paper.red + @paper.green + @paper.blue > 3 * 128 { black } else { white }
  [0, 25, 50, 75]
      .map(percent => @ink.toward(opposite, percent))
      .first_where(ink => ink.codes(palette) != paper_codes)
    else opposite
}

pub fn show(tiles: Grid<Tile>, palette: ColorSupport) {
  ui.canvas(
    width: :fixed(margin + 2 * grid.width),
    height: :fixed(1 + grid.height),
    (edit frame) => {
      ruler = Style { dim: true }
      for x in 0..grid.width {
        frame.put(margin + 2 * x, 0, "{grid.column_letter(x)}", ruler)
      }

      for y in 0..grid.height { frame.put(0, 1 + y, "{y + 1}".pad_start(2), ruler) }
      for square in squares {
        tile = tiles.at(square)
        style = Style {
          color: tile.visible_ink(palette).color(),
          background: tile.paper.color(),
          bold: tile.is_bold,
        }

        frame.put(margin + 2 * square.x, 1 + square.y, tile.glyph, style)
      }
    },
  )
}
