// Plays the game with no terminal, and reads its screens, for the tests of the views.
import colors { ColorSupport }
import random { Rng }
import extra/term_ui as ui
import extra/tui { Color, Frame, Style }
import ./app { App }
import ./camp { Camp }
import ./clues { Clue }
import ./grid { Grid, Square }
import ./hazards { Danger, Hazard }
import ./map
import ./sleep
import ./view
import ./world { World }

pub data Game { app: App, session: ui.Session, palette: ColorSupport = :true_color }

pub fn Game.new(number: u32, size: (Int, Int) = (80, 24)) -> Game {
  var game = Game { app: App.new(number), session: ui.Session.new(size) }
  _ = game.screen()
  game
}

pub fn Game.frame(edit self) -> Frame {
  edit state = @app
  palette = @palette
  @session.render((edit provider) => with ui.View = edit provider {
    view.show(edit state, palette)
  })
}

// The frame as her terminal shows it, with each color rounded to one that it has.
pub fn Game.on_terminal(edit self) -> Frame {
  var display = tui.Display.new(tui.Modes { palette: @palette }), pane = tui.Pane.new(80, 24, 0)
  _ = pane.push(display.draw(@frame()))
  pane.frame(0)
}

pub fn Game.screen(edit self) -> Text { @frame().text() }

// Returns the text on the screen after these keys are typed.
pub fn Game.press(edit self, keys: Str) -> Text {
  @session.send_keys(keys)
  @screen()
}

pub fn Game.wait(edit self, half_seconds: Int) -> Text {
  for _ in 0..half_seconds {
    @session.advance(500ms)
    _ = @screen()
  }

  @screen()
}

// A valley, and a camp in it that this hazard is the first to strike.
pub fn camp_struck_by(hazard: Hazard) -> (u32, Camp) {
  number: u32 = if hazard is :frost | :wildfire { 3 } else { 8 }
  world = World.invent(number)
  site = world.dangers
      .filter_map(danger => if danger.hazard is :wildfire {
        camp.fire_places(world.valley, danger.at)
          .first()
          .map(tent => Camp { tent, fire: danger.at })
      } else {
        Camp { tent: danger.at, fire: none }
      })
      .first_where(choice => sleep.judge(world, choice).strike?.hazard == hazard)
    else panic("the valley has this hazard")
  (number, site)
}

// The keys that take her, or a cursor, from one square to another.
pub fn keys_between(from: Square, to: Square) -> Text {
  across = if from.x < to.x { "d" } else { "a" }
  down = if from.y < to.y { "s" } else { "w" }
  across.repeat((from.x - to.x).abs()) + down.repeat((from.y - to.y).abs())
}

// Picks the keys for a look, or for a few steps in one direction. They drift up the valley.
pub fn Game.wander(self, edit rng: Rng) -> Text {
  upstream = if @app.world.valley.downstream is :east { "a" } else { "d" }
  key = ["w", "a", "s", "d", upstream, " ", " "][rng.below(7)]
  key.repeat(if key == " " { 1 } else { rng.between(1, 5) })
}

// The rows to the right of the map.
pub fn side_panel(screen: Str) -> List<Text> {
  screen.lines()[1..20].map(line => {
    var row = ""
    for char in line.pad_end(80).char_list()[56..] { row.push_char(char) }
    row.trim()
  })
}

// The three rows below the map.
pub fn messages(screen: Str) -> List<Text> { screen.lines()[20..23].map(line => line) }

// The two characters that the map shows on each square.
pub fn map_glyphs(screen: Str) -> Grid<Text> {
  rows = screen.lines()[1..20].map(line => line.pad_end(80).char_list())
  Grid.of(square => {
    column = 3 + 2 * square.x
    "{rows[1 + square.y][column]}{rows[1 + square.y][column + 1]}"
  })
}

pub fn map_styles(frame: Frame) -> Grid<Style> {
  rows =
    frame.runs().map(runs => runs.flat_map(run => List.filled(run.text.char_count(), run.style)))
  Grid.of(square => rows[2 + square.y][3 + 2 * square.x])
}

pub fn map_backgrounds(frame: Frame) -> Grid<Color> {
  styles = map_styles(frame)
  Grid.of(square => styles.at(square).background)
}

// The pieces of text that are drawn in their background's color.
pub fn invisible_text(frame: Frame) -> List<Text> {
  frame.runs()
    .flat_map(runs => runs)
    .filter(run => run.style.color != :usual and run.style.color == run.style.background)
    .map(run => run.text)
    .filter(text => not text.is_blank())
}

// The page's tab is the first thing that's highlighted, and the row is the second.
pub fn selected_row(edit game: Game) -> Text {
  ui.highlighted_text(game.frame()).lines()[1].words().list().join(" ")
}

pub fn highlighted_squares(edit game: Game) -> List<Square> {
  shown = map_backgrounds(game.frame())
  grid.squares.filter(square => shown.at(square) == map.white.color())
}

// The text of each red row to the right of the map.
pub fn red_rows(edit game: Game) -> List<Text> {
  game.frame().runs()[2..20].filter_map(runs => {
    red = runs.filter(run => run.style.color == :red).map(run => run.text).join("")
    if red.is_blank() { none } else { red.words().list().join(" ") }
  })
}

// The red, green and blue of a true color, or of one of xterm's last 240.
fn channels(color: Color) -> (Int, Int, Int) {
  levels = [0, 95, 135, 175, 215, 255]
  match color {
    :rgb(red, green, blue) => (red, green, blue)
    :numbered(number) if number >= 232 => {
      grey = 8 + 10 * (Int(number) - 232)
      (grey, grey, grey)
    }
    :numbered(number) if number >= 16 => {
      place = Int(number) - 16
      (levels[place / 36], levels[place / 6 % 6], levels[place % 6])
    }
    else => panic("{color} is up to the terminal")
  }
}

// How pale a color looks, by the weights of Rec. 709.
pub fn paleness(color: Color) -> Int {
  (red, green, blue) = channels(color)
  2126 * red + 7152 * green + 722 * blue
}

pub fn is_green_or_olive(color: Color) -> Bool {
  (red, green, blue) = channels(color)
  green >= red and green >= blue + 80
}

// They're at least two of the 256 colors' steps apart.
pub fn are_plainly_different(a: Color, b: Color) -> Bool {
  (first, second) = (channels(a), channels(b))
  (first.0 - second.0).abs() + (first.1 - second.1).abs() + (first.2 - second.2).abs() >= 80
}

pub fn square_named(label: Str) -> Square {
  grid.squares.first_where(square => square.label() == label) else panic("{label} isn't a square")
}

// Reads the camp from a line such as "D6, with a fire at C6: 8h 00m of sleep."
pub fn camp_named(line: Str) -> Camp {
  (tent, some(fire)) =
    line.cut(':').0.cut_text(", with ") else panic("{line} doesn't give a tent and its fire")
  Camp {
    tent: square_named(tent),
    fire: fire.strip_prefix("a fire at ").map(at => square_named(at)),
  }
}

// Whether a square's glyph marks just these clues. It only has room for two.
pub fn marks(glyph: Str, kinds: [Hazard]) -> Bool {
  shown = Hazard.all.filter(hazard => glyph.chars.has(clues.sign_of(hazard).glyph))
  shown.size == min(kinds.size, 2) and shown.all(hazard => kinds.has(hazard))
}

// Counts squares as NOTES.md does, without the program's own Square.distance.
pub fn is_within(a: Square, b: Square, reach: Int) -> Bool {
  (a.x - b.x).abs() <= reach and (a.y - b.y).abs() <= reach
}

// What she should know, by the rules in NOTES.md. It never asks the scout what she has seen.
pub type Witness { stood: Set<Square>, looked: Set<Square> = Set() }

pub fn Witness.new(game: Game) -> Witness {
  Witness { stood: Set.of([game.app.world.valley.trailhead]) }
}

// Types these keys for as long as she's scouting, and follows her.
pub fn Witness.watch(edit self, edit game: Game, keys: Str) {
  for key in keys.chars {
    if game.app.stage != :scouting { return }
    if key == ' ' and game.app.scout.daylight >= 120 { @looked.add(game.app.scout.at) }
    _ = game.press("{key}")
    @stood.add(game.app.scout.at)
  }
}

pub fn Witness.has_searched(self, square: Square) -> Bool {
  @stood.any(spot => is_within(spot, square, 1)) or @looked.any(spot => is_within(spot, square, 3))
}

pub fn Witness.seen(self, game: Game) -> List<Clue> {
  game.app.world.clues.filter(clue => {
    @has_searched(clue.at)
      or (clue.hazard is :gale and @stood.any(spot => is_within(spot, clue.at, 2)))
  })
}

pub fn Witness.walked_past(self, game: Game) -> List<Clue> {
  seen = @seen(game)
  game.app.world.clues.filter(
    clue => not seen.has(clue) and @stood.any(spot => is_within(spot, clue.at, 3))
  )
}

// The sentences that the report may choose from, to tell her of this danger's warning.
pub fn Witness.warnings_of(self, game: Game, danger: Danger) -> List<Text> {
  fates: List<(Str, List<Clue>)> = [
    ("You saw", @seen(game)),
    ("You walked past", @walked_past(game)),
    ("You never went near", game.app.world.clues),
  ]
  reach = if danger.hazard is :limb | :wildfire { 1 } else { 2 }
  for (fate, found) in fates {
    warnings =
      found.filter(clue => clue.hazard == danger.hazard and is_within(clue.at, danger.at, reach))
    if warnings.is_empty() { continue }
    return warnings.map(clue => "{fate} the warning: {clue.sign().title} at {clue.at.label()}.")
  }

  panic("it struck without a warning")
}

// A game at the choice of a tent's place, after a short walk, and a camp that she could make.
pub fn scouted(number: u32, route: u32) -> (Game, Witness, Camp) {
  var game = Game.new(number), rng = random.new(route)
  var witness = Witness.new(game)
  for _ in 0..10 { witness.watch(edit game, game.wander(edit rng)) }
  _ = game.press("t")
  land = game.app.world.valley
  tent = rng.choice(game.app.scout.trail.filter(square => land.is_land(square)))
    else panic("the trailhead is dry")
  fire = if rng.chance(0.25) { none } else { rng.choice(camp.fire_places(land, tent)) }
  (game, witness, Camp { tent, fire })
}

// The same after a walk to a camp whose fire is in dry needles, or none if the valley has none.
pub fn scouted_to_needles(number: u32, route: u32) -> (Game, Camp)? {
  var game = Game.new(number), rng = random.new(route)
  land = game.app.world.valley
  patch = try rng.choice(land.tinder)
  fire = rng.choice(grid.squares.filter(each => land.is_land(each) and is_within(each, patch, 1)))
    else panic("needles lie on land")
  tent = rng.choice(camp.fire_places(land, fire)) else panic("there's land near any square")
  _ = game.press(keys_between(land.trailhead, tent) + "t")
  (game, Camp { tent, fire })
}

// Makes this camp, and returns the first page of the report.
pub fn camp_at(edit game: Game, site: Camp) -> Text {
  fire_keys = if site.fire is some(fire) { keys_between(site.tent, fire) + "\r" } else { "x" }
  game.press("{keys_between(game.app.scout.at, site.tent)}\r{fire_keys}\r")
}
