// Plays the game with no terminal, for the tests of the views.
import colors { ColorSupport }
import random { Rng }
import extra/term_ui as ui
import extra/tui { Frame }
import ./app { App }
import ./camp { Camp }
import ./grid { Square }
import ./view

pub const escape = "\x1b"

pub data Game { app: App, session: ui.Session, palette: ColorSupport = :true_color }

pub fn Game.new(number: u32, size: (Int, Int) = (80, 24)) -> Game {
  var game = Game { app: App.new(number), session: ui.Session.new(size) }
  _ = game.screen()
  game
}

pub fn Game.frame(edit self) -> Frame {
  edit state = @app
  palette = @palette
  @session.render((edit provider) => with ui.View = edit provider {
    view.show(edit state, palette)
  })
}

// The frame as her terminal shows it, with each color rounded to one that it has.
pub fn Game.on_terminal(edit self) -> Frame {
  var display = tui.Display.new(tui.Modes { palette: @palette }), pane = tui.Pane.new(80, 24, 0)
  _ = pane.push(display.draw(@frame()))
  pane.frame(0)
}

pub fn Game.screen(edit self) -> Text { @frame().text() }

// Returns the text on the screen after these keys are typed.
pub fn Game.press(edit self, keys: Str) -> Text {
  @session.send_keys(keys)
  @screen()
}

pub fn Game.wait(edit self, half_seconds: Int) -> Text {
  for _ in 0..half_seconds {
    @session.advance(500ms)
    _ = @screen()
  }

  @screen()
}

// The keys that take her, or a cursor, from one square to another.
pub fn keys_between(from: Square, to: Square) -> Text {
  across = if from.x < to.x { "d" } else { "a" }
  down = if from.y < to.y { "s" } else { "w" }
  across.repeat((from.x - to.x).abs()) + down.repeat((from.y - to.y).abs())
}

// Picks the keys for a look, or for a few steps in one direction. They drift up the valley.
pub fn Game.wander(self, edit rng: Rng) -> Text {
  upstream = if @app.world.valley.downstream is :east { "a" } else { "d" }
  key = ["w", "a", "s", "d", upstream, " ", " "][rng.below(7)]
  key.repeat(if key == " " { 1 } else { rng.between(1, 5) })
}

// The keys that make this camp and start its night, when the tent's cursor is on `from`.
pub fn camping_keys(from: Square, site: Camp) -> Text {
  fire_keys = if site.fire is some(fire) { keys_between(site.tent, fire) + "\r" } else { "x" }
  "{keys_between(from, site.tent)}\r{fire_keys}"
}

// Makes this camp, and returns the first page of the report.
pub fn camp_at(edit game: Game, site: Camp) -> Text {
  game.press(camping_keys(game.app.scout.at, site) + "\r")
}
