import random
import ./camp
import ./color_math { paleness }
import ./play { Game }
import ./sample_land { invented_valley }
import ./screens { square_named }
import ./valley { Cover }

test "meadow that's 4 m above the stream is paler than meadow that's 1 m above it" {
  var game = Game.new(8)
  (high, low) = (square_named("B15"), square_named("C11"))
  shown = screens.map_backgrounds(game.frame())
  expect paleness(shown.at(high)) > paleness(shown.at(low))

  heights = screens.map_glyphs(game.press("m"))
  expect heights.at(high) == " 4" and heights.at(low) == " 1"
  expect [high, low].all(square => game.app.world.valley.cover.at(square) is :meadow)
}

// Above this height, in centimetres, a cover is as pale as it gets.
table palest_at(cover: Cover) -> Int {
  :meadow => 700
  :forest => 900
  :rock   => 1400
  :stream => 0
}

// The whole valley is lifted, so every slope is lit as it was and only the heights change.
test "meadow, forest and rock are paler when they're a metre higher, and never darker" (
  number: u32,
) {
  land = invented_valley(number)
  lifted = Valley { ..land, ground: Grid.of(square => land.ground.at(square) + 100) }
  (lower, higher) = (terrain(land), terrain(lifted))
  for square in squares {
    var low = copy lower.at(square), high = copy higher.at(square)
    gain = paleness(high.paper.color()) - paleness(low.paper.color())
    expect gain >= 0
    expect gain > 0 or lifted.above_stream(square) > palest_at(land.cover.at(square))

    // The greens for 256 colors are too few to show every metre.
    low.keep_green()
    high.keep_green()
    expect paleness(high.paper.color()) >= paleness(low.paper.color())
  }
}

test "with 256 colors, searched meadow on the bench is paler than on the flat" {
  var game = Game { ..Game.new(8), palette: :ansi256 }
  _ = game.press("ddddd ssssssaaa ")
  shown = screens.map_backgrounds(game.on_terminal())
  (high, low) = (shown.at(square_named("B15")), shown.at(square_named("C11")))
  expect color_math.is_green_or_olive(high) and color_math.is_green_or_olive(low)
  expect paleness(high) > paleness(low)
}

fn expect_visible_after(edit game: Game, keys: Str) {
  _ = game.press(keys)
  expect screens.invisible_text(game.on_terminal()) == []
}

// Looks at a night that has just begun, a few quarters apart, and skips to the morning.
fn expect_night_visible(edit game: Game, edit rng: random.Rng) {
  _ = game.press(" ")
  while game.app.stage is :night(playback) and playback.quarter < 39 {
    expect_visible_after(edit game, "d".repeat(rng.between(1, 7)))
  }

  _ = game.press("\r")
}

test "with 16 or 256 colors, no symbol on any map has its background's color" (
  number: u32,
  route: u32,
) {
  set_time_limit(120s)
  var game = Game { ..Game.new(number), palette: each(:ansi16, :ansi256) }, rng = random.new(route)
  while game.app.stage is :scouting {
    var aside = copy game
    expect_visible_after(edit aside, ["", "m", "t", "mt", "t\rd", "mt\rd"][rng.below(6)])
    for _ in 0..12 {
      if game.app.stage is :scouting { _ = game.press(game.wander(edit rng)) }
    }
  }

  tent = game.app.world.valley.trailhead
  fire = rng.choice(camp.fire_places(game.app.world.valley, tent)) else panic("the bank is dry")
  _ = game.press("{play.keys_between(game.app.scout.at, tent)}\r{play.keys_between(tent, fire)}\r")
  expect_night_visible(edit game, edit rng)
  for keys in ["2", "s", "p", "3", "s", "4", "s".repeat(rng.between(1, 5))] {
    expect_visible_after(edit game, keys)
  }

  _ = game.press("v")
  expect_night_visible(edit game, edit rng)
}

test "any ink shows on any paper, and is only changed where it wouldn't" (
  ink: (u8, u8, u8),
  paper: (u8, u8, u8),
) {
  palette = each(ColorSupport.ansi16, :ansi256)
  under = tint(paper.0, paper.1, paper.2)
  tile = Tile { glyph: "~~", ink: each(under, tint(ink.0, ink.1, ink.2)), paper: under }
  shown = tile.visible_ink(palette)
  expect shown.codes(palette) != under.codes(palette)
  expect (shown == tile.ink) == (tile.ink.codes(palette) != under.codes(palette))
  expect tile.visible_ink(:true_color) == tile.ink
}

test "a square shows its last two clues, whether or not its tile was bold" {
  at = square_named("A1")
  is_bold = each(false, true)
  var tiles = Grid.of(_ => Tile { ..tent, is_bold })
  for (hazard, glyph) in [(Hazard.limb, "Y "), (:frost, "*Y"), (:runoff, "=*")] {
    add_clue(edit tiles, Clue { hazard, at })
    expect tiles.at(at).glyph == glyph and tiles.at(at).ink == clue_tint(:limb)
  }
}
