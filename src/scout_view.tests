import random
import ./play { Game, is_within }

// What she should know, by the rules in NOTES.md. It never asks the scout what she has seen.
type Witness { stood: Set<Square>, looked: Set<Square> = Set() }

fn Witness.new(game: Game) -> Witness {
  Witness { stood: Set.of([game.app.world.valley.trailhead]) }
}

// Types these keys for as long as she's scouting, and follows her.
fn Witness.watch(edit self, edit game: Game, keys: Str) {
  for key in keys.chars {
    if game.app.stage != :scouting { return }
    if key == ' ' and game.app.scout.daylight >= 120 { @looked.add(game.app.scout.at) }
    _ = game.press("{key}")
    @stood.add(game.app.scout.at)
  }
}

fn Witness.has_searched(self, square: Square) -> Bool {
  @stood.any(spot => is_within(spot, square, 1)) or @looked.any(spot => is_within(spot, square, 3))
}

fn Witness.seen(self, game: Game) -> List<Clue> {
  game.app.world.clues.filter(clue => {
    @has_searched(clue.at)
      or (clue.hazard is :gale and @stood.any(spot => is_within(spot, clue.at, 2)))
  })
}

// The hiker, the tent or the cursor hides the squares in `covered`.
fn expect_map(edit game: Game, witness: Witness, covered: [Square]) {
  glyphs = play.map_glyphs(game.screen())
  seen = witness.seen(game)
  wrong = squares.filter(square => {
    kinds = seen.filter(clue => clue.at == square).map(clue => clue.hazard)
    not covered.has(square) and not play.marks(glyphs.at(square), kinds)
  })

  expect wrong == []
}

test "the map shows the clues that she has seen and no others, all hour" (number: u32, route: u32) {
  set_time_limit(120s)
  var game = Game.new(number), rng = random.new(route)
  var witness = Witness.new(game)
  while game.app.stage is :scouting {
    expect_map(edit game, witness, [game.app.scout.at])
    for _ in 0..5 { witness.watch(edit game, game.wander(edit rng)) }
  }

  // Nothing new turns up after dark, wherever the cursor goes and with or without heights.
  for keys in ["", " m", "wwdd", "ssssaaaa m"] {
    _ = game.press(keys)
    :placing_tent(cursor) = game.app.stage else panic("she can't leave this screen")
    expect_map(edit game, witness, [cursor])
  }
}

test "the map keeps its clues while she places the fire" {
  var game = Game.new(7)
  var witness = Witness.new(game)
  witness.watch(edit game, " wwddddww ")
  _ = game.press("t\rd")
  :placing_fire(tent, cursor) = game.app.stage else panic("the tent is up")
  expect not witness.seen(game).is_empty()
  expect_map(edit game, witness, [tent, cursor])
}

test "just the ground that she hasn't searched is dim" {
  var game = Game.new(7)
  var witness = Witness.new(game)
  witness.watch(edit game, "wwddddww dddddddd")
  lit = map.terrain(game.app.world.valley)
  shown = play.map_backgrounds(game.frame())
  marked = witness.seen(game).map(clue => clue.at) + [game.app.scout.at]
  for square in squares.filter(each => not marked.has(each)) {
    expect (shown.at(square) == lit.at(square).paper.color()) == witness.has_searched(square)
  }
}

// What the notes should say under "Within two squares", less the leaning trees' arrow.
fn Witness.notes(self, game: Game, site: Square) -> List<Text> {
  nearby = @seen(game).filter(clue => is_within(clue.at, site, 2))
  var lines: List<Text> = Hazard.all
    .filter(hazard => nearby.any(clue => clue.hazard == hazard))
    .map(hazard => "{clues.sign_of(hazard).glyph} {clues.sign_of(hazard).title}")
  if squares.any(square => is_within(square, site, 2) and not @has_searched(square)) {
    lines.push("Not all searched yet")
  }

  if lines.is_empty() { ["No warning signs"] } else { lines }
}

// Returns the notes that the screen has for this site, once they're checked.
fn expect_notes(edit game: Game, witness: Witness, site: Square) -> List<Text> {
  panel = play.side_panel(game.screen())
  expect panel[0].starts_with("{site.label()} · ") and panel[4] == "Within two squares"
  notes: List<Text> = panel[5..]
    .split_where(row => row.is_empty())[0]
    .map(row => if row.starts_with("/ leaning trees ") { "/ leaning trees" } else { row })
  expect notes == witness.notes(game, site)
  if notes.has("No warning signs") {
    expect not game.app.world.dangers.any(danger => danger.at == site)
  }

  notes
}

test "the notes list just the signs that she has seen within two squares" (
  number: u32,
  route: u32,
) {
  set_time_limit(120s)
  var game = Game.new(number), rng = random.new(route)
  var witness = Witness.new(game)
  while game.app.stage is :scouting {
    _ = expect_notes(edit game, witness, game.app.scout.at)
    for _ in 0..3 { witness.watch(edit game, game.wander(edit rng)) }
  }
}

test "the notes follow the cursor to every square, for the tent and for the fire" {
  var game = Game.new(7)
  var witness = Witness.new(game)
  witness.watch(edit game, " wwddddww dddddd ssssssss dddddd ")
  _ = game.press(each("t", "t\r") + "w".repeat(17) + "a".repeat(25))
  var said = Set<Text>()
  for site in squares {
    said.extend(expect_notes(edit game, witness, site))
    _ = game.press(if site.x < 25 { "d" } else { "s" + "a".repeat(25) })
  }

  expect said.has_all(Set.of(["No warning signs", "Not all searched yet", "≈ flood debris"]))
}
