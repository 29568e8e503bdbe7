import random
import ./color_math
import ./night
import ./play { Game }
import ./screens
import ./weather
import ./witness { Witness, is_within }

// The hiker, the tent or the cursor hides the squares in `covered`.
fn expect_map(edit game: Game, witness: Witness, covered: [Square]) {
  glyphs = screens.map_glyphs(game.screen())
  seen = witness.seen(game)
  wrong = squares.filter(square => {
    kinds = seen.filter(clue => clue.at == square).map(clue => clue.hazard)
    not covered.has(square) and not screens.marks(glyphs.at(square), kinds)
  })

  expect wrong == []
}

test "the map shows the clues that she has seen and no others, all hour" (number: u32, route: u32) {
  set_time_limit(120s)
  var game = Game.new(number), rng = random.new(route)
  var witness = Witness.new(game)
  while game.app.stage is :scouting {
    expect_map(edit game, witness, [game.app.scout.at])
    for _ in 0..5 { witness.watch(edit game, game.wander(edit rng)) }
  }

  // Nothing new turns up after dark, wherever the cursor goes and with or without heights.
  for keys in ["", " m", "wwdd", "ssssaaaa m"] {
    _ = game.press(keys)
    :placing_tent(cursor) = game.app.stage else panic("she can't leave this screen")
    expect_map(edit game, witness, [cursor])
  }
}

test "the map keeps its clues while she places the fire" {
  var game = Game.new(7)
  var witness = Witness.new(game)
  witness.watch(edit game, " wwddddww ")
  _ = game.press("t\rd")
  :placing_fire(tent, cursor) = game.app.stage else panic("the tent is up")
  expect not witness.seen(game).is_empty()
  expect_map(edit game, witness, [tent, cursor])
}

test "just the ground that she hasn't searched is dim" {
  var game = Game.new(7)
  var witness = Witness.new(game)
  witness.watch(edit game, "wwddddww dddddddd")
  lit = map.terrain(game.app.world.valley)
  shown = screens.map_backgrounds(game.frame())
  marked = witness.seen(game).map(clue => clue.at) + [game.app.scout.at]
  for square in squares.filter(each => not marked.has(each)) {
    expect (shown.at(square) == lit.at(square).paper.color()) == witness.has_searched(square)
  }
}

// The hiker, the tent or the cursor hides the squares in `covered`.
fn expect_greens(edit game: Game, witness: Witness, covered: [Square]) {
  frame = game.on_terminal()
  (styles, glyphs) = (screens.map_styles(frame), screens.map_glyphs(frame.text()))
  showing = squares.filter(square => not covered.has(square))
  unsearched = Set.of(
    showing
      .filter(square => not witness.has_searched(square))
      .map(square => styles.at(square).background)
  )
  expect not unsearched.any(color => color_math.is_green_or_olive(color))
  for square in showing.filter(each => witness.has_searched(each)) {
    if game.app.world.valley.cover.at(square) is :rock | :stream { continue }
    (ink, paper) = (styles.at(square).color, styles.at(square).background)
    expect color_math.is_green_or_olive(paper)
    expect unsearched.all(color => color_math.are_plainly_different(paper, color))
    expect glyphs.at(square).is_blank() or ink != paper
  }
}

test "with 256 colors, searched meadow and forest are green and stand out, all hour" (
  number: u32,
  route: u32,
) {
  set_time_limit(120s)
  var game = Game { ..Game.new(number), palette: :ansi256 }, rng = random.new(route)
  var witness = Witness.new(game)
  while game.app.stage is :scouting {
    var aside = copy game
    for key in ["", "m", "t", "m", "\r"] {
      _ = aside.press(key)
      expect_greens(edit aside, witness, [game.app.scout.at])
    }

    for _ in 0..5 { witness.watch(edit game, game.wander(edit rng)) }
  }
}

// What the notes should say under "Within two squares", less the leaning trees' arrow.
fn Witness.notes(self, game: Game, site: Square) -> List<Text> {
  nearby = @seen(game).filter(clue => is_within(clue.at, site, 2))
  var lines: List<Text> = Hazard.all
    .filter(hazard => nearby.any(clue => clue.hazard == hazard))
    .map(hazard => "{clues.sign_of(hazard).glyph} {clues.sign_of(hazard).title}")
  if squares.any(square => is_within(square, site, 2) and not @has_searched(square)) {
    lines.push("Not all searched yet")
  }

  if lines.is_empty() { ["No warning signs"] } else { lines }
}

// Returns the notes that the screen has for this site, once they're checked.
fn expect_notes(edit game: Game, witness: Witness, site: Square) -> List<Text> {
  panel = screens.side_panel(game.screen())
  expect panel[0].starts_with("{site.label()} · ") and panel[4] == "Within two squares"
  notes: List<Text> = panel[5..]
    .split_where(row => row.is_empty())[0]
    .map(row => if row.starts_with("/ leaning trees ") { "/ leaning trees" } else { row })
  expect notes == witness.notes(game, site)
  if notes.has("No warning signs") {
    for each in game.app.world.nights { expect not each.dangers.any(danger => danger.at == site) }
  }

  notes
}

test "the notes list just the signs that she has seen within two squares" (
  number: u32,
  route: u32,
) {
  set_time_limit(120s)
  var game = Game.new(number), rng = random.new(route)
  var witness = Witness.new(game)
  while game.app.stage is :scouting {
    _ = expect_notes(edit game, witness, game.app.scout.at)
    for _ in 0..3 { witness.watch(edit game, game.wander(edit rng)) }
  }
}

test "the notes follow the cursor to every square, for the tent and for the fire" {
  var game = Game.new(7)
  var witness = Witness.new(game)
  witness.watch(edit game, " wwddddww dddddd ssssssss dddddd ")
  _ = game.press(each("t", "t\r") + "w".repeat(17) + "a".repeat(25))
  var said = Set<Text>()
  for site in squares {
    said.extend(expect_notes(edit game, witness, site))
    _ = game.press(if site.x < 25 { "d" } else { "s" + "a".repeat(25) })
  }

  expect said.has_all(Set.of(["No warning signs", "Not all searched yet", "≈ flood debris"]))
}

// What the sky should hint at, going by what the night really does and not by its name.
fn true_hint(tonight: night.Night) -> Str {
  airs = tonight.scenes.map(scene => scene.air)
  is_windy = airs.any(air => air.wind >= 40)
  if airs.any(air => air.rain > 0) {
    return if is_windy { "A dark wall of cloud" } else { "Low grey cloud" }
  }

  if airs.any(air => air.stream_rise > 0) { return "thunderheads tower" }
  if is_windy { "lens-shaped clouds" } else { "There isn't a cloud" }
}

fn panel_words(screen: Str) -> Text { screens.side_panel(screen).join(" ") }

test "the dusk sky hints at the night that comes" (number: u32) {
  var game = Game.new(number)
  expect panel_words(game.screen()).contains(true_hint(game.app.world.night_in(:tonight)))
}

test "each of the five skies is followed by its own night, and is shown until she turns in" {
  (number, hint, title) = each(
    (3, "There isn't a cloud", "A clear, still night"),
    (2, "Low grey cloud", "A night of showers"),
    (8, "A dark wall of cloud", "A stormy night"),
    (20, "lens-shaped clouds", "A dry, windy night"),
    (1, "thunderheads tower", "A cloudburst far upstream"),
  )
  var game = Game.new(u32(number))
  expect true_hint(game.app.world.night_in(:tonight)) == hint
  for key in ["", "t", "\r"] { expect panel_words(game.press(key)).contains(hint) }
  expect game.press("x").starts_with(title) and game.press("\r").contains("{title}. ")
}

// North is up.
fn arrow_for(direction: grid.Direction) -> Str {
  [["↖", "↑", "↗"], ["←", "", "→"], ["↙", "↓", "↘"]][1 + direction.dy][1 + direction.dx]
}

test "trees lean the way that a storm's wind blows, whichever way that is" {
  var arrows = Set<Text>()
  for number in 1..=24 {
    var game = Game.new(u32(number))
    land = game.app.world.valley
    trees = game.app.world.clues.first_where(clue => clue.hazard is :gale) else continue
    screen = game.press(play.keys_between(land.trailhead, trees.at))
    arrow = arrow_for(weather.Weather.new(land, :storm, 100, 20).quarters[20].wind_to)
    expect screens.side_panel(screen).has("/ leaning trees {arrow}")
    arrows.add(arrow)
  }

  expect arrows.size == 8
}

test "the stream's arrows point downhill, and the day's breeze the other way" (number: u32) {
  var game = Game.new(number)
  land = game.app.world.valley
  bed = squares.filter(square => not land.is_land(square))
  lowest = bed.min_by(square => land.ground.at(square)) else panic("there's a stream")
  (down, up) = if lowest.x == 0 { ("←", "→") } else { ("→", "←") }
  screen = game.screen()
  expect screen.contains("~{down}") and not screen.contains("~{up}")
  expect screens.side_panel(screen).has("Breeze {up} up the valley")
    == (game.app.world.night_in(:tonight).sky != :gusty)
}

test "the notes and the map give a square's cover, slope and height" {
  (keys, notes, height) = each(
    ("", ["A10 · Meadow", "Level ground", "0.7 m above the stream"], " 1"),
    ("wd", ["B9 · The stream", "Knee deep", "0.0 m above the stream"], "~~"),
    ("wwddddww", ["E6 · Meadow", "A slight slope", "3.4 m above the stream"], " 3"),
  )
  var game = Game.new(7)
  expect screens.side_panel(game.press(keys))[..3].join("|") == notes.join("|")
  spot = game.app.scout.at
  expect screens.map_glyphs(game.press("sm")).at(spot) == height
}

test "the map shows her trail and where she is, and the clock what it has cost" {
  var game = Game.new(7)
  var witness = Witness.new(game)
  witness.watch(edit game, "wwddddww")
  screen = game.screen()
  (glyphs, marked) = (screens.map_glyphs(screen), witness.seen(game).map(clue => clue.at))
  for square in squares.filter(each => not marked.has(each)) {
    expect (glyphs.at(square) == "@ ") == (square.label() == "E6")
    expect (glyphs.at(square) is "• " | "@ ") == witness.stood.has(square)
  }

  expect screen.contains("54:22 of daylight ███████████░")
  expect game.press("a").contains("53:52 of daylight")  // It's downhill, on meadow.
}

test "the cursor shows whether the tent or the fire may go there" {
  (keys, glyph) = each(("t", "/\\"), ("ts", "><"), ("t\rs", "()"), ("t\rssss", "><"))
  var game = Game.new(7)
  glyphs = screens.map_glyphs(game.press(keys))
  :placing_tent(cursor) | :placing_fire(_, cursor) = game.app.stage else panic("she's placing")
  expect glyphs.at(cursor) == glyph
}

test "a find is told with its own sight and lesson, where there's room" (number: u32, route: u32) {
  set_time_limit(120s)
  var game = Game.new(number), rng = random.new(route)
  for _ in 0..12 {
    rows = screens.messages(game.press(game.wander(edit rng)))
    told = rows.join(" ")
    :found(finds) = game.app.news else continue
    kinds = Set.of(finds.map(clue => clue.hazard))
    is_one_row = rows[0].ends_with(".")
    for hazard in Hazard.all {
      sign = clues.sign_of(hazard)
      has_room = is_one_row or (kinds.size == 2 and hazard == finds[0].hazard)
      expect told.contains(sign.sight) == (kinds.has(hazard) and kinds.size == 1)
      expect told.contains(sign.lesson) == (kinds.has(hazard) and kinds.size <= 2 and has_room)
    }
  }
}

test "a hollow is called a dip, and ground that drains isn't" {
  var game = Game.new(7)
  land = game.app.world.valley
  _ = game.press("t" + "w".repeat(17))
  var dips = 0
  for site in squares {
    is_dip = land.is_land(site)
      and squares.all(
        each => not is_within(each, site, 1) or land.ground.at(each) >= land.ground.at(site)
      )
    expect screens.side_panel(game.screen()).has("A dip that can't drain") == is_dip
    if is_dip { dips += 1 }
    _ = game.press(if site.x < 25 { "d" } else { "s" + "a".repeat(25) })
  }

  expect dips > 0
}

test "before a dry wind from the south, she isn't told of a breeze up the valley" {
  var game = Game.new(55)
  expect screens.side_panel(game.screen()).has("Steady wind ↑")
  expect game.press("t\rs\r\r").contains("The wind held steady. Put the fire downwind of the tent.")
}

test "the notes' arrow is the wind that her fire is lit in, and a breeze is one that turns" (
  number: u32,
) {
  var game = Game.new(number)
  evening = game.app.world.night_in(:tonight).scenes[..8].map(scene => scene.air.wind_to)
  note = screens.side_panel(game.press("t\r"))
      .first_where(row => row.starts_with("Breeze ") or row.starts_with("Steady wind "))
    else panic("the notes give the wind")
  expect note.contains(arrow_for(evening[0]))
  expect note.starts_with("Breeze") == evening.has(evening[0].opposite())
}

test "the report blames smoke on the breeze's turning only if it turned" (number: u32) {
  var game = Game.new(number)
  (tent, land) = (game.app.scout.at, game.app.world.valley)
  evening = game.app.world.night_in(:tonight).scenes[..8].map(scene => scene.air.wind_to)
  _ = game.press("t\r")
  for fire in camp.fire_places(land, tent).filter(place => is_within(place, tent, 1)) {
    var again = copy game
    page = again.press(play.keys_between(tent, fire) + "\r\r")
    expect page.contains("The breeze turns")
      == (page.contains("  Smoke  ") and evening.has(evening[0].opposite()))
  }
}

const nothing_new = "You look up, down and all around, and find nothing new."

test "a look that found nothing is told until she steps off its square" {
  var game = Game.new(19)
  expect game.press("  ").contains(nothing_new)
  expect game.press("a").contains(nothing_new)  // The map's edge is in the way.
  expect not game.press("d").contains(nothing_new)
}

test "a step that finds nothing takes away \"nothing new\", and leaves any other message" (
  number: u32,
  route: u32,
) {
  set_time_limit(120s)
  var game = Game.new(number), rng = random.new(route)
  var witness = Witness.new(game)
  for _ in 0..12 {
    for key in game.wander(edit rng).chars {
      (from, known) = (game.app.scout.at, witness.seen(game))
      before = screens.messages(game.screen())
      witness.watch(edit game, "{key}")
      if key == ' ' or witness.seen(game) != known or game.app.scout.is_dark() { continue }

      is_stale = before.has(nothing_new) and game.app.scout.at != from
      expect screens.messages(game.screen()) == if is_stale { ["", "", ""] } else { before }
    }
  }
}

test "a look that there's no time for is refused, and costs nothing" {
  var game = Game.new(19)
  expect game.press(" ".repeat(29) + "d").contains(" 1:19 of daylight")
  screen = game.press(" ")
  expect screens.messages(screen)[0]
    == "There isn't enough daylight left for a careful look. Press t to make camp."
  expect screen.contains(" 1:19 of daylight") and game.app.stage is :scouting
}

test "the notes tell a marked slope from a steep one" {
  (keys, label, slope) = each(("", "A8", "A marked slope"), ("w", "A7", "A steep slope"))
  var game = Game.new(8)
  notes = screens.side_panel(game.press(keys))
  expect notes[0].starts_with("{label} · ") and notes[1] == slope
}

test "heights stay on while she places the fire, but not in the night or after a retry" {
  var game = Game.new(8), plain = Game.new(8)
  corner = screens.square_named("A1")
  expect screens.map_glyphs(game.press("mt\r")).at(corner) == "10"
  var switched = copy game
  expect screens.map_glyphs(switched.press("m")).at(corner) == "^ "

  start = plain.screen()
  expect game.press("x") == plain.press("t\rx")
  expect game.press("\rr") == start
}
