import random
import ./grid { squares }
import ./play { Game, camp_at, escape }
import ./sample_games { on_the_flat, scouted, under_limbs }
import ./screens { night_names, square_named }
import ./sleep { Sleep }
import ./weather
import ./witness { Witness, is_within }

// What each of the six rows says after its night's name.
fn outcomes(screen: Str) -> List<Text> {
  rows = screens.side_panel(screen)[1..]
  List.filled_by(6, row => {
    outcome = rows[row].strip_prefix("{night_names[row]} ") else panic("{rows[row]} is misnamed")
    "{outcome.trim()}"
  })
}

test "a calm night under dead limbs is shown beside the nights that drop them" {
  var game = Game.new(10)
  page = game.press("{under_limbs}4")
  expect page.lines()[0].contains("4 What if")
  expect outcomes(page)
    == ["7h 39m", "7h 20m", "falling limb", "falling limb", "falling limb", "8h 00m"]
  expect screens.messages(page)
    == ["G4, with a fire at G5: 7h 39m of sleep.", "Minutes lost: cold 21", ""]
  expect screens.messages(game.press(each("s", "j", "\x1b[B").repeat(3))) == [
    "G4, with a fire at G5: 1h 00m of sleep.",
    "23:00  A dead limb crashes down on your tent.",
    "You saw the warning: dead limbs at G5.",
  ]
}

test "the flat that showers spared floods in a storm and in a cloudburst" {
  var game = Game.new(9)
  page = game.press("{on_the_flat}4")
  expect outcomes(page) == ["8h 00m", "6h 08m", "7h 48m", "flood", "6h 14m", "flood"]
}

test "the valley's best camp has no emergency" {
  var game = Game.new(10)
  page = game.press("wwwwddddddddt\ras\r\r4")
  expect outcomes(page) == ["7h 39m", "7h 20m", "8h 00m", "7h 54m", "8h 00m", "8h 00m"]
}

test "her own fire in dry needles spreads on the dry nights" {
  var game = Game.new(90)
  page = game.press("ddt\rd\r\r4")
  expect outcomes(page) == ["wildfire", "wildfire", "4h 40m", "4h 34m", "wildfire", "4h 40m"]
}

test "a square that only showers swamp has a warning, which a look from it shows" {
  var game = Game.new(8), careful = Game.new(8)
  page = game.press("ddddst\rx\r4ss")
  expect outcomes(page) == ["flood", "hard frost", "swamping", "flood", "6h 27m", "flood"]
  told = screens.messages(page)
  expect told[0] == "E9, with no fire: 2h 58m of sleep."
  expect told[1] == "02:00  Rainwater pours in and swamps your tent."
  (_, some(place)) = told[2].cut_text(" the warning: flattened grass at ") else panic("it warns")
  grass = square_named(place.trim_suffix("."))
  expect is_within(grass, square_named("E9"), 2)
  _ = careful.press("dddds ")
  expect careful.app.seen_clues().any(clue => clue.hazard is :runoff and clue.at == grass)
  expect screens.side_panel(careful.screen()).has("= flattened grass")
}

test "the map marks what the selected night strikes, and has a legend" {
  var game = Game.new(10)
  limbs = ["E4", "F4", "G4", "H4", "G5"].map(label => square_named(label))
  storm = screens.map_glyphs(game.press("{under_limbs}4sss"))
  expect not storm.at(limbs[0]).contains("×")
  expect limbs[1..].map(square => storm.at(square)).join(" ") == "×× /\\ ×× Y×"

  clear = screens.map_glyphs(game.press("ww"))
  expect limbs[..4].all(square => clear.at(square) is not "××" | "++")
  expect clear.at(square_named("I4")) == "++" and not clear.at(limbs[4]).contains("Y")
  expect screens.side_panel(game.screen()).last_items(3).join("|")
    == "/\\ the tent|×× danger to a tent|++ danger to a fire only"
}

test "the tent keeps its color under two clues" {
  var game = Game.new(8)
  tent = square_named("E9")
  expect screens.marks(screens.map_glyphs(game.press("ddddst\rx\r4ss")).at(tent), [:flood, :runoff])
  shown = screens.map_backgrounds(game.frame())
  expect squares.filter(square => shown.at(square) == map.tent.paper.color()) == [tent]
}

fn expect_strikes_mapped(edit game: Game, witness: Witness, tent: Square, dangers: [Danger]) {
  glyphs = screens.map_glyphs(game.screen())
  warnings = (witness.seen(game) + witness.walked_past(game)).filter(
    clue => dangers.any(danger => danger.hazard == clue.hazard and is_within(danger.at, clue.at, 2))
  )
  for square in squares {
    kinds = warnings.filter(clue => clue.at == square).map(clue => clue.hazard)
    here = dangers.filter(danger => danger.at == square)
    is_fire_only = here.size == 1 and here[0].hazard is :wildfire
    glyph = glyphs.at(square)
    if square == tent and kinds.is_empty() {
      expect glyph == "/\\"
    } else {
      expect screens.marks(glyph, kinds)
    }

    if kinds.size >= 2 { continue }
    expect glyph.ends_with("\\") == (square == tent)
    expect glyph.ends_with("+") == (square != tent and is_fire_only)
    expect glyph.ends_with("×") == (square != tent and not here.is_empty() and not is_fire_only)
  }
}

fn expect_night_told(edit game: Game, witness: Witness, slept: Sleep) {
  told = screens.messages(game.screen())
  expect told[0].ends_with(": {duration(slept.minutes())} of sleep.")
  danger = slept.strike else {
    expect told[1].starts_with("Minutes lost: ") == (slept.minutes() < 480) and told[2] == ""
    return
  }

  expect told[1] == "{weather.clock(danger.quarter)}  {danger.hazard.story}"
  expect witness.warnings_of(game, danger).has(told[2])
}

test "each row has its own night's outcome, map and story" (number: u32, route: u32) {
  set_time_limit(120s)
  var (game, witness, site) = scouted(number, route)
  _ = camp_at(edit game, site)
  (rows, world) = (outcomes(game.press("4")), game.app.world)
  for row, scenario in Scenario.all {
    slept = sleep.judge(world, site, scenario)
    expect rows[row] == (slept.strike?.hazard.title else duration(slept.minutes()))
    expect_strikes_mapped(edit game, witness, site.tent, world.dangers_in(scenario))
    expect_night_told(edit game, witness, slept)
    expect not game.press("s").contains("…")
  }
}

// The rows under "Best in any weather".
fn best_spots(screen: Str) -> Text {
  rows = screens.side_panel(screen)
  heading = rows.find("Best in any weather") else panic("it has the heading")
  rows[heading + 1..].split_where(row => row.is_empty())[0].join("|")
}

test "the best spots in any weather are named, for her trail and for the valley" {
  (number, keys, named) = each(
    (10, under_limbs, "Trail E4 7h 19m|with a fire at E5|Valley I3 7h 20m|with a fire at H4"),
    (9, on_the_flat, "Trail Z9 3h 11m|with a fire at Z10|Valley X14 7h 20m|with a fire at W15"),
    (
      10,
      "wwwwddddddddt\ras\r\r",
      "Trail I3 7h 20m|with a fire at H4|Valley I3 7h 20m|with a fire at H4",
    ),
  )
  var game = Game.new(u32(number))
  expect best_spots(game.press("{keys}4")) == named
}

test "each best spot has its fire on the line below, and her own square's is moved out of needles" {
  (number, keys, named) = each(
    (10, "t\rs\r\r", "Trail A7 5h 40m|with a fire at A8|Valley I3 7h 20m|with a fire at H4"),
    (85, "wddt\rx\r", "Trail none|Valley F12 6h 48m|with no fire"),
    (90, "ddt\rd\r\r", "Trail C6 4h 33m|with a fire at D4|Valley O4 7h 20m|with a fire at P3"),
  )
  var game = Game.new(u32(number))
  expect best_spots(game.press("{keys}4")) == named
}

test "a camp that's lucky for showers alone has that one emergency" {
  var game = Game.new(85)
  page = game.press("wddt\rx\r4")
  expect outcomes(page) == ["7h 28m", "6h 32m", "swamping", "7h 22m", "7h 28m", "7h 28m"]
}

// Her camp copied to a square, by the rule in NOTES.md.
fn plain_copy(world: World, own: Camp, tent: Square) -> Camp {
  lit = own.fire else return Camp { tent, fire: none }
  var fire: Square? = none, least_gap = Int.max_value()
  for place in squares {
    if place == tent or not is_within(place, tent, 3) or not world.valley.is_land(place) {
      continue
    }

    if world.clues.any(clue => clue.hazard is :wildfire and is_within(clue.at, place, 1)) {
      continue
    }

    gap = (place.x - tent.x - (lit.x - own.tent.x)).pow(2)
      + (place.y - tent.y - (lit.y - own.tent.y)).pow(2)
    if gap < least_gap { (fire, least_gap) = (place, gap) }
  }

  Camp { tent, fire }
}

// Tries the squares in the order that breaks ties, and keeps the first of the best.
fn plain_best(world: World, own: Camp, tents: [Square]) -> Text {
  var best = "none", most = -1
  for tent in squares.sorted_by(
    each => max((each.x - own.tent.x).abs(), (each.y - own.tent.y).abs())
  ) {
    if not tents.has(tent) or not world.valley.is_land(tent) { continue }
    site = plain_copy(world, own, tent)
    nights = Scenario.all.map(scenario => sleep.judge(world, site, scenario))
    if nights.all(slept => slept.strike is none and slept.minutes() > most) {
      most = nights.map(slept => slept.minutes()).sorted()[0]
      fire = site.fire.map(at => "a fire at {at.label()}") else "no fire"
      best = "{tent.label()} {duration(most)}|with {fire}"
    }
  }

  best
}

fn expect_best_spots_found(edit game: Game, own: Camp) {
  world = game.app.world
  (trail, valley) = (plain_best(world, own, game.app.scout.trail), plain_best(world, own, squares))
  expect best_spots(game.press("4")) == "Trail {trail}|Valley {valley}"
}

test "the best spots agree with a plain search" (number: u32, route: u32) {
  set_time_limit(120s)
  var (game, _, site) = scouted(number, route)
  _ = camp_at(edit game, site)
  expect_best_spots_found(edit game, site)
}

// Retries the valley at each best spot, knowing only what the page says of it.
fn expect_best_spots_as_told(edit game: Game, own: Camp) {
  _ = camp_at(edit game, own)
  rows = screens.side_panel(game.press("4"))
  for index, row in rows {
    ["Trail" | "Valley", label, hours, minutes] = row.words().list() else continue
    site = screens.camp_named("{label}, {rows[index + 1]}")
    var again = copy game
    _ = again.press("r")
    _ = again.press(play.keys_between(again.app.scout.at, site.tent) + "t")
    _ = camp_at(edit again, site)
    nights = outcomes(again.press("4"))
    expect nights.all(outcome => outcome[0].is_digit())
    expect nights.sorted()[0] == "{hours} {minutes}"
  }

  expect not game.screen().contains("…")
}

test "camping at a best spot as the page says is sound, and gives its sleep on the poorest night" (
  number: u32,
  route: u32,
) {
  set_time_limit(120s)
  var (game, _, site) = scouted(number, route)
  expect_best_spots_as_told(edit game, site)
}

test "a best spot is as the page says after her own fire was in dry needles" (
  number: u32,
  route: u32,
) {
  set_time_limit(120s)
  var (game, site) = sample_games.scouted_to_needles(number, route) else return
  expect_best_spots_as_told(edit game, site)
  expect_best_spots_found(edit game, site)
}

test "Enter opens the page for another spot, and Esc goes back to its row" {
  var game = Game.new(10)
  own = game.press("{under_limbs}4")
  spots = game.press("2s")
  expect spots.lines()[23].contains("Enter what if") and spots.lines()[23].contains("q quit")
  page = game.press("\r")
  expect screens.messages(page)[0] == "E4, with a fire at E5: 7h 37m of sleep."
  expect outcomes(page) == ["7h 37m", "7h 19m", "8h 00m", "8h 00m", "8h 00m", "8h 00m"]
  expect best_spots(page) == "Trail E4 7h 19m|with a fire at E5|Valley I3 7h 20m|with a fire at H4"
  expect page.lines()[23].contains("Esc back") and page.lines()[23].contains("q quit")
  expect screens.map_glyphs(page).at(square_named("E4")) == "/\\"
  expect game.press("sss{escape}") == spots
  expect game.press("4") == own
}

test "reached any other way, the page is about her own camp, and Esc stays there" {
  var game = Game.new(10)
  own = game.press("{under_limbs}4")
  expect game.press("2s" + each("4", "dd", "\r4", "\rad", "\rda", "\r14")) == own
  expect not own.contains("Esc") and game.press(escape) == own
}

test "Enter does nothing on the other pages" {
  var game = Game.new(10)
  page = game.press(under_limbs + each("1", "3s", "4s", "2s\rs"))
  expect game.press("\r") == page
}

test "Esc brings a row far down a long list back into view" {
  var game = Game.new(1)
  spots = game.press("ww{"d".repeat(25)}t\rx\r2{"s".repeat(22)}")
  _ = game.press("\r")
  back = game.press(escape)
  expect screens.messages(back) == screens.messages(spots)
  label = screens.messages(back)[0].cut(',').0
  expect screens.side_panel(back).any(row => row.contains(" {label} "))
}

test "a spot is sound exactly when none of its six rows is an emergency" (number: u32, route: u32) {
  set_time_limit(120s)
  var (game, _, site) = scouted(number, route)
  first_page = camp_at(edit game, site)
  best = best_spots(game.press("4"))
  :morning(morning) = copy game.app.stage else panic("it's morning")
  _ = game.press("2")
  for spot in morning.report.spots {
    listed = screens.messages(game.screen())
    page = game.press("\r")
    expect listed[0].starts_with(screens.messages(page)[0]) and best_spots(page) == best
    tent = spot.site.tent
    expect spot.site
      == if tent == site.tent { site } else { plain_copy(game.app.world, site, tent) }
    expect spot.is_sound() == outcomes(page).all(outcome => outcome[0].is_digit())
    _ = game.press(escape)
    _ = game.press("s")
  }

  expect game.press("1") == first_page
}

test "she can watch the storm flood her camp, and her own night stays as it was" {
  var game = Game.new(9)
  first_page = game.press(on_the_flat)
  expect first_page.contains("A night of showers.") and first_page.contains("You slept 8h 00m")
  storm_row = game.press("4sss")
  expect game.press("v").starts_with("What if · A stormy night")
  expect not game.wait(20).contains("!!")
  flooded = game.wait(1)
  expect flooded.contains("01:15  The stream bursts its banks and sweeps through your tent.")
  expect screens.map_glyphs(flooded).at(square_named("Z12")) == "!!"
  expect game.press("\r") == storm_row
  expect game.press("1") == first_page
  expect game.press("v").starts_with("A night of showers")
  expect not game.wait(39).contains("!!")
  expect game.wait(1) == first_page
}

test "a night at another spot ends back on that spot and row, and Esc still goes back" {
  var game = Game.new(10)
  spots = game.press("{under_limbs}2s")
  row = each(0..6)
  page = game.press("\r" + "s".repeat(row))
  dusk = game.press("v")
  expect dusk.starts_with("What if · ") == (row > 0) and dusk.contains("At your tent, E4")
  expect screens.map_glyphs(dusk).at(square_named("E5")) == "()"
  expect page == if each(true, false) { game.wait(40) } else { game.press(" dd\r") }
  expect game.press(escape) == spots
}

test "on the other pages, v plays her own night and ends on the first page" {
  var game = Game.new(10)
  dusk = game.press(under_limbs.trim_suffix("\r"))
  first_page = game.press("\r")
  expect game.press(each("", "2s", "3s", "4ss1", "2s\rss3") + "v") == dusk
  expect game.press("\r") == first_page
}

test "whatever she looks at or watches, her night and its report stay the same" (
  number: u32,
  route: u32,
) {
  set_time_limit(120s)
  var (game, _, site) = scouted(number, route)
  var rng = random.new(route)
  _ = camp_at(edit game, site)
  var untouched = copy game
  keys = "wsssad2244ppvv \r\r\r\x1b".char_list()
  for _ in 0..60 {
    expect not game.press("{keys[rng.below(keys.size)]}").contains("…")
  }

  if game.app.stage is :night(_) { _ = game.press("\r") }
  for key in ["1", "2", "3", "4", "1v"] { expect game.press(key) == untouched.press(key) }
  expect game.app == untouched.app
}
