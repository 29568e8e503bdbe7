// Plays the report's fourth page.
import ./grid { Square, squares }
import ./hazards { Danger }
import ./play { Game, Witness, camp_at, is_within, scouted, square_named }
import ./sleep { Sleep, duration }
import ./weather
import ./world { Scenario }

// Valley 10, with the tent at G4 and the fire at G5, under dead limbs.
const under_limbs = "wwwddddddt\rs\r\r"

// Valley 9, with the tent at Z12 and the fire at Z13, on the flood flat.
const on_the_flat = "ssst\rs\r\r"

const night_names = ["Last night", "Clear", "Showers", "Storm", "Dry wind", "Cloudburst"]

// What each of the six rows says after its night's name.
fn outcomes(screen: Str) -> List<Text> {
  rows = play.side_panel(screen)[1..]
  List.filled_by(6, row => {
    outcome = rows[row].strip_prefix("{night_names[row]} ") else panic("{rows[row]} is misnamed")
    "{outcome.trim()}"
  })
}

test "a calm night under dead limbs is shown beside the nights that drop them" {
  var game = Game.new(10)
  page = game.press("{under_limbs}4")
  expect page.lines()[0].contains("4 What if")
  expect outcomes(page)
    == ["7h 39m", "7h 20m", "falling limb", "falling limb", "falling limb", "8h 00m"]
  expect play.messages(page)
    == ["G4, with a fire at G5: 7h 39m of sleep.", "Minutes lost: cold 21", ""]
  expect play.messages(game.press(each("s", "j", "\x1b[B").repeat(3))) == [
    "G4, with a fire at G5: 1h 00m of sleep.",
    "23:00  A dead limb crashes down on your tent.",
    "You saw the warning: dead limbs at G5.",
  ]
}

test "the flat that showers spared floods in a storm and in a cloudburst" {
  var game = Game.new(9)
  page = game.press("{on_the_flat}4")
  expect outcomes(page) == ["8h 00m", "6h 08m", "7h 48m", "flood", "6h 14m", "flood"]
}

test "the valley's best camp has no emergency" {
  var game = Game.new(10)
  page = game.press("wwwwddddddddt\ras\r\r4")
  expect outcomes(page) == ["7h 39m", "7h 20m", "8h 00m", "7h 54m", "8h 00m", "8h 00m"]
}

test "her own fire in dry needles spreads on the dry nights" {
  var game = Game.new(90)
  page = game.press("ddt\rd\r\r4")
  expect outcomes(page) == ["wildfire", "wildfire", "4h 40m", "4h 34m", "wildfire", "4h 40m"]
}

test "a square that only showers swamp has a warning, which a look from it shows" {
  var game = Game.new(8), careful = Game.new(8)
  page = game.press("ddddst\rx\r4ss")
  expect outcomes(page) == ["flood", "hard frost", "swamping", "flood", "6h 27m", "flood"]
  told = play.messages(page)
  expect told[0] == "E9, with no fire: 2h 58m of sleep."
  expect told[1] == "02:00  Rainwater pours in and swamps your tent."
  (_, some(place)) = told[2].cut_text(" the warning: flattened grass at ") else panic("it warns")
  grass = square_named(place.trim_suffix("."))
  expect is_within(grass, square_named("E9"), 2)
  _ = careful.press("dddds ")
  expect careful.app.seen_clues().any(clue => clue.hazard is :runoff and clue.at == grass)
  expect play.side_panel(careful.screen()).has("= flattened grass")
}

test "the map marks what the selected night strikes, and has a legend" {
  var game = Game.new(10)
  limbs = ["E4", "F4", "G4", "H4", "G5"].map(label => square_named(label))
  storm = play.map_glyphs(game.press("{under_limbs}4sss"))
  expect not storm.at(limbs[0]).contains("×")
  expect limbs[1..].map(square => storm.at(square)).join(" ") == "×× /\\ ×× Y×"

  clear = play.map_glyphs(game.press("ww"))
  expect limbs[..4].all(square => clear.at(square) is not "××" | "++")
  expect clear.at(square_named("I4")) == "++" and not clear.at(limbs[4]).contains("Y")
  expect play.side_panel(game.screen()).last_items(3).join("|")
    == "/\\ the tent|×× danger to a tent|++ danger to a fire only"
}

fn expect_strikes_mapped(edit game: Game, witness: Witness, tent: Square, dangers: [Danger]) {
  glyphs = play.map_glyphs(game.screen())
  warnings = (witness.seen(game) + witness.walked_past(game)).filter(
    clue => dangers.any(danger => danger.hazard == clue.hazard and is_within(danger.at, clue.at, 2))
  )
  for square in squares {
    kinds = warnings.filter(clue => clue.at == square).map(clue => clue.hazard)
    here = dangers.filter(danger => danger.at == square)
    is_fire_only = here.size == 1 and here[0].hazard is :wildfire
    glyph = glyphs.at(square)
    if square == tent and kinds.is_empty() {
      expect glyph == "/\\"
    } else {
      expect play.marks(glyph, kinds)
    }

    if kinds.size >= 2 { continue }
    expect glyph.ends_with("\\") == (square == tent)
    expect glyph.ends_with("+") == (square != tent and is_fire_only)
    expect glyph.ends_with("×") == (square != tent and not here.is_empty() and not is_fire_only)
  }
}

fn expect_night_told(edit game: Game, witness: Witness, slept: Sleep) {
  told = play.messages(game.screen())
  expect told[0].ends_with(": {duration(slept.minutes())} of sleep.")
  danger = slept.strike else {
    expect told[1].starts_with("Minutes lost: ") == (slept.minutes() < 480) and told[2] == ""
    return
  }

  expect told[1] == "{weather.clock(danger.quarter)}  {danger.hazard.story}"
  expect witness.warnings_of(game, danger).has(told[2])
}

test "each row has its own night's outcome, map and story" (number: u32, route: u32) {
  set_time_limit(120s)
  var (game, witness, site) = scouted(number, route)
  _ = camp_at(edit game, site)
  (rows, world) = (outcomes(game.press("4")), game.app.world)
  for row, scenario in Scenario.all {
    slept = sleep.judge(world, site, scenario)
    expect rows[row] == (slept.strike?.hazard.title else duration(slept.minutes()))
    expect_strikes_mapped(edit game, witness, site.tent, world.dangers_in(scenario))
    expect_night_told(edit game, witness, slept)
    expect not game.press("s").contains("…")
  }
}
