// Plays the report's fourth page.
import ./play { Game, is_within, square_named }

// Valley 10, with the tent at G4 and the fire at G5, under dead limbs.
const under_limbs = "wwwddddddt\rs\r\r"

// Valley 9, with the tent at Z12 and the fire at Z13, on the flood flat.
const on_the_flat = "ssst\rs\r\r"

const night_names = ["Last night", "Clear", "Showers", "Storm", "Dry wind", "Cloudburst"]

// What each of the six rows says after its night's name.
fn outcomes(screen: Str) -> List<Text> {
  rows = play.side_panel(screen)[1..]
  List.filled_by(6, row => {
    outcome = rows[row].strip_prefix("{night_names[row]} ") else panic("{rows[row]} is misnamed")
    "{outcome.trim()}"
  })
}

test "a calm night under dead limbs is shown beside the nights that drop them" {
  var game = Game.new(10)
  page = game.press("{under_limbs}4")
  expect page.lines()[0].contains("4 What if")
  expect outcomes(page)
    == ["7h 39m", "7h 20m", "falling limb", "falling limb", "falling limb", "8h 00m"]
  expect play.messages(page)
    == ["G4, with a fire at G5: 7h 39m of sleep.", "Minutes lost: cold 21", ""]
  expect play.messages(game.press(each("s", "j", "\x1b[B").repeat(3))) == [
    "G4, with a fire at G5: 1h 00m of sleep.",
    "23:00  A dead limb crashes down on your tent.",
    "You saw the warning: dead limbs at G5.",
  ]
}

test "the flat that showers spared floods in a storm and in a cloudburst" {
  var game = Game.new(9)
  page = game.press("{on_the_flat}4")
  expect outcomes(page) == ["8h 00m", "6h 08m", "7h 48m", "flood", "6h 14m", "flood"]
}

test "the valley's best camp has no emergency" {
  var game = Game.new(10)
  page = game.press("wwwwddddddddt\ras\r\r4")
  expect outcomes(page) == ["7h 39m", "7h 20m", "8h 00m", "7h 54m", "8h 00m", "8h 00m"]
}

test "her own fire in dry needles spreads on the dry nights" {
  var game = Game.new(90)
  page = game.press("ddt\rd\r\r4")
  expect outcomes(page) == ["wildfire", "wildfire", "4h 40m", "4h 34m", "wildfire", "4h 40m"]
}

test "a square that only showers swamp has a warning, which a look from it shows" {
  var game = Game.new(8), careful = Game.new(8)
  page = game.press("ddddst\rx\r4ss")
  expect outcomes(page) == ["flood", "hard frost", "swamping", "flood", "6h 27m", "flood"]
  told = play.messages(page)
  expect told[0] == "E9, with no fire: 2h 58m of sleep."
  expect told[1] == "02:00  Rainwater pours in and swamps your tent."
  (_, some(place)) = told[2].cut_text(" the warning: flattened grass at ") else panic("it warns")
  grass = square_named(place.trim_suffix("."))
  expect is_within(grass, square_named("E9"), 2)
  _ = careful.press("dddds ")
  expect careful.app.seen_clues().any(clue => clue.hazard is :runoff and clue.at == grass)
  expect play.side_panel(careful.screen()).has("= flattened grass")
}
