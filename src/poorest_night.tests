// Plays the second page's list of poorest nights.
import ./play { Game, red_rows, selected_row, square_named }

// Valley 10, with the tent at G4 and the fire at G5, under dead limbs.
const under_limbs = "wwwddddddt\rs\r\r"

// Valley 9, with the tent at Z12 and the fire at Z13, on the flood flat.
const on_the_flat = "ssst\rs\r\r"

const escape = "\x1b"

fn heading(screen: Str) -> Text { play.side_panel(screen)[0] }

// The list's rows that are on the screen.
fn rows(screen: Str) -> List<Text> {
  play.side_panel(screen)[1..]
    .filter(row => not row.is_empty())
    .map(row => row.words().list().join(" "))
}

test "p ranks the spots by their poorest night, and maps and tells that night" {
  var game = Game.new(10)
  page = game.press("{under_limbs}2p")
  expect heading(page) == "Sleep, poorest night"
  expect rows(page) == [
    "1 E4 7h 19m",
    "2 A6 6h 44m",
    "3 C4 6h 12m",
    "4 A5 6h 08m",
    "5 A7 5h 40m",
    "6 A4 4h 44m",
    "7 B4 4h 36m",
    "8 D4 swamping",
    "9 You falling limb",
    "9 F4 falling limb",
  ]
  expect red_rows(edit game) == rows(page)[7..]
  expect selected_row(edit game) == "9 You falling limb"
  expect play.messages(page) == [
    "G4, with a fire at G5: 0h 00m of sleep. Poorest night: Dry wind.",
    "20:00  A dead limb crashes down on your tent.",
    "",
  ]

  glyphs = play.map_glyphs(page)
  expect ["A6", "A4", "D4", "F4", "G4"].map(label => glyphs.at(square_named(label)))
    == ["6 ", "4 ", "!!", "!!", "/\\"]
}

test "the selected spot stays selected when she switches, either way" {
  var game = Game.new(10)
  page = game.press("{under_limbs}2sp")
  expect selected_row(edit game) == "1 E4 7h 19m"
  expect play.messages(page) == [
    "E4, with a fire at E5: 7h 19m of sleep. Poorest night: Clear.",
    "Minutes lost: cold 41",
    "",
  ]
  back = game.press("sp")
  expect heading(back) == "Sleep, the same night"
  expect rows(back)[2] == "3 A6 7h 10m" and selected_row(edit game) == "3 A6 7h 10m"
}

test "spots that tie share a place, in the order of last night's list" {
  var game = Game.new(7)
  expect rows(game.press("sssst\rs\r\r2p"))
    == ["1 A13 6h 35m", "1 You 6h 35m", "3 A12 6h 12m", "4 A11 3h 36m", "5 A10 flood"]
}

test "last night is named where it ties for the poorest" {
  var game = Game.new(22)
  page = game.press("wwwwt\rx\r2p")
  expect rows(page) == ["1 You 6h 15m", "2 A7 flood", "3 A9 swamping", "4 A10 swamping"]
  expect play.messages(page) == [
    "A6, with no fire: 6h 15m of sleep. Poorest night: Last night.",
    "Minutes lost: cold 41, ground 32, chilled 32",
    "",
  ]
}

test "a red row comes after a safe one, even if it gave more sleep" {
  var game = Game.new(15)
  page = game.press("sssst\rx\r2p")
  expect rows(page)[..2] == ["1 A14 2h 40m", "2 You 2h 08m"]
  expect red_rows(edit game) == rows(page)[2..]
  expect play.messages(game.press("sssswww"))[0].contains("2h 08m")
  expect play.messages(game.press("s"))[0].starts_with("A11, with no fire: 2h 14m of sleep.")
}

test "the poorest night is the one with the least sleep, even where another has an emergency" {
  var game = Game.new(170)
  expect game.press("wwwddddt\rx\r").contains("This camp wasn't safe.")
  _ = game.press("2")
  while not game.screen().contains("This was your camp.") { _ = game.press("s") }
  expect play.messages(game.press("p"))[0]
    == "E10, with no fire: 2h 33m of sleep. Poorest night: Clear."
  expect selected_row(edit game).ends_with(" You 2h 33m")
}

test "reached any other way, the page shows last night's list from the top" {
  var game = Game.new(9)
  first_page = game.press(on_the_flat)
  expect first_page.contains(
    "It ranks 1 of 3 spots on your trail. The safe bet was Z9, with 6h 24m."
  )
  last_night = game.press("2")
  expect heading(last_night) == "Sleep, the same night"
  expect selected_row(edit game) == "1 You 8h 00m lucky" and rows(last_night)[0].contains("You")
  expect rows(game.press("P")) == ["1 Z9 3h 11m", "2 You flood", "3 Z10 flood"]
  expect game.press("2") == last_night
  expect game.press(each("p32", "p1p2", "psad", "psda", "p\r2", "p\raa", "pv\r2")) == last_night
  expect game.press("p1") == first_page
}

test "both lists show the key, beside all the others" {
  var game = Game.new(9)
  expect game.press("{on_the_flat}2").lines()[23]
    == "←→ page ↑↓ select Enter what if p poorest v view r retry n new ? guide q quit"
  expect game.press("p").lines()[23]
    == "←→ page ↑↓ select Enter what if p last night v view r retry n new ? guide q quit"
}

test "elsewhere p does nothing" {
  var game = Game.new(9)
  in_report = each("", "3s", "4s", "2\r", "2p\r", "2p?", "2pv")
  page = game.press(each("", "t", "t\r", "t\rx", on_the_flat + in_report))
  before = copy game.app
  expect game.press("p") == page and game.app == before
}

test "the guide leaves the list and its spot as they were" {
  var game = Game.new(9)
  page = game.press("{on_the_flat}2ps")
  expect game.press("?{escape}") == page
}
