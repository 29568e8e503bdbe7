// Plays the second page's list of poorest nights.
import ./camp
import ./play { Game, camp_at, escape }
import ./sample_games { long_walk, on_the_flat, scouted, under_limbs }
import ./screens {
  highlighted_squares, list_rows, night_names, red_rows, selected_row, square_named,
}
import ./witness { Witness }

fn heading(screen: Str) -> Text { screens.side_panel(screen)[0] }

test "p ranks the spots by their poorest night, and maps and tells that night" {
  var game = Game.new(10)
  page = game.press("{under_limbs}2p")
  expect heading(page) == "Sleep, poorest night"
  expect list_rows(page) == [
    "1 E4 7h 19m",
    "2 A6 6h 44m",
    "3 C4 6h 12m",
    "4 A5 6h 08m",
    "5 A7 5h 40m",
    "6 A4 4h 44m",
    "7 B4 4h 36m",
    "8 D4 swamping",
    "9 You falling limb",
    "9 F4 falling limb",
  ]
  expect red_rows(edit game) == list_rows(page)[7..]
  expect selected_row(edit game) == "9 You falling limb"
  expect screens.messages(page) == [
    "G4, with a fire at G5: 0h 00m of sleep. Poorest night: Dry wind.",
    "20:00  A dead limb crashes down on your tent.",
    "",
  ]

  glyphs = screens.map_glyphs(page)
  expect ["A6", "A4", "D4", "F4", "G4"].map(label => glyphs.at(square_named(label)))
    == ["6 ", "4 ", "!!", "!!", "/\\"]
}

test "the selected spot stays selected when she switches, either way" {
  var game = Game.new(10)
  page = game.press("{under_limbs}2sp")
  expect selected_row(edit game) == "1 E4 7h 19m"
  expect screens.messages(page) == [
    "E4, with a fire at E5: 7h 19m of sleep. Poorest night: Clear.",
    "Minutes lost: cold 41",
    "",
  ]
  back = game.press("sp")
  expect heading(back) == "Sleep, the same night"
  expect list_rows(back)[2] == "3 A6 7h 10m" and selected_row(edit game) == "3 A6 7h 10m"
}

test "spots that tie share a place, in the order of last night's list" {
  var game = Game.new(7)
  expect list_rows(game.press("sssst\rs\r\r2p"))
    == ["1 A13 6h 35m", "1 You 6h 35m", "3 A12 6h 12m", "4 A11 3h 36m", "5 A10 flood"]
}

test "last night is named where it ties for the poorest" {
  var game = Game.new(22)
  page = game.press("wwwwt\rx\r2p")
  expect list_rows(page) == ["1 You 6h 15m", "2 A7 flood", "3 A9 swamping", "4 A10 swamping"]
  expect screens.messages(page) == [
    "A6, with no fire: 6h 15m of sleep. Poorest night: Last night.",
    "Minutes lost: cold 41, ground 32, chilled 32",
    "",
  ]
}

test "a red row comes after a safe one, even if it gave more sleep" {
  var game = Game.new(15)
  page = game.press("sssst\rx\r2p")
  expect list_rows(page)[..2] == ["1 A14 2h 40m", "2 You 2h 08m"]
  expect red_rows(edit game) == list_rows(page)[2..]
  expect screens.messages(game.press("sssswww"))[0].contains("2h 08m")
  expect screens.messages(game.press("s"))[0].starts_with("A11, with no fire: 2h 14m of sleep.")
}

test "a camp that a storm floods is red, though a safe night gives it less sleep" {
  var game = Game.new(792)
  page = game.press("wwwwwaaat\rx\r2p")
  expect list_rows(page) == [
    "1 Z7 6h 16m",
    "2 Y7 5h 12m",
    "3 X7 4h 07m",
    "4 Z8 3h 04m",
    "5 You flood",
    "6 Z11 swamping",
    "7 Z12 swamping",
  ]
  expect red_rows(edit game) == list_rows(page)[4..]
  told = screens.messages(game.press("ssss"))
  expect told[0] == "W7, with no fire: 3h 09m of sleep. Poorest night: Storm."
  expect told[1] == "02:15  The stream bursts its banks and sweeps through your tent."
  expect heading(game.press("\r")) == "Six nights at W7"
  expect selected_row(edit game) == "Storm flood"
}

test "of the nights with an emergency, the poorest is the one with the least sleep" {
  var game = Game.new(170)
  expect game.press("wwwddddt\rx\r").contains("This camp wasn't safe.")
  page = game.press("2p")
  expect list_rows(page) == [
    "1 C10 flood",
    "2 B10 flood",
    "3 You flood",
    "4 D10 flood",
    "5 A10 flood",
    "6 A13 flood",
    "7 A12 flood",
  ]
  expect red_rows(edit game) == list_rows(page)
  expect screens.messages(game.press("\x1b[Hss"))[0]
    == "E10, with no fire: 2h 35m of sleep. Poorest night: Storm."
}

test "reached any other way, the page shows last night's list from the top" {
  var game = Game.new(9)
  first_page = game.press(on_the_flat)
  expect first_page.contains(
    "It ranks 1 of 3 spots on your trail. The safe bet was Z9, with 6h 24m."
  )
  last_night = game.press("2")
  expect heading(last_night) == "Sleep, the same night"
  expect selected_row(edit game) == "1 You 8h 00m lucky"
    and list_rows(last_night)[0].contains("You")
  expect list_rows(game.press("P")) == ["1 Z9 3h 11m", "2 You flood", "3 Z10 flood"]
  expect game.press("2") == last_night
  expect game.press(each("p32", "p1p2", "psad", "psda", "p\r2", "p\raa", "pv\r2")) == last_night
  expect game.press("p1") == first_page
}

test "both lists show the key, beside all the others" {
  var game = Game.new(9)
  expect game.press("{on_the_flat}2").lines()[23]
    == "←→ page ↑↓ select Enter what if p poorest v view r retry n new ? guide q quit"
  expect game.press("p").lines()[23]
    == "←→ page ↑↓ select Enter what if p last night v view r retry n new ? guide q quit"
}

test "elsewhere p does nothing" {
  var game = Game.new(9)
  in_report = each("", "3s", "4s", "2\r", "2p\r", "2p?", "2pv")
  page = game.press(each("", "t", "t\r", "t\rx", on_the_flat + in_report))
  before = copy game.app
  expect game.press("p") == page and game.app == before
}

test "the guide leaves the list and its spot as they were" {
  var game = Game.new(9)
  page = game.press("{on_the_flat}2ps")
  expect game.press("?{escape}") == page
}

test "Enter opens a spot's poorest night, and Esc comes back to the same list and spot" {
  var game = Game.new(9)
  expect list_rows(game.press("{on_the_flat}2p")) == ["1 Z9 3h 11m", "2 You flood", "3 Z10 flood"]
  list = game.press("w")
  page = game.press("\r")
  expect heading(page) == "Six nights at Z9" and selected_row(edit game) == "Dry wind 3h 11m"
  expect screens.messages(page)[0] == "Z9, with a fire at Z10: 3h 11m of sleep."
  expect game.press("v").starts_with("What if · A dry, windy night")
  expect game.press("\r") == page
  expect game.press(each("", "ww") + escape) == list
  expect heading(list) == "Sleep, poorest night" and selected_row(edit game) == "1 Z9 3h 11m"
}

test "back in last night's list, Enter opens last night again" {
  var game = Game.new(9)
  list = game.press("{on_the_flat}2pwp")
  expect heading(game.press("\r")) == "Six nights at Z9"
  expect selected_row(edit game) == "Last night 6h 24m"
  expect game.press(escape) == list
}

// A spot's poorest night, as the fourth page tells it.
data Poorest {
  tent: Text,
  is_own: Bool,
  night: Text,
  outcome: Text,
  minutes: Int,
  told: List<Text>,
}

fn Poorest.is_safe(self) -> Bool { @outcome[0].is_digit() }

// A higher score is a better night, and any safe one is above any other.
fn Poorest.score(self) -> Int {
  @minutes + if @is_safe() { 1000 } else { 0 }
}

// Reads the sleep from a line such as "D6, with a fire at C6: 8h 00m of sleep."
fn minutes_in(line: Str) -> Int {
  [hours, minutes, ..] = (line.cut(':').1 else panic("it gives the sleep")).words().list()
    else panic("it has hours and minutes")
  60 * (hours.trim_suffix("h").to_int() else panic("{hours} isn't hours"))
    + (minutes.trim_suffix("m").to_int() else panic("{minutes} isn't minutes"))
}

// Goes through the six nights of the spot that's selected in last night's list, and comes back.
fn read_poorest(edit game: Game) -> Poorest {
  is_own = game.screen().contains("This was your camp.")
  var nights = List<Poorest>()
  for row, night in night_names {
    page = game.press(if row == 0 { "\r" } else { "s" })
    told = screens.messages(page)
    outcome = list_rows(page)[row].trim_prefix("{night} ")
    nights.push(Poorest {
      tent: told[0].cut(',').0,
      is_own,
      night,
      outcome,
      minutes: minutes_in(told[0]),
      told,
    })
  }

  _ = game.press(escape)
  struck = nights.filter(night => not night.is_safe())
  (if struck.is_empty() { nights } else { struck }).sorted_by(night => night.minutes)[0]
}

// Checks the selected row, its square and its details, and then what Enter and p make of it.
fn expect_selected(edit game: Game, spot: Poorest, place: Int) {
  list = game.screen()
  row = "{place} {if spot.is_own { "You" } else { spot.tent }} {spot.outcome}"
  expect selected_row(edit game) == row and red_rows(edit game).has(row) == not spot.is_safe()
  expect not list.contains("…") and not list.contains("ucky")

  square = square_named(spot.tent)
  hours = if spot.is_safe() { "{spot.minutes / 60} " } else { "!!" }
  expect screens.map_glyphs(list).at(square) == if spot.is_own { "/\\" } else { hours }
  expect highlighted_squares(edit game) == [square]
  expect screens.messages(list)[0] == "{spot.told[0]} Poorest night: {spot.night}."
  expect screens.messages(list)[1] == spot.told[1]

  expect screens.messages(game.press("\r")) == spot.told
  expect selected_row(edit game) == "{spot.night} {spot.outcome}"
  expect screens.messages(game.press(escape)) == screens.messages(list)
  expect screens.messages(game.press("p"))[0].starts_with("{spot.told[0].cut(':').0}:")
  expect selected_row(edit game).contains(if spot.is_own { " You " } else { " {spot.tent} " })
  _ = game.press("p")
  expect selected_row(edit game) == row
}

// Works the list out from last night's list and the fourth page, and checks each of its rows.
fn expect_list(edit game: Game) -> List<Poorest> {
  var spots = List<Poorest>()
  for index in 0..game.app.scout.trail.count(square => game.app.world.valley.is_land(square)) {
    _ = game.press(if index == 0 { "2" } else { "s" })
    spots.push(read_poorest(edit game))
  }

  spots.sort_by(spot => -spot.score())
  _ = game.press("2p\x1b[H")
  for spot in spots {
    expect_selected(edit game, spot, 1 + spots.count(other => other.score() > spot.score()))
    _ = game.press("s")
  }

  spots
}

test "each row agrees with the fourth page" (number: u32, route: u32) {
  set_time_limit(120s)
  var (game, _, site) = scouted(number, route)
  _ = camp_at(edit game, site)
  _ = expect_list(edit game)
}

test "a red row doesn't share a place with a safe one that gave the same sleep" {
  var game = Game.new(16)
  _ = game.press("ssssssst\rx\r")
  spots = expect_list(edit game)
  expect spots.any(
    safe => safe.is_safe() and spots.any(red => not red.is_safe() and red.minutes == safe.minutes)
  )
}

test "the list fits, and keeps its spot in view, after a trail of over a hundred spots" {
  set_time_limit(120s)
  var game = Game.new(1)
  var witness = Witness.new(game)
  witness.watch(edit game, long_walk)
  _ = camp_at(edit game, camp.Camp { tent: square_named("A8"), fire: square_named("A7") })
  top = game.press("2")
  expect expect_list(edit game).size > 100
  expect game.press("2") == top
}

test "the minutes lost before an emergency are told after it" {
  var game = Game.new(9)
  expect screens.messages(game.press("{on_the_flat}2p")) == [
    "Z12, with a fire at Z13: 2h 57m of sleep. Poorest night: Storm.",
    "01:15  The stream bursts its banks and sweeps through your tent.",
    "Minutes lost: wet 10, wind 8",
  ]
}
