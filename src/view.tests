// Valley 7 starts at A10, and its stream is at A8.
import random
import ./clues
import ./grid
import ./hazards
import ./play { Game, escape }
import ./screens

test "the whole valley fits on the screen, with its map references" {
  var game = Game.new(7)
  screen = game.screen()
  expect screen.contains("valley 7") and screen.contains("X Y Z") and screen.contains("\n18 ")
  expect screen.contains("~~") and screen.contains("♣") and screen.contains("quit")
}

test "m swaps the trees for heights, and back" {
  var game = Game.new(7)
  expect game.press("m").contains(" 3 3")
  expect not game.press("m").contains(" 3 3")
}

test "a small window asks for more room, and can still be quit" {
  var game = Game.new(7, each((79, 24), (80, 23)))
  expect game.screen().contains("at least 80 columns by 24 rows")
  _ = game.press("q")
  expect game.session.has_quit()
}

test "arrows, WASD and HJKL all walk, and walking spends daylight" {
  var game = Game.new(7)
  start = game.app.scout.at
  expect game.screen().contains("60:00 of daylight")
  expect not game.press(each("\x1b[A", "w", "k")).contains("60:00")
  expect game.app.scout.at == start.toward(:north)
}

test "a look takes two minutes, and names what it finds" {
  var game = Game.new(7)
  known = game.app.seen_clues()
  expect game.screen().contains("Not all searched yet")
  screen = game.press(" ")
  expect screen.contains("58:00") and not screen.contains("Not all searched yet")
  fresh = game.app.seen_clues().filter(clue => not known.has(clue))
  expect not fresh.is_empty() and fresh.all(clue => screen.contains(clue.at.label()))
  expect game.press(" ").contains("nothing new")
}

test "the tent goes only on her dry trail, and the screen says why not" {
  var game = Game.new(7)
  expect game.press("wwt\r").contains("That's in the stream.")
  expect game.press("sss\r").contains("only pitch where you've stood")
  expect game.press("w\r").contains("Where will you light your fire?")
}

test "the fire has to be off the tent and near it" {
  var game = Game.new(7)
  expect game.press("t\r\r").contains("Move the fire off your tent.")
  expect game.press("ssss\r").contains("within three squares")
  _ = game.press("w\r")
  expect game.app.stage is :night(playback) and playback.site.fire?.label() == "A13"
}

test "she can do without a fire" {
  var game = Game.new(7)
  _ = game.press("t\rx")
  expect game.app.stage is :night(playback)
    and playback.site.fire is none
    and playback.site.tent.label() == "A10"
}

test "Esc goes back to scouting, until it's dark" {
  var game = Game.new(7)
  _ = game.press("t\r")
  expect game.press(escape).contains("Where will you pitch your tent?")
  expect game.press(escape).contains("make camp")
  expect game.press(" ".repeat(30)).contains("too dark to scout")
  expect game.press(escape).contains("too dark to scout")
}

test "the night plays by itself, from the fire's smoke to cold air, and ends in the morning" {
  var game = Game.new(7)
  dusk = game.press("t\rs\r")
  expect dusk.contains("20:00") and dusk.contains("()") and dusk.contains("▒▒")
  late = game.wait(20)
  expect late.contains("01:00") and not late.contains("()") and late.contains("::::::")
  _ = game.wait(20)
  expect game.app.stage is :morning(_)
}

test "the night can be paused, stepped through and skipped" {
  var game = Game.new(7)
  _ = game.press("t\rx ")
  expect game.wait(4).contains("paused · 20:00")
  expect game.press("addd").contains("paused · 20:45")
  expect game.press("d".repeat(50)).contains("paused · 05:45")
  _ = game.press("\r")
  expect game.app.stage is :morning(_)
}

test "the report tells an emergency, and whether she saw its warning" {
  var hasty = Game.new(1), careful = Game.new(1)
  unwarned = hasty.press("t\rx\r")
  expect unwarned.contains("This camp wasn't safe.") and unwarned.contains("bursts its banks")
  expect unwarned.contains("You walked past the warning: flood debris")
  expect not unwarned.contains("With a fire at")  // No fire would have saved it.
  expect careful.press(" t\rx\r").contains("You saw the warning: flood debris")
}

test "the report says what cost her sleep, and how her spot and her fire compare" {
  var game = Game.new(7)
  screen = game.press("wwddddwwt\ra\r\r")
  expect screen.contains("at E6, with a fire at D6.") and screen.contains("Poor ground")
  expect screen.contains("of 7 spots on your trail")
  game = Game.new(7)
  expect game.press("t\rx\r").contains("With a fire at")
}

test "from the report she can watch again, retry the valley or start another" {
  var game = Game.new(7)
  morning = game.press("st\rs\r\r")
  expect game.app.stage is :morning(_)
  expect game.press("v").contains("20:00") and game.press("\r") == morning
  _ = game.press("r")
  expect game.app == App.new(7)
  expect game.press("t\rx\rn").contains("60:00 of daylight") and game.app.world.number != 7
}

test "the spots page lists each spot, and tells the one that's selected" {
  var game = Game.new(1)
  screen = game.press("wwddt\rx\r2")
  :morning(morning) = game.app.stage else panic("it's morning")
  spots = morning.report.spots
  expect spots.size == 5 and screen.contains(" You ") and screen.contains("A8  flood")
  expect screen.contains("{spots[0].site.tent.label()}, with no fire")
  expect game.press(each("\x1b[B", "j")).contains("{spots[1].site.tent.label()}, with no fire")
  expect game.press("j".repeat(9)).contains("bursts its banks")
}

test "left and right go round the report's pages" {
  var game = Game.new(1)
  first = game.press("t\rx\r")
  expect game.press("\x1b[C").contains("Sleep, the same night")
  expect game.press("\x1b[C").contains("3 unseen (!), 1 seen")
  expect game.press("\x1b[C").contains("Six nights at")
  expect game.press("\x1b[C") == first
  expect game.press("\x1b[D").contains("Six nights at")
  expect game.press("\x1b[D").contains("You walked past the")
}

test "what she finds with the last of the light is still announced" {
  var game = Game.new(7)
  expect game.press("da".repeat(58)).contains("2:00 of daylight")
  expect game.press(" ").contains("In the last light you notice flattened grass at")
}

test "a camp on the flood plain that gets a dry night is called lucky" {
  var game = Game.new(7)
  expect game.press("t\rx\r").contains("Lucky this time. It risks flood")
  expect game.press("2").contains("Lucky this time.")
  game = Game.new(7)
  expect not game.press("wwddddwwt\ra\r\r").contains("Lucky")
}

test "the guide explains every clue, and holds the game still while it's open" {
  var game = Game.new(7)
  _ = game.press("t\rx")
  guide = game.press("?")
  for hazard in hazards.Hazard.all { expect guide.contains(clues.sign_of(hazard).lesson) }
  expect guide.contains("spend daylight") and game.wait(4) == guide
  expect game.press(each("?", escape)).contains("20:00")
}

// Reads "You notice dead limbs at C7, F8; flood debris at D5." as "dead limbs at C7" and so on.
fn announced(screen: Str) -> List<Text> {
  messages = screen.lines()[20..23].join(" ")
  (_, some(rest)) = messages.cut_text("ou notice ") else return []
  var finds = List<Text>()
  for group in rest.cut('.').0.split_text("; ") {
    (title, some(labels)) = group.cut_text(" at ") else panic("it names a place")
    for label in labels.split_text(", ") { finds.push("{title} at {label}") }
  }

  finds
}

// This follows the game from its screens, and doesn't ask the scout what she has seen.
test "the clues page lists just what was announced, and what else she came near" (
  number: u32,
  route: u32,
) {
  set_time_limit(120s)
  var game = Game.new(number), rng = random.new(route)
  var told = Set.of(announced(game.screen())), stood = Set.of([game.app.scout.at])
  upstream = if game.app.world.valley.downstream is :east { "a" } else { "d" }
  while game.app.stage is :scouting {
    key = ["w", "a", "s", "d", " ", upstream][rng.below(6)]
    told.extend(announced(game.press(key)))
    stood.add(game.app.scout.at)
  }

  near = game.app.world.clues.filter(clue => {
    stood.any(spot => (spot.x - clue.at.x).abs() <= 3 and (spot.y - clue.at.y).abs() <= 3)
  })

  expected = near.map(clue => {
    name = "{clue.sign().title} at {clue.at.label()}"
    if told.has(name) { "You saw the {name}." } else { "You walked past the {name}, unseen." }
  })

  _ = game.press(play.keys_between(game.app.scout.at, game.app.world.valley.trailhead))
  first = game.press("\rx\r3")
  expect first.contains("{near.size - told.size} unseen (!), {told.size} seen")
  var listed: List<Text> = [first.lines()[20]]
  for _ in 1..near.size { listed.push(game.press("j").lines()[20]) }
  expect near.is_empty() or listed.sorted() == expected.sorted()
}

fn mash_keys(number: u32, route: u32) {
  var game = Game.new(number), rng = random.new(route)
  tonight = game.app.world
  keys = "wasdwasd txm??234pv\r\r\r\x1b".char_list()
  for _ in 0..150 {
    // A widget that has no room for its text ends in an ellipsis.
    expect not game.press("{keys[rng.below(keys.size)]}").contains("…")
  }

  expect game.app.world == tonight
}

test "whatever is pressed, nothing is cut off and the night never changes" (
  number: u32,
  route: u32,
) {
  set_time_limit(120s)
  mash_keys(number, route)
}

test "a spot with four troubles and a risk fits below the map" { mash_keys(3_253_726_145, 240) }

// The rows below the map, as one text.
fn told_after(number: u32, keys: Str) -> Text {
  var game = Game.new(number)
  screens.messages(game.press(keys)).join(" ")
}

test "a crowded trailhead's clues are all told" {
  expect told_after(498, "").contains("flood debris at Z10; broken rock at Y11.")
}

test "a long list of two kinds of clue is told to its end" {
  told = told_after(288, "aaaaaaaaaaaaaaaasss ")
  expect told.contains("frosted ferns at L10, I12, L13") and not told.contains("…")
}

test "the last light's finds stay whole when the tent is refused" {
  told = told_after(7, "da".repeat(58) + " ss")
  expect told.contains("only pitch where you've stood") and not told.contains("…")
}

test "a spot with six risks names them all" {
  var game = Game.new(623)
  _ = game.press("aaaaaaaaaaaaaaaaaaassssssst\rdddw\r\r2")
  while not game.screen().contains("This was your camp.") { _ = game.press("j") }
  expect game.screen().contains("flood, swamping, falling limb, rockfall, hard frost, wildfire.")
  expect game.screen().contains("Minutes lost: ")
}

// Presses a key, and checks that the screen names every clue that it turns up.
fn expect_finds_told(edit game: Game, key: Str) {
  known = game.app.seen_clues()
  screen = game.press(key)
  told = announced(screen)
  expect not screen.contains("…")
  for clue in game.app.seen_clues().filter(each => not known.has(each)) {
    expect told.has("{clue.sign().title} at {clue.at.label()}")
  }
}

test "every find is told in full, where clues are thickest and in the last light" {
  set_time_limit(120s)
  start = Game.new(u32(each(1, 7, 8, 15, 86, 288, 403, 637, 18_354)))
  found = start.app.world.clues
  thickest = grid.squares.sorted_by(square => -found.count(clue => clue.at.distance(square) <= 3))
  for square in thickest.first_items(12) {
    var game = copy start
    _ = game.press(play.keys_between(game.app.scout.at, square))
    expect_finds_told(edit game, " ")
  }

  // She paces until there's just time for a look, and then moves the tent off her trail.
  var game = copy start
  pace = if game.app.scout.at.x == 0 { "da" } else { "ad" }
  _ = game.press(pace.repeat(58))
  expect_finds_told(edit game, " ")
  expect not game.press("ss").contains("…")
}

test "a game can be played with Caps Lock on" {
  var game = Game.new(9), small = Game.new(9)
  expect game.press("SSSTWWW\rS\r\r") == small.press("ssstwww\rs\r\r")
  expect game.app.stage is :morning(_) and game.app == small.app
  _ = game.press("R")
  expect game.app == App.new(9)
  _ = game.press("Q")
  expect game.session.has_quit()
}

test "on every screen, each capital does what its small letter does" {
  set_time_limit(120s)
  morning = "wwdddt\rx\r"
  keys = each("", "?", "t", "t\r", "t\rx d", morning, "{morning}2j", "{morning}3j", "{morning}4j")
  var start = Game.new(7)
  _ = start.press(keys)
  start.session.resize(each((80, 24), (79, 24)))
  _ = start.screen()
  for letter in "abcdefghijklmnopqrstuvwxyz".chars {
    var small = copy start, capital = copy start
    (expected, shown) = (small.press("{letter}"), capital.press("{letter}".upper_ascii()))
    expect capital.session.has_quit() == small.session.has_quit()
    if small.app.world.number == 7 {
      expect shown == expected and capital.app == small.app
    } else {  // Each has picked a new valley at random.
      expect capital.app.world.number != 7 and capital.app == App.new(capital.app.world.number)
    }
  }
}

test "Enter closes the guide, and doesn't pitch the tent behind it" {
  var game = Game.new(8)
  expect game.press("t?\r").starts_with("Where will you pitch your tent?")
  expect game.app.stage is :placing_tent(_)
}

test "the short game in README.md goes as shown" {
  var game = Game.new(10)
  expect game.press("wwwdddddd").contains("You notice dead limbs at G5.")
  lines = game.press("t\rs\r\r").lines()
  expect lines[2..5].map(line => "{line}") == [
    "A clear, still night. You wake rested.",
    "You slept 7h 39m of 8 hours at G4, with a fire at G5.",
    "Lucky this time. It risks falling limb.",
  ]
  expect lines[9..13].map(line => "{line}") == [
    "-0h 21m  Cold           Cold air sinks. It's warmer higher up, and under trees.",
    "",
    "It ranks 1 of 10 spots on your trail. The safe bet was E4, with 7h 37m.",
    "You saw 2 clues and walked past 9 unseen. You never came near the other 39.",
  ]
  expect game.press("4").count("falling limb") == 3
}
