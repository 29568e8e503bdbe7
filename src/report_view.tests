// Plays the report's first two pages, which are checked against each other.
import ./camp { Camp }
import ./grid { Square, squares }
import ./hazards
import ./play { Game, camp_at }
import ./sample_games { long_walk, scouted, under_limbs }
import ./screens {
  camp_named, highlighted_squares, list_rows, red_rows, selected_row, square_named,
}
import ./sleep { Sleep, duration }
import ./weather
import ./witness { Witness, is_within }

fn camp_fire(site: Camp) -> Text {
  if site.fire is some(fire) { "a fire at {fire.label()}" } else { "no fire" }
}

// The hazards that the valley's worst nights would have brought to this camp.
fn past_hazards(world: World, site: Camp) -> List<hazards.Hazard> {
  past = world.nights[1..]
    .flat_map(each => each.dangers)
    .filter(danger => danger.at == if danger.hazard is :wildfire { site.fire } else { site.tent })
  hazards.Hazard.all.filter(hazard => past.any(danger => danger.hazard == hazard))
}

// What the spots page shows with one row selected. `slept` is the night at the camp that it names.
data Shown { row: Text, details: List<Text>, site: Camp, slept: Sleep, is_lucky: Bool }

fn Shown.is_sound(self) -> Bool { @slept.strike is none and not @is_lucky }

fn read_spots(edit game: Game) -> List<Shown> {
  var shown = List<Shown>()
  for index in 0..game.app.scout.trail.count(square => game.app.world.valley.is_land(square)) {
    details = screens.messages(game.press(if index == 0 { "2" } else { "j" }))
    site = camp_named(details[0])
    row = selected_row(edit game)
    expect highlighted_squares(edit game) == [site.tent]
    slept = sleep.judge(game.app.world, site)
    is_lucky = slept.strike is none and not past_hazards(game.app.world, site).is_empty()
    shown.push(Shown { row, details, site, slept, is_lucky })
  }

  shown
}

// A higher score is a better night, and any safe one is above any other.
fn score(slept: Sleep) -> Int {
  slept.minutes() + if slept.strike is none { 1000 } else { 0 }
}

fn place_among(shown: [Shown], slept: Sleep) -> Int {
  1 + shown.count(other => score(other.slept) > score(slept))
}

fn expect_spot(spot: Shown, own: Shown, place: Int) {
  (minutes, own_minutes) = (spot.slept.minutes(), own.slept.minutes())
  name = if spot.site == own.site { "You" } else { spot.site.tent.label() }
  result = spot.slept.strike?.hazard.title else duration(minutes)
  expect spot.row == "{place} {name} {result}{if spot.is_lucky { " lucky" } else { "" }}"

  difference = if spot.site == own.site {
    "This was your camp."
  } else if minutes > own_minutes {
    "That's {duration(minutes - own_minutes)} more than you had."
  } else if minutes < own_minutes {
    "That's {duration(own_minutes - minutes)} less than you had."
  } else {
    "That's the same as you had."
  }

  expect spot.details[0].ends_with(": {duration(minutes)} of sleep. {difference}")
  if spot.slept.strike is some(danger) {
    expect spot.details[1] == "{weather.clock(danger.quarter)}  {danger.hazard.story}"
  }

  for trouble in sleep.Trouble.all.filter(each => each != :emergency) {
    lost = spot.slept.losses.filter(loss => loss.trouble == trouble).sum(loss => loss.minutes)
    told = spot.details.filter_map(line => line.strip_prefix("Minutes lost: "))
    expect told.any(line => line.split_text(", ").has("{trouble.name} {lost}")) == (lost > 0)
  }
}

fn expected_comparison(shown: [Shown], own: Shown) -> Text {
  if shown.size == 1 { return "You passed no other spot to compare it with." }
  if shown.all(spot => spot.slept.strike is not none) {
    return "None of the {shown.size} spots on your trail was safe."
  }

  place = place_among(shown, own.slept)
  rank = "It ranks {place} of {shown.size} spots on your trail."
  sound = shown.filter(spot => spot.is_sound())
  if sound.is_empty() { return "{rank} None was safe without luck." }
  if own.is_sound() and sound.all(spot => spot.slept.minutes() <= own.slept.minutes()) {
    if place == 1 {
      return "None of the {shown.size} spots on your trail was better."
    }

    return "{rank} Only lucky spots did better."
  }

  "{rank} The safe bet was {sound[0].site.tent.label()}, with {duration(sound[0].slept.minutes())}."
}

// The first page's last paragraph, less the line that counts her clues.
fn closing_advice(page: Str) -> List<Text> {
  lines = page.lines()
  end = lines.find_where(line => line.contains("You never came near")) else panic("it counts clues")
  start = lines[..end].find_last_where(line => line.is_blank()) else panic("it has paragraphs")
  lines[start + 1..end].map(line => "{line}")
}

const only_fire = "Only your fire was unsafe here."

fn is_unharmed(world: World, site: Camp) -> Bool {
  sleep.judge(world, site).strike is none and past_hazards(world, site).is_empty()
}

// Where only her fire was unsafe, the camp to tell her of. This tries the fires in the order that
// breaks ties, and keeps the first of the best.
fn plain_sound_fire(world: World, own: Camp) -> Camp? {
  (tent, fireless) = (own.tent, Camp { ..own, fire: none })
  if is_unharmed(world, own) or not is_unharmed(world, fireless) { return none }
  var best = fireless, most = -1
  for fire in squares {
    if fire == tent or not is_within(fire, tent, 3) or not world.valley.is_land(fire) { continue }
    site = Camp { tent, fire }
    minutes = sleep.judge(world, site).minutes()
    if is_unharmed(world, site) and minutes > most { (best, most) = (site, minutes) }
  }

  if sleep.judge(world, fireless).minutes() > most { fireless } else { best }
}

fn expected_fire_advice(world: World, shown: [Shown], named: Camp) -> List<Text> {
  minutes = sleep.judge(world, named).minutes()
  bet = shown
    .first_where(spot => spot.is_sound() and spot.slept.minutes() > minutes)
    .map(
      spot => " The safe bet was {spot.site.tent.label()}, with {duration(spot.slept.minutes())}."
    )
  [
    "{only_fire}{bet else ""}",
    "With {camp_fire(named)}, you'd have slept {duration(minutes)} here safely.",
  ]
}

// Checks every row of the spots page, its map, and what the first page says of them.
fn expect_comparison(edit game: Game, site: Camp) {
  advice = closing_advice(camp_at(edit game, site))
  shown = read_spots(edit game)
  own = shown.first_where(spot => spot.site == site) else panic("her own camp is listed")
  expect Set.of(shown.map(spot => spot.site.tent)).size == shown.size
  expect shown.map(spot => -score(spot.slept)).is_sorted()

  glyphs = screens.map_glyphs(game.screen())
  for spot in shown {
    expect_spot(spot, own, place_among(shown, spot.slept))
    hours = if spot.slept.strike is none { "{spot.slept.minutes() / 60} " } else { "!!" }
    expect glyphs.at(spot.site.tent) == if spot.site == site { "/\\" } else { hours }
  }

  if plain_sound_fire(game.app.world, site) is some(named) {
    expect advice == expected_fire_advice(game.app.world, shown, named)
  } else {
    expect advice[0] == expected_comparison(shown, own)
  }
}

test "the report ranks each spot by its own night, and compares it with hers" (
  number: u32,
  route: u32,
) {
  set_time_limit(120s)
  var (game, _, site) = scouted(number, route)
  expect_comparison(edit game, site)
}

test "a middling camp is compared with better spots that tie, and with worse ones" {
  var game = Game.new(1)
  _ = game.press("wwddddwwaaat")
  first = camp_at(edit game, Camp { tent: square_named("E4"), fire: square_named("D4") })
  expect first.contains("It ranks 10 of 12 spots on your trail. The safe bet was B6, with 8h 00m.")
  rows = read_spots(edit game)
  expect rows[0].row == "1 A6 8h 00m lucky" and rows[1].row == "1 B6 8h 00m"
  expect rows[8].row == "1 B4 8h 00m" and rows[8].details[0].ends_with("1h 04m more than you had.")
  expect rows[9].row == "10 You 6h 56m" and rows[11].row == "12 A8 flood"
  expect rows[10].row == "11 A7 5h 52m lucky"
    and rows[10].details[0].ends_with("1h 04m less than you had.")
}

test "camping at a spot in the report gives the night that it promised" {
  (before, _, site) = scouted(each(1, 2, 3, 8, 20), 5)
  var game = copy before
  _ = camp_at(edit game, site)
  for spot in read_spots(edit game) {
    var again = copy before
    page = camp_at(edit again, spot.site)
    (_, some(promise)) = spot.details[0].cut_text(": ") else panic("it gives the sleep")
    promised = promise.cut_text(" of sleep").0
    expect page.contains(
      "You slept {promised} of 8 hours at {spot.site.tent.label()}, with {camp_fire(spot.site)}."
    )
    expect page.contains("wasn't safe") == not spot.row.trim_suffix(" lucky").ends_with(promised)
    expect page.contains("Lucky") == spot.details.any(line => line.starts_with("Lucky"))
  }
}

// Checks the first page's account of her night. Returns the hazard that struck, if one did.
fn expect_own_night(edit game: Game, witness: Witness, site: Camp) -> hazards.Hazard? {
  page = camp_at(edit game, site)
  world = game.app.world
  slept = sleep.judge(world, site)
  expect page.contains("You slept {duration(slept.minutes())} of 8 hours at {site.tent.label()}")
  for trouble in sleep.Trouble.all {
    lost = slept.losses.filter(loss => loss.trouble == trouble).sum(loss => loss.minutes)
    expect page.contains("-{duration(lost)}  {trouble.title}") == (lost > 0)
  }

  expect page.contains("You wake rested.") == (slept.strike is none and slept.minutes() >= 420)
  expect page.contains("but tired.") == (slept.strike is none and 300 <= slept.minutes() < 420)
  expect page.contains("This camp wasn't safe.") == (slept.strike is not none)
  risks = past_hazards(world, site)
  is_lucky = slept.strike is none and not risks.is_empty()
  expect page.contains("Lucky") == is_lucky
  expect page.contains("It risks {risks.map(hazard => hazard.title).join(", ")}.") == is_lucky

  // The chart has two crosses for each quarter in bed from the emergency on.
  expect page.count("××") == 40 - max(slept.strike?.quarter else 40, 8)
  danger = try slept.strike
  expect page.contains("{weather.clock(danger.quarter)}  {danger.hazard.story}")
  expect witness.warnings_of(game, danger).any(warning => page.contains(warning))
  danger.hazard
}

test "the first page tells her own night" (number: u32, route: u32) {
  set_time_limit(120s)
  var (game, witness, site) = scouted(number, route)
  _ = expect_own_night(edit game, witness, site)
}

test "every kind of emergency is told with its warning, whether or not she stopped to look" {
  hazard = each(hazards.Hazard.all)
  (number, site) = sample_games.camp_struck_by(hazard)
  var game = Game.new(number)
  var witness = Witness.new(game)
  witness.watch(edit game, play.keys_between(game.app.scout.at, site.tent) + each("t", " t"))
  expect expect_own_night(edit game, witness, site) == hazard
}

test "the fire that the report suggests gives the sleep that it promises" {
  var game = Game.new(1)
  _ = game.press("wwddddt")
  var again = copy game
  tent = square_named("E6")
  expect camp_at(edit game, Camp { tent, fire: none })
    .contains("With a fire at D5, you'd have slept 8h 00m here.")
  better = camp_at(edit again, Camp { tent, fire: square_named("D5") })
  expect better.contains("You slept 8h 00m") and not better.contains("you'd have slept")
}

test "a poor night is charted quarter by quarter, and called tired" {
  var game = Game.new(1)
  _ = game.press("wt")
  page = camp_at(edit game, Camp { tent: square_named("A7"), fire: none })
  expect page.contains("You're safe, but tired.") and page.contains("You slept 5h 20m")

  // The slope leaves her 11 minutes of each quarter, and a chilly start takes 8 of those at first.
  expect page.lines().has("▁▁".repeat(4) + "▅▅".repeat(28))
}

test "of two warnings, the one that she saw is told" {
  game = Game.new(8)
  world = game.app.world
  var cases = 0
  for danger in world.dangers_in(:tonight).filter(each => each.hazard is :flood and each.at.x < 8) {
    var again = copy game, witness = Witness.new(game)
    witness.watch(edit again, play.keys_between(world.valley.trailhead, danger.at) + "t")
    (seen, missed) = (witness.seen(again), witness.walked_past(again))
    if seen.any(clue => clue.warns_of(danger)) and missed.any(clue => clue.warns_of(danger)) {
      site = Camp { tent: danger.at, fire: none }
      if expect_own_night(edit again, witness, site) == hazards.Hazard.flood { cases += 1 }
    }
  }

  expect cases > 0
}

test "a trail that floods from end to end has no best spot" {
  var game = Game.new(1)
  page = game.press("ddt\rx\r")
  expect not page.contains("The safe bet")
  expect page.contains("None of the 3 spots on your trail was safe.")
}

test "the suggested fire isn't in the dry needles, where one beside them is as warm" {
  var game = Game.new(0)
  expect game.press("ssssddt\rx\r").contains("With a fire at D12, you'd have slept 7h 13m here.")
}

// Pitches beside dry needles with no fire, and then takes the report's advice. Returns whether that
// risked a wildfire.
fn expect_fire_advice(start: Game, tent: Square) -> Bool {
  var game = copy start
  _ = game.press(play.keys_between(game.app.scout.at, tent) + "t")
  var again = copy game
  advice = camp_at(edit game, Camp { tent, fire: none })
  (_, some(rest)) = advice.cut_text("With a fire at ") else return false
  followed = camp_at(edit again, Camp { tent, fire: square_named(rest.cut(',').0) })
  is_risky = followed.contains("wildfire")
  expect advice.contains("here, but risked a wildfire.") == is_risky
  is_risky
}

test "advice on the fire says so if it risks a wildfire" (number: u32) {
  set_time_limit(120s)
  game = Game.new(number)
  for patch in game.app.world.valley.tinder { _ = expect_fire_advice(game, patch) }
}

test "in the middle of dry needles, the warmest fire comes with a warning" {
  expect expect_fire_advice(Game.new(0), square_named("A13"))
}

test "a wildfire is blamed on the needles that caught, and not on others that she kept clear of" {
  var game = Game.new(7)
  page = game.press("dddddddddddsssst\raaa\r\r")
  expect page.contains("at L14, with a fire at I14.")
  expect page.contains("You walked past the warning: dry needles at I15.")
}

test "just the dangerous spots and the missed clues are listed in red" {
  var game = Game.new(1)
  _ = game.press("wwddddwwaaat\rx\r2")
  expect red_rows(edit game) == ["12 A8 flood"]
  rows = screens.side_panel(game.press("3"))
  missed = rows.filter(row => row.starts_with("!")).map(row => row.words().list().join(" "))
  expect not missed.is_empty() and rows.any(row => row.starts_with("✓"))
  expect red_rows(edit game) == missed
}

test "a camp above the flood flat isn't told that the flat was best" {
  var game = Game.new(9)
  page = game.press("ssstwww\rs\r\r")
  expect page.contains("at Z9, with a fire at Z10.")
  expect page.lines().has("It ranks 3 of 3 spots on your trail. Only lucky spots did better.")
  expect list_rows(game.press("2")) == ["1 Z12 8h 00m lucky", "2 Z10 6h 48m lucky", "3 You 6h 24m"]
}

test "a lucky camp is told of the safe bet, though that gave less sleep" {
  var game = Game.new(10)
  page = game.press(under_limbs)
  expect page.contains("You slept 7h 39m of 8 hours at G4")
  expect page.lines().has("Lucky this time. It risks falling limb.")
  expect page.lines().has("It ranks 1 of 10 spots on your trail. The safe bet was E4, with 7h 37m.")
  lucky = list_rows(game.press("2")).filter(row => row.ends_with(" lucky"))
  expect lucky.filter_map(row => row.words().get(1)).sorted() == ["D4", "F4", "You"]
}

test "of spots that tie, the safe bet is the first that isn't lucky" {
  var game = Game.new(3)
  page = game.press("wwwt\rx\r")
  expect page.lines().has("It ranks 4 of 4 spots on your trail. The safe bet was A7, with 6h 41m.")
  expect list_rows(game.press("2"))
    == ["1 A8 6h 41m lucky", "1 A7 6h 41m", "1 A6 6h 41m", "4 You 6h 39m"]
}

test "where only lucky spots were safe, none is named, and a swamped camp isn't called lucky" {
  var game = Game.new(4)
  page = game.press("ssst\rx\r")
  expect page.lines().has("It ranks 3 of 3 spots on your trail. None was safe without luck.")
  rows = list_rows(game.press("2"))
  lucky = rows.filter(row => row.ends_with(" lucky"))
  expect lucky.filter_map(row => row.words().get(1)).sorted() == ["Z7", "Z8"]
  expect rows[2] == "3 You swamping"
}

test "the safe bet and the lucky rows fit, after a trail of over a hundred spots" {
  set_time_limit(120s)
  var game = Game.new(1)
  var witness = Witness.new(game)
  witness.watch(edit game, long_walk)
  first_page = camp_at(edit game, Camp { tent: square_named("A8"), fire: none })
  expect first_page.contains("The safe bet was") and not first_page.contains("…")
  rows = read_spots(edit game)
  expect rows.size > 100 and rows.any(spot => spot.is_lucky)
  expect rows.all(spot => spot.row.ends_with(" lucky") == spot.is_lucky)
}

test "a camp that only showers would swamp is lucky" {
  var game = Game.new(85)
  page = game.press("wddt\rx\r")
  expect page.lines().has("Lucky this time. It risks swamping.")
  expect page.lines().has("It ranks 1 of 4 spots on your trail. None was safe without luck.")
}

test "other spots aren't condemned by a fire that's copied into dry needles" {
  var game = Game.new(90)
  page = game.press("ddtaa\rd\r\r")
  expect page.lines().has("It ranks 1 of 3 spots on your trail. The safe bet was C6, with 5h 41m.")
  rows = read_spots(edit game)
  expect rows[1].row == "2 B6 5h 48m lucky" and rows[1].site.fire == square_named("B5")
  expect rows[2].row == "3 C6 5h 41m" and rows[2].site.fire == square_named("D4")
}

test "her own fire stays in the dry needles where she lit it" {
  var game = Game.new(90)
  expect game.press("ddt\rd\r\r").contains("at C6, with a fire at D6.")
  expect list_rows(game.press("2")).has("3 You wildfire")
}

test "a camp that's lucky for its fire alone is told of another fire, and keeps its own night" {
  var game = Game.new(24)
  page = game.press("ddwwwwt\rdw\r\r")
  expect page.lines().has("You slept 8h 00m of 8 hours at C9, with a fire at D8.")
  expect page.lines().has("Lucky this time. It risks wildfire.")
  expect closing_advice(page)
    == [only_fire, "With a fire at B8, you'd have slept 8h 00m here safely."]
  expect list_rows(game.press("2"))[0] == "1 You 8h 00m lucky"
}

test "after a wildfire on a sound spot, the spot isn't blamed" {
  (number, keys, advice) = each(
    (270, "aaat\ras\r\r", "With a fire at W11, you'd have slept 6h 56m here safely."),
    (90, "ddt\rd\r\r", "With a fire at B5, you'd have slept 5h 49m here safely."),
  )
  var game = Game.new(u32(number))
  expect closing_advice(game.press(keys)) == [only_fire, advice]
}

test "where only her fire was unsafe, there's a safe bet if it gave more sleep than the fire named" {
  var game = Game.new(122)
  page = game.press("at\rw\r\r")
  expect page.contains("You slept 5h 52m of 8 hours at Y8, with a fire at Y7.")
  expect closing_advice(page) == [
    "{only_fire} The safe bet was Z8, with 7h 20m.",
    "With a fire at W6, you'd have slept 5h 44m here safely.",
  ]
}

test "a sound spot that only ties with the fire named isn't the safe bet" {
  var game = Game.new(153)
  expect closing_advice(game.press("at\rw\r\r"))
    == [only_fire, "With a fire at Z5, you'd have slept 6h 56m here safely."]
  expect list_rows(game.press("2")).has("1 Z6 6h 56m")
}

test "she's told to do without a fire where that gives the most sleep" {
  var game = Game.new(1934)
  advice = closing_advice(game.press("sssst\rddww\r\r"))
  expect advice[0].starts_with(only_fire)
  expect advice[1] == "With no fire, you'd have slept 6h 23m here safely."
}

test "where her tent is unsafe too, the fire isn't the only thing blamed" {
  var game = Game.new(22)
  expect closing_advice(game.press(" t\rsss\r\r")) == [
    "You passed no other spot to compare it with.",
    "With a fire at A9, you'd have slept 5h 11m here safely.",
  ]
}

test "with her fire in dry needles, she's told of a sound one just when her spot allows it" (
  number: u32,
  route: u32,
) {
  set_time_limit(120s)
  (before, site) = sample_games.scouted_to_needles(number, route) else return
  var game = copy before, again = copy before
  expect_comparison(edit game, site)

  // She takes the advice.
  [first, second] = closing_advice(game.press("1")) else return
  if not first.starts_with(only_fire) { return }
  (fire, some(promise)) =
    second.trim_prefix("With ").cut_text(", you'd have slept ") else panic("it names a fire")
  page = camp_at(edit again, camp_named("{site.tent.label()}, with {fire}"))
  expect page.contains("You slept {promise.trim_suffix(" here safely.")} of 8 hours")
  _ = again.press("4")
  expect red_rows(edit again) == []
}

test "struck above broken rock or above flood debris, she's told how far is far enough" {
  (number, keys, story, warning, lesson) = each(
    (
      61,
      "ssss t\rx\r",
      "01:45  Rocks tumble down the slope into your camp.",
      "You saw the warning: broken rock at A15.",
      "Rain loosens more, above and below. Stay three squares away.",
    ),
    (
      400,
      "wd t\rx\r",
      "02:15  The stream bursts its banks and sweeps through your tent.",
      "You saw the warning: flood debris at D7.",
      "Floods rise higher than this. Camp 2 m above the stream.",
    ),
  )
  var game = Game.new(u32(number))
  lines = game.press(keys).lines()
  at = lines.find(story) else panic("it tells the emergency")
  expect lines[at + 1] == warning and lines[at + 2].cut(' ').1 == lesson
  expect game.press("?").lines().any(line => line.ends_with("  {lesson}"))
}

test "five hours of sleep is tired, and less is wretched, with the costliest trouble first" {
  var tired = Game.new(329), wretched = Game.new(306)
  expect tired.press("t\rx\r").contains("You slept 5h 00m")
  expect tired.screen().contains("You're safe, but tired.")

  page = wretched.press("t\rx\r")
  expect page.contains("You slept 4h 58m")
  expect page.contains("You're safe, but it was a wretched night.")
  costs =
    page.lines().filter(line => line.starts_with("-")).map(line => line.first_chars(24).trim())
  expect costs.join("|") == "-2h 08m  Poor ground|-0h 32m  Chilly start|-0h 22m  Flapping tent"
  expect page.lines()[..23].last_where(line => not line.is_blank())
    == "You saw 1 clue and walked past 1 unseen. You never came near the other 46."
}
