import random
import ./camp { Camp }
import ./play { Game }

// A game at the choice of a tent's place, after a short walk, and a camp that she could make.
fn scouted(number: u32, route: u32) -> (Game, Camp) {
  var game = Game.new(number), rng = random.new(route)
  for _ in 0..10 { _ = game.press(game.wander(edit rng)) }
  _ = game.press("t")
  land = game.app.world.valley
  tent = rng.choice(game.app.scout.trail.filter(square => land.is_land(square)))
    else panic("the trailhead is dry")
  fire = if rng.chance(0.25) { none } else { rng.choice(camp.fire_places(land, tent)) }
  (game, Camp { tent, fire })
}

// Makes this camp, and returns the first page of the report.
fn camp_at(edit game: Game, site: Camp) -> Text {
  fire_keys = if site.fire is some(fire) { play.keys_between(site.tent, fire) + "\r" } else { "x" }
  game.press("{play.keys_between(game.app.scout.at, site.tent)}\r{fire_keys}\r")
}

fn square_named(label: Str) -> Square {
  squares.first_where(square => square.label() == label) else panic("{label} isn't a square")
}

// Reads the camp from a line such as "D6, with a fire at C6: 8h 00m of sleep."
fn camp_named(line: Str) -> Camp {
  (tent, some(fire)) = line.cut(':').0.cut_text(", with ") else panic("it names a camp")
  Camp {
    tent: square_named(tent),
    fire: fire.strip_prefix("a fire at ").map(at => square_named(at)),
  }
}

fn camp_fire(site: Camp) -> Text {
  if site.fire is some(fire) { "a fire at {fire.label()}" } else { "no fire" }
}

// What the spots page shows with one row selected. `slept` is the night at the camp that it names.
data Shown { row: Text, details: List<Text>, site: Camp, slept: Sleep }

fn read_spots(edit game: Game) -> List<Shown> {
  var shown = List<Shown>()
  for index in 0..game.app.scout.trail.count(square => game.app.world.valley.is_land(square)) {
    details: List<Text> =
      game.press(if index == 0 { "2" } else { "j" }).lines()[20..23].map(line => line)
    site = camp_named(details[0])
    row = ui.highlighted_text(game.frame()).lines()[1].words().list().join(" ")
    shown.push(Shown { row, details, site, slept: sleep.judge(game.app.world, site) })
  }

  shown
}

// A higher score is a better night, and any safe one is above any other.
fn score(slept: Sleep) -> Int {
  slept.minutes() + if slept.strike is none { 1000 } else { 0 }
}

fn place_among(shown: [Shown], slept: Sleep) -> Int {
  1 + shown.count(other => score(other.slept) > score(slept))
}

fn expect_spot(spot: Shown, own: Shown, place: Int) {
  (minutes, own_minutes) = (spot.slept.minutes(), own.slept.minutes())
  name = if spot.site == own.site { "You" } else { spot.site.tent.label() }
  expect spot.row == "{place} {name} {spot.slept.strike?.hazard.title else duration(minutes)}"

  difference = if spot.site == own.site {
    "This was your camp."
  } else if minutes > own_minutes {
    "That's {duration(minutes - own_minutes)} more than you had."
  } else if minutes < own_minutes {
    "That's {duration(own_minutes - minutes)} less than you had."
  } else {
    "That's the same as you had."
  }

  expect spot.details[0].ends_with(": {duration(minutes)} of sleep. {difference}")
  if spot.slept.strike is some(danger) {
    expect spot.details[1] == "{weather.clock(danger.quarter)}  {danger.hazard.story}"
  }

  for trouble in sleep.Trouble.all.filter(each => each != :emergency) {
    lost = spot.slept.losses.filter(loss => loss.trouble == trouble).sum(loss => loss.minutes)
    told = spot.details.filter_map(line => line.strip_prefix("Minutes lost: "))
    expect told.any(line => line.split_text(", ").has("{trouble.name} {lost}")) == (lost > 0)
  }
}

// Checks every row of the spots page, its map, and what the first page says of them.
fn expect_comparison(edit game: Game, site: Camp) {
  first_page = camp_at(edit game, site).lines().map(line => "{line}")
  shown = read_spots(edit game)
  own = shown.first_where(spot => spot.site == site) else panic("her own camp is listed")
  expect Set.of(shown.map(spot => spot.site.tent)).size == shown.size
  expect shown.map(spot => -score(spot.slept)).is_sorted()

  glyphs = play.map_glyphs(game.screen())
  for spot in shown {
    expect_spot(spot, own, place_among(shown, spot.slept))
    hours = if spot.slept.strike is none { "{spot.slept.minutes() / 60} " } else { "!!" }
    expect glyphs.at(spot.site.tent) == if spot.site == site { "/\\" } else { hours }
  }

  (best, place) = (shown[0], place_among(shown, own.slept))
  expect first_page.has(
    if shown.size == 1 {
      "You passed no other spot to compare it with."
    } else if place == 1 {
      "None of the {shown.size} spots on your trail was better."
    } else {
      "It ranks {place} of {shown.size} spots on your trail. The best was {best.site.tent.label()}, with {duration(best.slept.minutes())}."
    }
  )
}

test "the report ranks each spot by its own night, and compares it with hers" (
  number: u32,
  route: u32,
) {
  set_time_limit(120s)
  var (game, site) = scouted(number, route)
  expect_comparison(edit game, site)
}

test "a middling camp is compared with better spots that tie, and with worse ones" {
  var game = Game.new(1)
  _ = game.press("wwddddwwaaat")
  first = camp_at(edit game, Camp { tent: square_named("E4"), fire: square_named("D4") })
  expect first.contains("It ranks 10 of 12 spots on your trail. The best was A6, with 8h 00m.")
  rows = read_spots(edit game)
  expect rows[8].row == "1 B4 8h 00m" and rows[8].details[0].ends_with("1h 04m more than you had.")
  expect rows[9].row == "10 You 6h 56m" and rows[11].row == "12 A8 flood"
  expect rows[10].row == "11 A7 5h 52m"
    and rows[10].details[0].ends_with("1h 04m less than you had.")
}

test "camping at a spot in the report gives the night that it promised" {
  (before, site) = scouted(each(1, 2, 3, 8, 20), 5)
  var game = copy before
  _ = camp_at(edit game, site)
  for spot in read_spots(edit game) {
    var again = copy before
    page = camp_at(edit again, spot.site)
    (_, some(promise)) = spot.details[0].cut_text(": ") else panic("it gives the sleep")
    promised = promise.cut_text(" of sleep").0
    expect page.contains(
      "You slept {promised} of 8 hours at {spot.site.tent.label()}, with {camp_fire(spot.site)}."
    )
    expect page.contains("wasn't safe") == not spot.row.ends_with(promised)
    expect page.contains("Lucky") == spot.details.any(line => line.starts_with("Lucky"))
  }
}
