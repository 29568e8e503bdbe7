import ./hazards { Hazard }
import ./play { Game }
import ./sample_games
import ./screens

// Walks to the tent's square, makes this camp, and pauses the night at 20:00.
fn turned_in(number: u32, site: Camp) -> Game {
  var game = Game.new(number)
  walk = play.keys_between(game.app.scout.at, site.tent)
  _ = game.press("{walk}t{play.camping_keys(site.tent, site)} ")
  game
}

test "an emergency is shown when and where it strikes, and the report tells the same one" {
  hazard = each(Hazard.all)
  (number, site) = sample_games.camp_struck_by(hazard)
  var game = turned_in(number, site)
  strike = sleep.judge(game.app.world, site).strike else panic("it's struck")
  told = "{weather.clock(strike.quarter)}  {hazard.story}"
  for quarter in 0..=strike.quarter {
    screen = game.press(if quarter == 0 { "" } else { "d" })
    expect screen.contains(told) == (quarter == strike.quarter)
    expect (screens.map_glyphs(screen).at(strike.at) == "!!") == (quarter == strike.quarter)
  }

  expect game.press("\r").contains(told)
}

fn reading(row: Str) -> F64 {
  row.words().filter_map(word => word.trim_suffix("°C").to_float()).first()
    else panic("{row} has no number")
}

// Steps through a night that's paused at 20:00.
fn expect_readings(edit game: Game, site: Camp, scenes: [Scene]) {
  for scene in scenes {
    (air, here) = (scene.air, scene.conditions.at(site.tent))
    panel = screens.side_panel(game.screen())
    expect panel[1..5].map(row => reading(row))
      == [F64(air.temperature) / 10.0, F64(air.wind), F64(air.rain * 4 / 10), F64(air.stream_rise)]
    expect panel[2].ends_with(air.wind_to.arrow) and panel[6].ends_with(site.tent.label())
    expect panel[7..10].map(row => reading(row))
      == [F64(here.temperature) / 10.0, F64(here.wind), F64(here.water)]
    _ = game.press("d")
  }
}

test "the readings are those of the night that she's judged by, at her own tent" {
  // These have a hard frost, a flood and a gale.
  (number, site) = sample_games.camp_struck_by(each(Hazard.frost, :flood, :gale))
  var game = turned_in(number, site)
  expect_readings(edit game, site, World.invent(number).night_in(:tonight).scenes)
}

// Steps through a night that's paused at 20:00.
fn expect_weather_mapped(edit game: Game, site: Camp, scenes: [Scene], dangers: [hazards.Danger]) {
  for quarter, scene in scenes {
    glyphs = screens.map_glyphs(game.screen())
    fallen = dangers
      .filter(danger => danger.hazard is :limb | :rockfall and danger.quarter <= quarter)
      .map(danger => danger.at)
    wrong_ways =
      grid.Direction.all.filter(way => way != scene.air.wind_to).map(way => "{way.arrow} ")
    for square in squares.filter(each => each != site.tent) {
      expect (glyphs.at(square) == "× ") == fallen.has(square)
      expect not wrong_ways.has(glyphs.at(square))
    }

    _ = game.press("d")
  }
}

test "the map shows the wind as it blows, and limbs and rocks once they have fallen" {
  (number, site) = sample_games.camp_struck_by(:flood)
  var game = turned_in(number, site)
  world = World.invent(number)
  expect_weather_mapped(
    edit game,
    site,
    world.night_in(:tonight).scenes,
    world.dangers_in(:tonight),
  )
}

test "a what-if night has its own title, readings and map" {
  (number, site) = sample_games.camp_struck_by(:flood)
  index = each(0..5)
  world = World.invent(number)
  past = world.nights[1 + index]
  var game = turned_in(number, site)
  expect game.press("\r4s{"s".repeat(index)}v ").starts_with("What if · {past.night.sky.title} ")
  var again = copy game
  expect_readings(edit game, site, past.night.scenes)
  expect_weather_mapped(edit again, site, past.night.scenes, past.dangers)
}

test "at 22:00 she douses the fire and goes to bed" {
  var game = Game.new(9)
  screen = game.press("ssst\rs\r " + "d".repeat(8))
  expect screen.contains("paused · 22:00")
  expect screens.messages(screen) == [
    "20:00  You light the fire.",
    "20:30  The breeze turns, and cool air slides down the valley.",
    "22:00  You douse the fire and go to bed.",
  ]
}

test "after a wildfire in the evening, she doesn't go to bed" {
  var game = Game.new(90)
  screen = game.press("ddt\rd\r " + "d".repeat(8))
  expect screen.contains("paused · 22:00") and not screen.contains("go to bed")
  expect screens.messages(screen).last_where(line => not line.is_blank())
    == "20:00  Your fire creeps into the dry needles and spreads."
}
