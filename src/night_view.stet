// Plays the night over the map, a quarter of an hour at a time.
import colors { ColorSupport }
import extra/term_ui as ui
import extra/tui { Run, Style }
import ./app { App, Playback }
import ./camp { Camp }
import ./diary
import ./grid { Grid, Square, squares }
import ./layout { blank_line, bold, faint, legend_line }
import ./map { Tile, tint }
import ./night { Scene }
import ./sleep
import ./weather { Quarter }
import ./world { Scenario, World }

const quarter_time = 500ms

const frost_tint = tint(185, 180, 240)
const water_tint = tint(45, 115, 235)
const smoke_tint = tint(205, 200, 190)
const wind_tint = tint(225, 235, 225)
const danger_tint = tint(255, 95, 80)

pub fn show(edit state: App, palette: ColorSupport, playback: Playback) {
  (site, scenario, quarter) = (playback.site, playback.scenario, playback.quarter)
  slept = sleep.judge(state.world, site, scenario)
  paused = if playback.is_paused { "paused · " } else { "" }
  layout.header(title(state.world, scenario), "{paused}{weather.clock(quarter)}")
  layout.around_map(
    picture(state.world, scenario, site, quarter),
    palette,
    () => readings(state.world, scenario, site, quarter),
    () => {
      so_far =
        diary.write(state.world, site, slept, scenario).filter(entry => entry.quarter <= quarter)
      for entry in so_far.last_items(3) { diary_line(entry) }
    },
  )

  layout.keys([
    ("Space", if playback.is_paused { "play" } else { "pause" }),
    ("←→", "step"),
    ("Enter", "skip to morning"),
  ])

  if not playback.is_paused and ui.every("night", quarter_time) { state.pass_quarter() }
  if layout.is_pressed(:char(' ')) { state.toggle_pause() }
  if layout.pressed_direction() is some(direction) { state.step_night(direction.dx) }
  if layout.is_pressed(:enter) { state.wake() }
}

fn title(world: World, scenario: Scenario) -> Text {
  prefix = if scenario is :tonight { "" } else { "What if · " }
  "{prefix}{world.night_in(scenario).sky.title}"
}

pub fn diary_line(entry: diary.Entry) {
  style = if entry.is_emergency { layout.alarm } else { Style {} }
  ui.styled_text(
    [
      Run { text: "{weather.clock(entry.quarter)}  ", style: faint },
      Run { text: entry.text, style },
    ],
    wraps: false,
  )
}

// A number from 0 to 99 that looks random from one point to the next.
fn speckle(x: Int, y: Int) -> Int {
  mixed = (x + 100) * 7919 + (y + 100) * 104_729
  mixed * mixed % 10_007 % 100
}

fn add_weather(edit tile: Tile, scene: Scene, square: Square, quarter: Quarter, is_land: Bool) {
  (air, here) = (scene.air, scene.conditions.at(square))
  chill = air.temperature - here.temperature
  tile.paper = tile.paper.toward(frost_tint, if is_land { chill * 3 / 4 } else { chill / 3 })
  if not is_land {
    tile.paper = tile.paper.toward(water_tint, air.stream_rise * 3 / 2)
    return
  }

  if chill >= 40 {
    (tile.glyph, tile.ink) = ("::", tile.paper.toward(map.white, 25))
  }

  if here.water >= 6 {
    tile.paper = tile.paper.toward(water_tint, min(20 + 2 * here.water, 80))
    (tile.glyph, tile.ink) =
      (if here.water >= 20 { "~~" } else { "~ " }, tile.paper.toward(map.white, 45))
  }

  // The arrows travel with the wind, and there are more of them where it's strong.
  if speckle(square.x - air.wind_to.dx * quarter, square.y - air.wind_to.dy * quarter)
      < here.wind / 2 {
    (tile.glyph, tile.ink) = ("{air.wind_to.arrow} ", tile.paper.toward(wind_tint, 45 + here.wind))
  } else if speckle(square.y - quarter, square.x) < air.rain / 2 {
    (tile.glyph, tile.ink) = (" ¦", tint(120, 165, 245))
  }
}

fn add_fire(edit tiles: Grid<Tile>, scene: Scene, fire: Square, quarter: Quarter) {
  for square in squares {
    edit tile = tiles.at(square)
    tile.paper = tile.paper.toward(map.fire.paper, 36 - 14 * fire.distance(square))
    thickness = camp.smoke(fire, scene.air.wind_to, square)
    if thickness >= 20 {
      billow = thickness + speckle(square.x + quarter, square.y) / 3
      (tile.glyph, tile.ink) =
        (if billow >= 85 { "▒▒" } else { "░░" }, tile.paper.toward(smoke_tint, 20 + thickness))
    }
  }

  tiles.at(fire) = map.fire
}

fn picture(world: World, scenario: Scenario, site: Camp, quarter: Quarter) -> Grid<Tile> {
  scene = world.night_in(scenario).scenes[quarter]
  var tiles = map.terrain(world.valley)
  darkness = min(35 + 4 * min(quarter, weather.quarter_count - 1 - quarter), 55)
  for square in squares {
    tiles.at(square).darken(darkness)
    add_weather(edit tiles.at(square), scene, square, quarter, world.valley.is_land(square))
  }

  for danger in world.dangers_in(scenario) {
    if danger.quarter <= quarter and danger.hazard is :limb | :rockfall {
      edit tile = tiles.at(danger.at)
      (tile.glyph, tile.ink) = ("× ", danger_tint)
    }
  }

  if site.fire is some(fire) and quarter < weather.bedtime {
    add_fire(edit tiles, scene, fire, quarter)
  }

  tiles.at(site.tent) = map.tent
  if sleep.first_strike(world, site, scenario) is some(strike) and strike.quarter <= quarter {
    tiles.at(strike.at) = map.emergency
  }

  tiles
}

fn degrees(tenths: Int) -> Text { "{(F64(tenths) / 10.0).to_fixed(1)}°C" }

fn readings(world: World, scenario: Scenario, site: Camp, quarter: Quarter) {
  scene = world.night_in(scenario).scenes[quarter]
  (air, here) = (scene.air, scene.conditions.at(site.tent))
  ui.label("Over the valley", style: bold)
  ui.label("Air     {degrees(air.temperature)}")
  ui.label("Wind    {air.wind} km/h {air.wind_to.arrow}")
  ui.label("Rain    {air.rain * 4 / 10} mm an hour")
  ui.label("Stream  up {air.stream_rise} cm")
  blank_line()
  ui.label("At your tent, {site.tent.label()}", style: bold)
  ui.label("Air     {degrees(here.temperature)}")
  ui.label("Wind    {here.wind} km/h")
  ui.label("Water   {here.water} mm")
  ui.spacer()
  legend_line("::", frost_tint, "cold air")
  legend_line("~~", water_tint, "water")
  legend_line("{air.wind_to.arrow} ", wind_tint, "wind")
  legend_line("░░", smoke_tint, "smoke")
  legend_line("× ", danger_tint, "fallen limb or rock")
}
