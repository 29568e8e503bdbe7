// The pieces that more than one page of the report uses.
import extra/term_ui as ui
import ./camp { Camp }
import ./clues { Clue }
import ./grid { Grid, squares }
import ./hazards { Danger }
import ./judging { Spot }
import ./layout { alarm }
import ./map { Tile }
import ./report { Report }
import ./sleep { Sleep, duration }
import ./weather
import ./world { World }

pub fn fire_words(site: Camp) -> Text {
  if site.fire is some(fire) { "a fire at {fire.label()}" } else { "no fire" }
}

pub fn camp_summary(site: Camp, slept: Sleep) -> Text {
  "{site.tent.label()}, with {fire_words(site)}: {duration(slept.minutes())} of sleep."
}

pub fn outcome(slept: Sleep) -> Text {
  if slept.strike is some(danger) { danger.hazard.title } else { duration(slept.minutes()) }
}

pub fn story(danger: Danger) {
  ui.label("{weather.clock(danger.quarter)}  {danger.hazard.story}", style: alarm)
}

// Tells the emergency, and what she made of its warning.
pub fn emergency(report: Report, danger: Danger, clue: Clue) {
  story(danger)
  fate = if report.seen.has(clue) {
    "You saw"
  } else if report.walked_past.has(clue) {
    "You walked past"
  } else {
    "You never went near"
  }

  ui.label("{fate} the warning: {clue.sign().title} at {clue.at.label()}.")
}

// A trainer shouldn't praise a camp that only got away with it.
pub fn luck(spot: Spot) {
  if spot.is_lucky() {
    risks = spot.risks.map(hazard => hazard.title).join(", ")
    full = "Lucky this time. It risks {risks}."
    text = if full.size <= layout.min_columns { full } else { "Lucky. It risks {risks}." }
    ui.text(text, style: layout.warning)
  }
}

pub fn minutes_lost(slept: Sleep) {
  discomforts = slept.troubles().filter(trouble => trouble != :emergency)
  costs = discomforts.map(trouble => "{trouble.name} {slept.lost_to(trouble)}")
  if not costs.is_empty() { ui.label("Minutes lost: {costs.join(", ")}") }
}

// A list beside the map. It takes the arrows itself, and the letters that stand for them go here.
pub fn side_list(name: Str, count: Size, edit selected: Size, row: fn(Size)) {
  selected = ui.list(name, count, selected, row)
  if layout.pressed_direction([:north, :south]) is some(direction)
      and 0 <= selected + direction.dy < count {
    selected += direction.dy
  }
}

pub fn faded_map(world: World) -> Grid<Tile> {
  var tiles = map.terrain(world.valley)
  for square in squares { tiles.at(square).darken(45) }
  tiles
}

pub fn highlight(edit tile: Tile) { (tile.ink, tile.paper) = (map.black, map.white) }
