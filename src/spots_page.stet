// The report's second page: every spot on her trail, by last night or by its poorest night.
import colors { ColorSupport }
import extra/term_ui as ui
import extra/tui { Style }
import ./app { App, SpotRow }
import ./judging { Spot }
import ./layout { bold }
import ./map { Tile, tint }
import ./page_parts {
  camp_summary, faded_map, highlight, luck, minutes_lost, outcome, side_list, story,
}
import ./report { Ranking, Report }
import ./sleep { Sleep, duration }

pub fn show(edit state: App, palette: ColorSupport, report: Report, selected: SpotRow) {
  ranking = selected.ranking
  spots = report.ranked(ranking)
  chosen = spots[selected.index]
  var tiles = faded_map(state.world)
  for spot in spots { tiles.at(spot.site.tent) = spot_tile(spot.slept) }
  tiles.at(report.own.site.tent) = map.tent
  highlight(edit tiles.at(chosen.site.tent))
  var index = selected.index
  layout.around_map(
    tiles,
    palette,
    () => {
      ui.label(list_heading(ranking), style: bold)
      side_list("spots", spots.size, edit index, row => spot_row(report, ranking, spots[row]))
    },
    () => match ranking {
      :same_night => spot_details(report, chosen)
      :poorest_night => poorest_night_details(chosen)
    },
  )

  state.select_spot(index)
}

table list_heading(ranking: Ranking) -> Str {
  :same_night    => "Sleep, the same night"
  :poorest_night => "Sleep, poorest night"
}

// Shows whole hours of sleep, on a color from brown to green.
fn spot_tile(slept: Sleep) -> Tile {
  if not slept.is_safe() { return map.emergency }
  paper = tint(190, 120, 60).toward(tint(90, 225, 120), (slept.minutes() - 280) / 2)
  Tile { glyph: "{slept.minutes() / 60} ", ink: map.black, paper }
}

fn spot_row(report: Report, ranking: Ranking, spot: Spot) {
  place = "{report.place_of(spot, ranking)}".pad_start(3)
  is_own = spot.site == report.own.site
  style = Style { color: if spot.slept.is_safe() { :usual } else { :red }, bold: is_own }
  name = if is_own { "You" } else { spot.site.tent.label().pad_end(3) }
  caveat = if spot.is_lucky() { " lucky" } else { "" }
  ui.label("{place} {name} {outcome(spot.slept)}{caveat}", style: style)
}

fn spot_details(report: Report, spot: Spot) {
  gain = spot.slept.minutes() - report.own.slept.minutes()
  difference = if spot.site == report.own.site {
    "This was your camp."
  } else if gain == 0 {
    "That's the same as you had."
  } else {
    "That's {duration(gain.abs())} {if gain > 0 { "more" } else { "less" }} than you had."
  }

  ui.label("{camp_summary(spot.site, spot.slept)} {difference}", style: bold)
  what_went_wrong(spot.slept)
  luck(spot)
}

fn poorest_night_details(spot: Spot) {
  summary = camp_summary(spot.site, spot.slept)
  ui.label("{summary} Poorest night: {spot.scenario.title}.", style: bold)
  what_went_wrong(spot.slept)
}

fn what_went_wrong(slept: Sleep) {
  if slept.strike is some(danger) { story(danger) }
  minutes_lost(slept)
}
