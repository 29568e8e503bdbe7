// The report's fourth page: one camp on each of the six nights, and the best spots in any weather.
import colors { ColorSupport }
import extra/term_ui as ui
import extra/tui { Style }
import ./app { App, WhatIf }
import ./camp { Camp }
import ./grid { Grid, Square }
import ./hazards { Danger }
import ./layout { blank_line, bold, legend_line }
import ./map { Tile, tint }
import ./page_parts {
  camp_summary, emergency, faded_map, fire_words, minutes_lost, outcome, side_list,
}
import ./refuge { Refuge }
import ./report { Report }
import ./sleep { duration }
import ./world { Scenario, World }

pub fn show(edit state: App, palette: ColorSupport, report: Report, what_if: WhatIf) {
  (site, chosen) = (what_if.site, what_if.scenario)
  var index: Size = Int(chosen)
  layout.around_map(
    strike_map(state.world, report, site.tent, state.world.dangers_in(chosen)),
    palette,
    () => {
      ui.label("Six nights at {site.tent.label()}", style: bold)
      ui.column(height: :fixed(Scenario.all.size), () => {
        side_list(
          "nights",
          Scenario.all.size,
          edit index,
          row => night_row(state.world, site, Scenario.all[row]),
        )
      })

      blank_line()
      ui.label("Best in any weather", style: bold)
      refuge_lines("Trail", report.trail_refuge)
      refuge_lines("Valley", report.valley_refuge)
      ui.spacer()
      legend_line(map.tent.glyph, map.tent.paper, "the tent")
      legend_line(tent_danger.glyph, tent_danger.ink, "danger to a tent")
      legend_line(fire_danger.glyph, fire_danger.ink, "danger to a fire only")
    },
    () => night_details(state.world, report, site, chosen),
  )

  state.select_night(Scenario.all[index])
}

// A lone clue leaves the right half of each of these marks showing.
const tent_danger = Tile {
  glyph: "××",
  beside_clue: '×',
  ink: tint(235, 95, 80),
  paper: tint(115, 20, 20),
}

const fire_danger = Tile {
  glyph: "++",
  beside_clue: '+',
  ink: tint(255, 175, 70),
  paper: tint(135, 85, 0),
}

// Two clues leave only its colors to find the tent by, so it keeps them.
const tent_mark = Tile { ..map.tent, beside_clue: '\\', keeps_looks: true }

fn strike_map(world: World, report: Report, tent: Square, dangers: [Danger]) -> Grid<Tile> {
  var tiles = faded_map(world)
  for danger in dangers.filter(each => each.hazard is :wildfire) {
    tiles.at(danger.at) = fire_danger
  }

  for danger in dangers.filter(each => each.hazard != :wildfire) {
    tiles.at(danger.at) = tent_danger
  }

  tiles.at(tent) = tent_mark
  for clue in report.walked_past + report.seen {
    if dangers.any(danger => clue.warns_of(danger)) { map.add_clue(edit tiles, clue) }
  }

  tiles
}

fn night_row(world: World, site: Camp, scenario: Scenario) {
  slept = sleep.judge(world, site, scenario)
  style = Style { color: if slept.is_safe() { :usual } else { :red } }
  ui.label("{scenario.title.pad_end(11)}{outcome(slept)}", style: style)
}

fn refuge_lines(area: Str, refuge: Refuge?) {
  if refuge is some(best) {
    ui.label("{area} {best.site.tent.label()} {duration(best.minutes)}")
    ui.label("  with {fire_words(best.site)}")
  } else {
    ui.label("{area} none")
  }
}

fn night_details(world: World, report: Report, site: Camp, scenario: Scenario) {
  slept = sleep.judge(world, site, scenario)
  ui.label(camp_summary(site, slept), style: bold)
  if slept.strike is some(danger) {
    emergency(report, danger, report.warning_of(world, danger))
  } else {
    minutes_lost(slept)
  }
}
