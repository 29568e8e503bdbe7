// The report's third page: the clues that she saw, and those that she walked past.
import colors { ColorSupport }
import extra/term_ui as ui
import extra/tui { Style }
import ./app { App }
import ./clues { Clue }
import ./layout { bold, faint }
import ./map { Tile, tint }
import ./page_parts { faded_map, highlight, side_list }
import ./report { Report }
import ./world { World }

pub fn show(edit state: App, palette: ColorSupport, report: Report, selected: Size) {
  listed =
    report.walked_past.sorted_by(clue => clue.at.x) + report.seen.sorted_by(clue => clue.at.x)
  chosen = listed.get(selected)
  var tiles = faded_map(state.world)
  map.add_trail(edit tiles, state.scout.trail)
  tiles.at(report.own.site.tent) = quiet_tent
  for clue in listed { map.add_clue(edit tiles, clue) }
  for clue in report.walked_past { tiles.at(clue.at).paper = tint(150, 30, 30) }
  if chosen is some(clue) { highlight(edit tiles.at(clue.at)) }
  var index = selected
  layout.around_map(
    tiles,
    palette,
    () => {
      ui.label("{report.walked_past.size} unseen (!), {report.seen.size} seen", style: bold)
      side_list("clues", listed.size, edit index, row => clue_row(report, listed[row]))
    },
    () => {
      if chosen is some(clue) {
        clue_details(state.world, report, clue)
      } else {
        ui.label("You came near no clues.")
      }
    },
  )

  state.select_clue(index)
}

// This page is about the clues, so nothing else on its map is bold.
const quiet_tent = Tile { ..map.tent, is_bold: false }

fn clue_row(report: Report, clue: Clue) {
  was_seen = report.seen.has(clue)
  text = "{if was_seen { "✓" } else { "!" }} {clue.at.label().pad_end(3)} {clue.sign().title}"
  ui.label(text, style: Style { color: if was_seen { :usual } else { :red } })
}

fn clue_details(world: World, report: Report, clue: Clue) {
  name = "the {clue.sign().title} at {clue.at.label()}"
  ui.label(
    if report.seen.has(clue) { "You saw {name}." } else { "You walked past {name}, unseen." },
    style: bold,
  )
  ui.styled_text(layout.lesson(clue.hazard))
  came_true = world.dangers_in(:tonight).any(danger => clue.warns_of(danger))
  ui.label(
    if came_true {
      "Last night, the danger was real within two squares of it."
    } else {
      "Last night's weather didn't bring it on."
    },
    style: faint,
  )
}
