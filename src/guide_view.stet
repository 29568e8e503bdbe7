// The field guide, which explains the clues and the map.
import extra/term_ui as ui
import extra/tui { Run }
import ./app { App }
import ./clues
import ./hazards { Hazard }
import ./layout { blank_line, bold, faint }
import ./map

const advice = [
  "Every serious hazard has a clue within two squares. Walking shows the clues next to you, and a look shows all within three, so look before you pitch.",
  "Good ground is level, well above the stream, and sheltered. The sky hints at which hazards matter most tonight.",
  "By day the breeze blows up the valley. After dark it turns and blows down. A steady wind keeps its direction all night.",
]

pub fn show(edit state: App) {
  layout.header("Field guide", "")
  blank_line()
  for hazard in Hazard.all {
    sign = clues.sign_of(hazard)
    title = Run { text: " {sign.title.pad_end(17)}", style: bold }
    ui.styled_text([map.clue_mark(hazard), title, Run { text: sign.lesson }])
  }

  blank_line()
  ui.column(gap: 1, () => for paragraph in advice { ui.text(paragraph) })
  blank_line()
  ui.label("@ you   • your trail   ♣ forest   ^ bare rock   ~ the stream", style: faint)
  ui.label("Paler ground is higher, and dim ground is unsearched.", style: faint)
  ui.label(
    "WASD and HJKL work as the arrows do. Only steps and looks spend daylight.",
    style: faint,
  )
  ui.spacer()
  layout.keys([("Esc", "back")])

  if layout.is_pressed(:escape) or layout.is_pressed(:enter) { state.shows_guide = false }
}
