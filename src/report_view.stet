// The screens of the morning report.
import extra/term_ui as ui
import extra/tui { Run, Style }
import ./app { App, Morning }
import ./hazards { Danger }
import ./layout { alarm, blank_line, bold, faint }
import ./map
import ./report { Report, Spot }
import ./sleep { Sleep, Trouble, duration }
import ./weather { bedtime, quarter_count, quarter_minutes }
import ./world { World }

pub fn show(edit state: App, morning: Morning) {
  layout.header("Morning · valley {state.world.number}", "")
  ui.column(height: :fill, () => night_page(state.world, morning.report))
  layout.keys([("v", "view night"), ("r", "retry"), ("n", "new valley"), ("q", "quit")])

  if ui.is_pressed(:char('v')) { state.watch_again() }
  if ui.is_pressed(:char('r')) { state = App.new(state.world.number) }
  if ui.is_pressed(:char('n')) { state = App.new(app.random_valley()) }
}

fn fire_words(spot: Spot) -> Text {
  if spot.site.fire is some(fire) { "a fire at {fire.label()}" } else { "no fire" }
}

fn verdict(slept: Sleep) -> Run {
  if not slept.is_safe() { return Run { text: "This camp wasn't safe.", style: alarm } }
  (text, color) = match slept.minutes() / 60 {
    7.. => ("You wake rested.", tui.Color.green)
    5..=6 => ("You're safe, but tired.", tui.Color.yellow)
    else => ("You're safe, but it was a wretched night.", tui.Color.yellow)
  }

  Run { text, style: Style { color, bold: true } }
}

// A bar for each quarter of an hour in bed, as tall as the share of it that she slept.
fn sleep_chart(slept: Sleep) {
  var bars = List<Run>(), hours = ""
  for quarter in bedtime..quarter_count {
    if quarter % 4 == 0 { hours.add(weather.clock(quarter).pad_end(8)) }
    if slept.strike is some(danger) and danger.quarter <= quarter {
      bars.push(Run { text: "××", style: alarm })
    } else {
      asleep = quarter_minutes
        - slept.losses.filter(loss => loss.quarter == quarter).sum(loss => loss.minutes)
      bar = ["_", "▁", "▂", "▃", "▄", "▅", "▆", "▇"][asleep / 2]
      bars.push(Run {
        text: bar.repeat(2),
        style: Style { color: if asleep >= 12 { :green } else { :yellow } },
      })
    }
  }

  ui.styled_text(bars, wraps: false)
  ui.label("{hours}06:00", style: faint)
}

// Tells the emergency, and what she made of its warning. A clue that she saw comes first.
fn emergency(world: World, report: Report, danger: Danger) {
  ui.label("{weather.clock(danger.quarter)}  {danger.hazard.story}", style: alarm)
  warnings = world.clues.filter(clue => clue.warns_of(danger))
  clue = warnings.min_by(
    each => (
      not report.seen.has(each),
      not report.walked_past.has(each),
      each.at.distance(danger.at),
    )
  ) else panic("every danger has a clue")
  fate = if report.seen.has(clue) {
    "You saw"
  } else if report.walked_past.has(clue) {
    "You walked past"
  } else {
    "You never went near"
  }

  ui.label("{fate} the warning: {clue.sign().title} at {clue.at.label()}.")
  ui.styled_text([map.clue_mark(clue.hazard), Run { text: " {clue.sign().lesson}" }])
  blank_line()
}

fn comparison(report: Report) -> Text {
  best = report.spots.first() else panic("her own spot is one of them")
  if report.spots.size == 1 { return "You passed no other spot to compare it with." }
  if not best.beats(report.own) {
    return "None of the {report.spots.size} spots on your trail was better."
  }

  "It ranks {report.place_of(report.own)} of {report.spots.size} spots on your trail. The best was {best.site.tent.label()}, with {duration(best.slept.minutes())}."
}

fn night_page(world: World, report: Report) {
  own = report.own
  blank_line()
  ui.styled_text([Run { text: "{world.night.sky.title}. " }, verdict(own.slept)])
  ui.label(
    "You slept {duration(own.slept.minutes())} of 8 hours at {own.site.tent.label()}, with {fire_words(own)}.",
    style: bold,
  )
  blank_line()
  sleep_chart(own.slept)
  blank_line()
  if own.slept.strike is some(danger) { emergency(world, report, danger) }
  troubles = Trouble.all.filter(trouble => own.slept.lost_to(trouble) > 0)
  for trouble in troubles.sorted_by(each => -own.slept.lost_to(each)) {
    cost = "-{duration(own.slept.lost_to(trouble))}  {trouble.title.pad_end(15)}"
    ui.styled_text([Run { text: cost }, Run { text: trouble.advice, style: faint }], wraps: false)
  }

  if not troubles.is_empty() { blank_line() }
  ui.label(comparison(report))
  if report.better_fire is some(better) {
    safely = if own.slept.is_safe() { "" } else { " safely" }
    ui.label(
      "With {fire_words(better)}, you'd have slept {duration(better.slept.minutes())} here{safely}."
    )
  }

  ui.label(
    "You saw {report.seen.size.with_noun("clue", "clues")} and walked past {report.walked_past.size} unseen. You never came near the other {report.never_near.size}."
  )
}
