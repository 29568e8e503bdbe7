// The report's first page: how she slept, and what she might have done instead.
import extra/term_ui as ui
import extra/tui { Run, Style }
import ./judging { Spot }
import ./layout { alarm, blank_line, bold, faint }
import ./page_parts { emergency, fire_words, luck }
import ./report { Report }
import ./sleep { Sleep, duration }
import ./weather { bedtime, quarter_count, quarter_minutes }
import ./world { World }

pub fn show(world: World, report: Report) {
  own = report.own
  blank_line()
  ui.styled_text([Run { text: "{world.night_in(:tonight).sky.title}. " }, verdict(own.slept)])
  ui.label(
    "You slept {duration(own.slept.minutes())} of 8 hours at {own.site.tent.label()}, with {fire_words(own.site)}.",
    style: bold,
  )
  luck(own)
  blank_line()
  sleep_chart(own.slept)
  blank_line()
  if own.slept.strike is some(danger) {
    clue = report.warning_of(world, danger)
    emergency(report, danger, clue)
    ui.styled_text(layout.lesson(clue.hazard))
    blank_line()
  }

  troubles = own.slept.troubles()
  for trouble in troubles {
    cost = "-{duration(own.slept.lost_to(trouble))}  {trouble.title.pad_end(15)}"
    ui.styled_text(
      [Run { text: cost }, Run { text: trouble_advice(world, trouble), style: faint }],
      wraps: false,
    )
  }

  if not troubles.is_empty() { blank_line() }
  for line in advice_lines(report) { ui.label(line) }
  ui.label(
    "You saw {report.seen.size.with_noun("clue", "clues")} and walked past {report.walked_past.size} unseen. You never came near the other {report.never_near.size}."
  )
}

fn verdict(slept: Sleep) -> Run {
  if not slept.is_safe() { return Run { text: "This camp wasn't safe.", style: alarm } }
  (text, color) = match slept.minutes() / 60 {
    7.. => ("You wake rested.", tui.Color.green)
    5..=6 => ("You're safe, but tired.", tui.Color.yellow)
    else => ("You're safe, but it was a wretched night.", tui.Color.yellow)
  }

  Run { text, style: Style { color, bold: true } }
}

// A bar for each quarter of an hour in bed, as tall as the share of it that she slept.
fn sleep_chart(slept: Sleep) {
  var bars = List<Run>(), hours = ""
  for quarter in bedtime..quarter_count {
    if quarter % 4 == 0 { hours.add(weather.clock(quarter).pad_end(8)) }
    if slept.strike is some(danger) and danger.quarter <= quarter {
      bars.push(Run { text: "××", style: alarm })
    } else {
      asleep = quarter_minutes
        - slept.losses.filter(loss => loss.quarter == quarter).sum(loss => loss.minutes)
      bar = ["_", "▁", "▂", "▃", "▄", "▅", "▆", "▇"][asleep / 2]
      bars.push(Run {
        text: bar.repeat(2),
        style: Style { color: if asleep >= 12 { :green } else { :yellow } },
      })
    }
  }

  ui.styled_text(bars, wraps: false)
  ui.label("{hours}06:00", style: faint)
}

fn trouble_advice(world: World, trouble: sleep.Trouble) -> Str {
  if trouble is :smoke and world.night_in(:tonight).has_steady_wind() {
    return "The wind held steady. Put the fire downwind of the tent."
  }

  trouble.advice
}

// All that she's told of other spots and other fires.
fn advice_lines(report: Report) -> List<Text> {
  match report.advice.fire {
    :only_fire_unsafe(sound) => {
      bet = report.advice.safe_bet.map(spot => " {safe_bet_words(spot)}") else ""
      ["Only your fire was unsafe here.{bet}", "{with_other_fire(sound)} safely."]
    }
    :better_fire(better) => {
      caveat = if better.risks.has(:wildfire) {
        ", but risked a wildfire"
      } else if report.own.slept.is_safe() {
        ""
      } else {
        " safely"
      }

      [comparison(report), "{with_other_fire(better)}{caveat}."]
    }
    :no_better_fire => [comparison(report)]
  }
}

fn comparison(report: Report) -> Text {
  if report.spots.size == 1 { return "You passed no other spot to compare it with." }
  if not report.spots.any(spot => spot.slept.is_safe()) {
    return "None of the {report.spots.size} spots on your trail was safe."
  }

  place = report.place_of(report.own)
  rank = "It ranks {place} of {report.spots.size} spots on your trail."
  if report.advice.safe_bet is some(bet) {
    "{rank} {safe_bet_words(bet)}"
  } else if not report.own.is_sound() {
    "{rank} None was safe without luck."
  } else if place > 1 {
    "{rank} Only lucky spots did better."
  } else {
    "None of the {report.spots.size} spots on your trail was better."
  }
}

fn safe_bet_words(bet: Spot) -> Text {
  "The safe bet was {bet.site.tent.label()}, with {duration(bet.slept.minutes())}."
}

// Such as "With a fire at B8, you'd have slept 8h 00m here".
fn with_other_fire(spot: Spot) -> Text {
  "With {fire_words(spot.site)}, you'd have slept {duration(spot.slept.minutes())} here"
}
