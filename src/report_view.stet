// The screens of the morning report.
import colors { ColorSupport }
import extra/term_ui as ui
import extra/tui { Run, Style }
import ./app { App, Morning, Page }
import ./clues_page
import ./judging { Spot }
import ./layout { alarm, blank_line, bold, faint }
import ./map { Tile, tint }
import ./page_parts {
  camp_summary, emergency, faded_map, fire_words, highlight, luck, minutes_lost, outcome, side_list,
  story,
}
import ./report { Ranking, Report }
import ./sleep { Sleep, duration }
import ./weather { bedtime, quarter_count, quarter_minutes }
import ./what_if_page
import ./world { World }

pub fn show(edit state: App, palette: ColorSupport, morning: Morning) {
  page_tabs(state.world, morning.page)
  var selected = morning.selected
  match morning.page {
    :night => ui.column(height: :fill, () => night_page(state.world, morning.report))
    :spots => spots_page(state.world, palette, morning.report, morning.ranking, edit selected)
    :clues => clues_page.show(state.world, palette, state.scout, morning.report, edit selected)
    :what_if =>
      what_if_page.show(state.world, palette, morning.report, morning.site(), edit selected)
  }

  state.select(selected)
  page_keys(morning)

  if layout.pressed_direction([:west, :east]) is some(direction) { state.turn_page(direction.dx) }
  for page in Page.all {
    if layout.is_pressed(:char(Char(u8('1' + Int(page))))) { state.open_page(page) }
  }

  if layout.is_pressed(:char('p')) { state.switch_ranking() }
  if layout.is_pressed(:enter) { state.open_spot() }
  if layout.is_pressed(:escape) { state.go_back() }
  if layout.is_pressed(:char('v')) { state.watch() }
  if layout.is_pressed(:char('r')) { state = App.new(state.world.number) }
  if layout.is_pressed(:char('n')) { state = App.new(app.random_valley()) }
}

const browsing_keys: List<(Str, Str)> = [("←→", "page"), ("↑↓", "select")]
const leaving_keys: List<(Str, Str)> = [("v", "view night"), ("r", "retry"), ("n", "new valley")]
const short_leaving_keys: List<(Str, Str)> = [("v", "view"), ("r", "retry"), ("n", "new")]

// The more keys a page has, the shorter their words and gaps have to be to fit.
fn page_keys(morning: Morning) {
  match morning.page {
    :night => layout.keys([("←→", "page")] + leaving_keys)
    :spots => {
      other_list = if morning.ranking is :same_night { "poorest" } else { "last night" }
      layout.keys(
        browsing_keys + [("Enter", "what if"), ("p", other_list)] + short_leaving_keys,
        gap: 1,
      )
    }
    :what_if if morning.opened_spot is not none =>
      layout.keys(browsing_keys + [("Esc", "back")] + short_leaving_keys)
    :clues | :what_if => layout.keys(browsing_keys + leaving_keys)
  }
}

fn page_tabs(world: World, current: Page) {
  ui.row(() => {
    ui.label("Morning · valley {world.number}", style: bold)
    ui.spacer()
    for page in Page.all {
      ui.label(" {Int(page) + 1} {page.title} ", style: Style { reverse: page == current })
    }
  })
}

fn verdict(slept: Sleep) -> Run {
  if not slept.is_safe() { return Run { text: "This camp wasn't safe.", style: alarm } }
  (text, color) = match slept.minutes() / 60 {
    7.. => ("You wake rested.", tui.Color.green)
    5..=6 => ("You're safe, but tired.", tui.Color.yellow)
    else => ("You're safe, but it was a wretched night.", tui.Color.yellow)
  }

  Run { text, style: Style { color, bold: true } }
}

// A bar for each quarter of an hour in bed, as tall as the share of it that she slept.
fn sleep_chart(slept: Sleep) {
  var bars = List<Run>(), hours = ""
  for quarter in bedtime..quarter_count {
    if quarter % 4 == 0 { hours.add(weather.clock(quarter).pad_end(8)) }
    if slept.strike is some(danger) and danger.quarter <= quarter {
      bars.push(Run { text: "××", style: alarm })
    } else {
      asleep = quarter_minutes
        - slept.losses.filter(loss => loss.quarter == quarter).sum(loss => loss.minutes)
      bar = ["_", "▁", "▂", "▃", "▄", "▅", "▆", "▇"][asleep / 2]
      bars.push(Run {
        text: bar.repeat(2),
        style: Style { color: if asleep >= 12 { :green } else { :yellow } },
      })
    }
  }

  ui.styled_text(bars, wraps: false)
  ui.label("{hours}06:00", style: faint)
}

fn safe_bet_words(bet: Spot) -> Text {
  "The safe bet was {bet.site.tent.label()}, with {duration(bet.slept.minutes())}."
}

fn comparison(report: Report) -> Text {
  if report.spots.size == 1 { return "You passed no other spot to compare it with." }
  if not report.spots.any(spot => spot.slept.is_safe()) {
    return "None of the {report.spots.size} spots on your trail was safe."
  }

  place = report.place_of(report.own)
  rank = "It ranks {place} of {report.spots.size} spots on your trail."
  if report.advice.safe_bet is some(bet) {
    "{rank} {safe_bet_words(bet)}"
  } else if not report.own.is_sound() {
    "{rank} None was safe without luck."
  } else if place > 1 {
    "{rank} Only lucky spots did better."
  } else {
    "None of the {report.spots.size} spots on your trail was better."
  }
}

// Such as "With a fire at B8, you'd have slept 8h 00m here".
fn with_other_fire(spot: Spot) -> Text {
  "With {fire_words(spot.site)}, you'd have slept {duration(spot.slept.minutes())} here"
}

// All that she's told of other spots and other fires.
fn advice_lines(report: Report) -> List<Text> {
  match report.advice.fire {
    :only_fire_unsafe(sound) => {
      bet = report.advice.safe_bet.map(spot => " {safe_bet_words(spot)}") else ""
      ["Only your fire was unsafe here.{bet}", "{with_other_fire(sound)} safely."]
    }
    :better_fire(better) => {
      caveat = if better.risks.has(:wildfire) {
        ", but risked a wildfire"
      } else if report.own.slept.is_safe() {
        ""
      } else {
        " safely"
      }

      [comparison(report), "{with_other_fire(better)}{caveat}."]
    }
    :no_better_fire => [comparison(report)]
  }
}

fn trouble_advice(world: World, trouble: sleep.Trouble) -> Str {
  if trouble is :smoke and world.night.has_steady_wind() {
    return "The wind held steady. Put the fire downwind of the tent."
  }

  trouble.advice
}

fn night_page(world: World, report: Report) {
  own = report.own
  blank_line()
  ui.styled_text([Run { text: "{world.night.sky.title}. " }, verdict(own.slept)])
  ui.label(
    "You slept {duration(own.slept.minutes())} of 8 hours at {own.site.tent.label()}, with {fire_words(own.site)}.",
    style: bold,
  )
  luck(own)
  blank_line()
  sleep_chart(own.slept)
  blank_line()
  if own.slept.strike is some(danger) {
    clue = report.warning_of(world, danger)
    emergency(report, danger, clue)
    ui.styled_text(layout.lesson(clue.hazard))
    blank_line()
  }

  troubles = own.slept.troubles()
  for trouble in troubles {
    cost = "-{duration(own.slept.lost_to(trouble))}  {trouble.title.pad_end(15)}"
    ui.styled_text(
      [Run { text: cost }, Run { text: trouble_advice(world, trouble), style: faint }],
      wraps: false,
    )
  }

  if not troubles.is_empty() { blank_line() }
  for line in advice_lines(report) { ui.label(line) }
  ui.label(
    "You saw {report.seen.size.with_noun("clue", "clues")} and walked past {report.walked_past.size} unseen. You never came near the other {report.never_near.size}."
  )
}

// Shows whole hours of sleep, on a color from brown to green.
fn spot_tile(slept: Sleep) -> Tile {
  if not slept.is_safe() { return map.emergency }
  paper = tint(190, 120, 60).toward(tint(90, 225, 120), (slept.minutes() - 280) / 2)
  Tile { glyph: "{slept.minutes() / 60} ", ink: map.black, paper }
}

table list_heading(ranking: Ranking) -> Str {
  :same_night    => "Sleep, the same night"
  :poorest_night => "Sleep, poorest night"
}

fn spots_page(
  world: World,
  palette: ColorSupport,
  report: Report,
  ranking: Ranking,
  edit selected: Size,
) {
  spots = report.ranked(ranking)
  chosen = spots[selected]
  var tiles = faded_map(world)
  for spot in spots { tiles.at(spot.site.tent) = spot_tile(spot.slept) }
  tiles.at(report.own.site.tent) = map.tent
  highlight(edit tiles.at(chosen.site.tent))
  layout.around_map(
    tiles,
    palette,
    () => {
      ui.label(list_heading(ranking), style: bold)
      side_list("spots", spots.size, edit selected, row => spot_row(report, ranking, spots[row]))
    },
    () => match ranking {
      :same_night => spot_details(report, chosen)
      :poorest_night => poorest_night_details(chosen)
    },
  )
}

fn spot_row(report: Report, ranking: Ranking, spot: Spot) {
  place = "{report.place_of(spot, ranking)}".pad_start(3)
  is_own = spot.site == report.own.site
  style = Style { color: if spot.slept.is_safe() { :usual } else { :red }, bold: is_own }
  name = if is_own { "You" } else { spot.site.tent.label().pad_end(3) }
  caveat = if spot.is_lucky() { " lucky" } else { "" }
  ui.label("{place} {name} {outcome(spot.slept)}{caveat}", style: style)
}

fn spot_details(report: Report, spot: Spot) {
  gain = spot.slept.minutes() - report.own.slept.minutes()
  difference = if spot.site == report.own.site {
    "This was your camp."
  } else if gain == 0 {
    "That's the same as you had."
  } else {
    "That's {duration(gain.abs())} {if gain > 0 { "more" } else { "less" }} than you had."
  }

  ui.label("{camp_summary(spot.site, spot.slept)} {difference}", style: bold)
  what_went_wrong(spot.slept)
  luck(spot)
}

fn poorest_night_details(spot: Spot) {
  summary = camp_summary(spot.site, spot.slept)
  ui.label("{summary} Poorest night: {spot.scenario.title}.", style: bold)
  what_went_wrong(spot.slept)
}

fn what_went_wrong(slept: Sleep) {
  if slept.strike is some(danger) { story(danger) }
  minutes_lost(slept)
}
