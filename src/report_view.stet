// The screens of the morning report.
import colors { ColorSupport }
import extra/term_ui as ui
import extra/tui { Run, Style }
import ./app { App, Morning, Page }
import ./camp { Camp }
import ./clues { Clue }
import ./grid { Grid, Square, squares }
import ./hazards { Danger }
import ./judging { Spot }
import ./layout { alarm, blank_line, bold, faint, legend_line }
import ./map { Tile, tint }
import ./refuge { Refuge }
import ./report { Ranking, Report }
import ./scout { Scout }
import ./sleep { Sleep, duration }
import ./weather { bedtime, quarter_count, quarter_minutes }
import ./world { Scenario, World }

pub fn show(edit state: App, palette: ColorSupport, morning: Morning) {
  page_tabs(state.world, morning.page)
  var selected = morning.selected
  match morning.page {
    :night => ui.column(height: :fill, () => night_page(state.world, morning.report))
    :spots => spots_page(state.world, palette, morning.report, morning.ranking, edit selected)
    :clues => clues_page(state.world, palette, state.scout, morning.report, edit selected)
    :what_if => what_if_page(state.world, palette, morning.report, morning.site(), edit selected)
  }

  state.select(selected)
  page_keys(morning)

  if layout.pressed_direction([:west, :east]) is some(direction) { state.turn_page(direction.dx) }
  for page in Page.all {
    if layout.is_pressed(:char(Char(u8('1' + Int(page))))) { state.open_page(page) }
  }

  if layout.is_pressed(:char('p')) { state.switch_ranking() }
  if layout.is_pressed(:enter) { state.open_spot() }
  if layout.is_pressed(:escape) { state.go_back() }
  if layout.is_pressed(:char('v')) { state.watch() }
  if layout.is_pressed(:char('r')) { state = App.new(state.world.number) }
  if layout.is_pressed(:char('n')) { state = App.new(app.random_valley()) }
}

const browsing_keys: List<(Str, Str)> = [("←→", "page"), ("↑↓", "select")]
const leaving_keys: List<(Str, Str)> = [("v", "view night"), ("r", "retry"), ("n", "new valley")]
const short_leaving_keys: List<(Str, Str)> = [("v", "view"), ("r", "retry"), ("n", "new")]

// The more keys a page has, the shorter their words and gaps have to be to fit.
fn page_keys(morning: Morning) {
  match morning.page {
    :night => layout.keys([("←→", "page")] + leaving_keys)
    :spots => {
      other_list = if morning.ranking is :same_night { "poorest" } else { "last night" }
      layout.keys(
        browsing_keys + [("Enter", "what if"), ("p", other_list)] + short_leaving_keys,
        gap: 1,
      )
    }
    :what_if if morning.opened_spot is not none =>
      layout.keys(browsing_keys + [("Esc", "back")] + short_leaving_keys)
    :clues | :what_if => layout.keys(browsing_keys + leaving_keys)
  }
}

fn page_tabs(world: World, current: Page) {
  ui.row(() => {
    ui.label("Morning · valley {world.number}", style: bold)
    ui.spacer()
    for page in Page.all {
      ui.label(" {Int(page) + 1} {page.title} ", style: Style { reverse: page == current })
    }
  })
}

fn fire_words(site: Camp) -> Text {
  if site.fire is some(fire) { "a fire at {fire.label()}" } else { "no fire" }
}

fn camp_summary(site: Camp, slept: Sleep) -> Text {
  "{site.tent.label()}, with {fire_words(site)}: {duration(slept.minutes())} of sleep."
}

fn verdict(slept: Sleep) -> Run {
  if not slept.is_safe() { return Run { text: "This camp wasn't safe.", style: alarm } }
  (text, color) = match slept.minutes() / 60 {
    7.. => ("You wake rested.", tui.Color.green)
    5..=6 => ("You're safe, but tired.", tui.Color.yellow)
    else => ("You're safe, but it was a wretched night.", tui.Color.yellow)
  }

  Run { text, style: Style { color, bold: true } }
}

// A bar for each quarter of an hour in bed, as tall as the share of it that she slept.
fn sleep_chart(slept: Sleep) {
  var bars = List<Run>(), hours = ""
  for quarter in bedtime..quarter_count {
    if quarter % 4 == 0 { hours.add(weather.clock(quarter).pad_end(8)) }
    if slept.strike is some(danger) and danger.quarter <= quarter {
      bars.push(Run { text: "××", style: alarm })
    } else {
      asleep = quarter_minutes
        - slept.losses.filter(loss => loss.quarter == quarter).sum(loss => loss.minutes)
      bar = ["_", "▁", "▂", "▃", "▄", "▅", "▆", "▇"][asleep / 2]
      bars.push(Run {
        text: bar.repeat(2),
        style: Style { color: if asleep >= 12 { :green } else { :yellow } },
      })
    }
  }

  ui.styled_text(bars, wraps: false)
  ui.label("{hours}06:00", style: faint)
}

fn story(danger: Danger) {
  ui.label("{weather.clock(danger.quarter)}  {danger.hazard.story}", style: alarm)
}

// Tells the emergency, and what she made of its warning.
fn emergency(report: Report, danger: Danger, clue: Clue) {
  story(danger)
  fate = if report.seen.has(clue) {
    "You saw"
  } else if report.walked_past.has(clue) {
    "You walked past"
  } else {
    "You never went near"
  }

  ui.label("{fate} the warning: {clue.sign().title} at {clue.at.label()}.")
}

// A trainer shouldn't praise a camp that only got away with it.
fn luck(spot: Spot) {
  if spot.is_lucky() {
    risks = spot.risks.map(hazard => hazard.title).join(", ")
    full = "Lucky this time. It risks {risks}."
    text = if full.size <= layout.min_columns { full } else { "Lucky. It risks {risks}." }
    ui.text(text, style: layout.warning)
  }
}

fn safe_bet_words(bet: Spot) -> Text {
  "The safe bet was {bet.site.tent.label()}, with {duration(bet.slept.minutes())}."
}

fn comparison(report: Report) -> Text {
  if report.spots.size == 1 { return "You passed no other spot to compare it with." }
  if not report.spots.any(spot => spot.slept.is_safe()) {
    return "None of the {report.spots.size} spots on your trail was safe."
  }

  place = report.place_of(report.own)
  rank = "It ranks {place} of {report.spots.size} spots on your trail."
  if report.advice.safe_bet is some(bet) {
    "{rank} {safe_bet_words(bet)}"
  } else if not report.own.is_sound() {
    "{rank} None was safe without luck."
  } else if place > 1 {
    "{rank} Only lucky spots did better."
  } else {
    "None of the {report.spots.size} spots on your trail was better."
  }
}

// Such as "With a fire at B8, you'd have slept 8h 00m here".
fn with_other_fire(spot: Spot) -> Text {
  "With {fire_words(spot.site)}, you'd have slept {duration(spot.slept.minutes())} here"
}

// All that she's told of other spots and other fires.
fn advice_lines(report: Report) -> List<Text> {
  match report.advice.fire {
    :only_fire_unsafe(sound) => {
      bet = report.advice.safe_bet.map(spot => " {safe_bet_words(spot)}") else ""
      ["Only your fire was unsafe here.{bet}", "{with_other_fire(sound)} safely."]
    }
    :better_fire(better) => {
      caveat = if better.risks.has(:wildfire) {
        ", but risked a wildfire"
      } else if report.own.slept.is_safe() {
        ""
      } else {
        " safely"
      }

      [comparison(report), "{with_other_fire(better)}{caveat}."]
    }
    :no_better_fire => [comparison(report)]
  }
}

fn trouble_advice(world: World, trouble: sleep.Trouble) -> Str {
  if trouble is :smoke and world.night.has_steady_wind() {
    return "The wind held steady. Put the fire downwind of the tent."
  }

  trouble.advice
}

fn night_page(world: World, report: Report) {
  own = report.own
  blank_line()
  ui.styled_text([Run { text: "{world.night.sky.title}. " }, verdict(own.slept)])
  ui.label(
    "You slept {duration(own.slept.minutes())} of 8 hours at {own.site.tent.label()}, with {fire_words(own.site)}.",
    style: bold,
  )
  luck(own)
  blank_line()
  sleep_chart(own.slept)
  blank_line()
  if own.slept.strike is some(danger) {
    clue = report.warning_of(world, danger)
    emergency(report, danger, clue)
    ui.styled_text(layout.lesson(clue.hazard))
    blank_line()
  }

  troubles = own.slept.troubles()
  for trouble in troubles {
    cost = "-{duration(own.slept.lost_to(trouble))}  {trouble.title.pad_end(15)}"
    ui.styled_text(
      [Run { text: cost }, Run { text: trouble_advice(world, trouble), style: faint }],
      wraps: false,
    )
  }

  if not troubles.is_empty() { blank_line() }
  for line in advice_lines(report) { ui.label(line) }
  ui.label(
    "You saw {report.seen.size.with_noun("clue", "clues")} and walked past {report.walked_past.size} unseen. You never came near the other {report.never_near.size}."
  )
}

// A list beside the map. It takes the arrows itself, and the letters that stand for them go here.
fn side_list(name: Str, count: Size, edit selected: Size, row: fn(Size)) {
  selected = ui.list(name, count, selected, row)
  if layout.pressed_direction([:north, :south]) is some(direction)
      and 0 <= selected + direction.dy < count {
    selected += direction.dy
  }
}

fn faded_map(world: World) -> Grid<Tile> {
  var tiles = map.terrain(world.valley)
  for square in squares { tiles.at(square).darken(45) }
  tiles
}

fn highlight(edit tile: Tile) { (tile.ink, tile.paper) = (map.black, map.white) }

// Shows whole hours of sleep, on a color from brown to green.
fn spot_tile(slept: Sleep) -> Tile {
  if not slept.is_safe() { return map.emergency }
  paper = tint(190, 120, 60).toward(tint(90, 225, 120), (slept.minutes() - 280) / 2)
  Tile { glyph: "{slept.minutes() / 60} ", ink: map.black, paper }
}

fn outcome(slept: Sleep) -> Text {
  if slept.strike is some(danger) { danger.hazard.title } else { duration(slept.minutes()) }
}

table list_heading(ranking: Ranking) -> Str {
  :same_night    => "Sleep, the same night"
  :poorest_night => "Sleep, poorest night"
}

fn spots_page(
  world: World,
  palette: ColorSupport,
  report: Report,
  ranking: Ranking,
  edit selected: Size,
) {
  spots = report.ranked(ranking)
  chosen = spots[selected]
  var tiles = faded_map(world)
  for spot in spots { tiles.at(spot.site.tent) = spot_tile(spot.slept) }
  tiles.at(report.own.site.tent) = map.tent
  highlight(edit tiles.at(chosen.site.tent))
  layout.around_map(
    tiles,
    palette,
    () => {
      ui.label(list_heading(ranking), style: bold)
      side_list("spots", spots.size, edit selected, row => spot_row(report, ranking, spots[row]))
    },
    () => match ranking {
      :same_night => spot_details(report, chosen)
      :poorest_night => poorest_night_details(chosen)
    },
  )
}

fn spot_row(report: Report, ranking: Ranking, spot: Spot) {
  place = "{report.place_of(spot, ranking)}".pad_start(3)
  is_own = spot.site == report.own.site
  style = Style { color: if spot.slept.is_safe() { :usual } else { :red }, bold: is_own }
  name = if is_own { "You" } else { spot.site.tent.label().pad_end(3) }
  caveat = if spot.is_lucky() { " lucky" } else { "" }
  ui.label("{place} {name} {outcome(spot.slept)}{caveat}", style: style)
}

fn spot_details(report: Report, spot: Spot) {
  gain = spot.slept.minutes() - report.own.slept.minutes()
  difference = if spot.site == report.own.site {
    "This was your camp."
  } else if gain == 0 {
    "That's the same as you had."
  } else {
    "That's {duration(gain.abs())} {if gain > 0 { "more" } else { "less" }} than you had."
  }

  ui.label("{camp_summary(spot.site, spot.slept)} {difference}", style: bold)
  what_went_wrong(spot.slept)
  luck(spot)
}

fn poorest_night_details(spot: Spot) {
  summary = camp_summary(spot.site, spot.slept)
  ui.label("{summary} Poorest night: {spot.scenario.title}.", style: bold)
  what_went_wrong(spot.slept)
}

fn what_went_wrong(slept: Sleep) {
  if slept.strike is some(danger) { story(danger) }
  minutes_lost(slept)
}

fn minutes_lost(slept: Sleep) {
  discomforts = slept.troubles().filter(trouble => trouble != :emergency)
  costs = discomforts.map(trouble => "{trouble.name} {slept.lost_to(trouble)}")
  if not costs.is_empty() { ui.label("Minutes lost: {costs.join(", ")}") }
}

// This page is about the clues, so nothing else on its map is bold.
const quiet_tent = Tile { ..map.tent, is_bold: false }

fn clues_page(
  world: World,
  palette: ColorSupport,
  hiker: Scout,
  report: Report,
  edit selected: Size,
) {
  listed =
    report.walked_past.sorted_by(clue => clue.at.x) + report.seen.sorted_by(clue => clue.at.x)
  chosen = listed.get(selected)
  var tiles = faded_map(world)
  map.add_trail(edit tiles, hiker.trail)
  tiles.at(report.own.site.tent) = quiet_tent
  for clue in listed { map.add_clue(edit tiles, clue) }
  for clue in report.walked_past { tiles.at(clue.at).paper = tint(150, 30, 30) }
  if chosen is some(clue) { highlight(edit tiles.at(clue.at)) }
  layout.around_map(
    tiles,
    palette,
    () => {
      ui.label("{report.walked_past.size} unseen (!), {report.seen.size} seen", style: bold)
      side_list("clues", listed.size, edit selected, row => clue_row(report, listed[row]))
    },
    () => {
      if chosen is some(clue) {
        clue_details(world, report, clue)
      } else {
        ui.label("You came near no clues.")
      }
    },
  )
}

fn clue_row(report: Report, clue: Clue) {
  was_seen = report.seen.has(clue)
  text = "{if was_seen { "✓" } else { "!" }} {clue.at.label().pad_end(3)} {clue.sign().title}"
  ui.label(text, style: Style { color: if was_seen { :usual } else { :red } })
}

fn clue_details(world: World, report: Report, clue: Clue) {
  name = "the {clue.sign().title} at {clue.at.label()}"
  ui.label(
    if report.seen.has(clue) { "You saw {name}." } else { "You walked past {name}, unseen." },
    style: bold,
  )
  ui.styled_text(layout.lesson(clue.hazard))
  came_true = world.dangers.any(danger => clue.warns_of(danger))
  ui.label(
    if came_true {
      "Last night, the danger was real within two squares of it."
    } else {
      "Last night's weather didn't bring it on."
    },
    style: faint,
  )
}

// A lone clue leaves the right half of each of these marks showing.
const tent_danger = Tile {
  glyph: "××",
  beside_clue: '×',
  ink: tint(235, 95, 80),
  paper: tint(115, 20, 20),
}

const fire_danger = Tile {
  glyph: "++",
  beside_clue: '+',
  ink: tint(255, 175, 70),
  paper: tint(135, 85, 0),
}

// Two clues leave only its colors to find the tent by, so it keeps them.
const tent_mark = Tile { ..map.tent, beside_clue: '\\', keeps_looks: true }

fn strike_map(world: World, report: Report, tent: Square, dangers: [Danger]) -> Grid<Tile> {
  var tiles = faded_map(world)
  for danger in dangers.filter(each => each.hazard is :wildfire) {
    tiles.at(danger.at) = fire_danger
  }

  for danger in dangers.filter(each => each.hazard != :wildfire) {
    tiles.at(danger.at) = tent_danger
  }

  tiles.at(tent) = tent_mark
  for clue in report.walked_past + report.seen {
    if dangers.any(danger => clue.warns_of(danger)) { map.add_clue(edit tiles, clue) }
  }

  tiles
}

fn what_if_page(
  world: World,
  palette: ColorSupport,
  report: Report,
  site: Camp,
  edit selected: Size,
) {
  chosen = Scenario.all[selected]
  layout.around_map(
    strike_map(world, report, site.tent, world.dangers_in(chosen)),
    palette,
    () => {
      ui.label("Six nights at {site.tent.label()}", style: bold)
      ui.column(height: :fixed(Scenario.all.size), () => {
        side_list(
          "nights",
          Scenario.all.size,
          edit selected,
          row => night_row(world, site, Scenario.all[row]),
        )
      })

      blank_line()
      ui.label("Best in any weather", style: bold)
      refuge_lines("Trail", report.trail_refuge)
      refuge_lines("Valley", report.valley_refuge)
      ui.spacer()
      legend_line(map.tent.glyph, map.tent.paper, "the tent")
      legend_line(tent_danger.glyph, tent_danger.ink, "danger to a tent")
      legend_line(fire_danger.glyph, fire_danger.ink, "danger to a fire only")
    },
    () => night_details(world, report, site, chosen),
  )
}

fn night_row(world: World, site: Camp, scenario: Scenario) {
  slept = sleep.judge(world, site, scenario)
  style = Style { color: if slept.is_safe() { :usual } else { :red } }
  ui.label("{scenario.title.pad_end(11)}{outcome(slept)}", style: style)
}

fn refuge_lines(area: Str, refuge: Refuge?) {
  if refuge is some(best) {
    ui.label("{area} {best.site.tent.label()} {duration(best.minutes)}")
    ui.label("  with {fire_words(best.site)}")
  } else {
    ui.label("{area} none")
  }
}

fn night_details(world: World, report: Report, site: Camp, scenario: Scenario) {
  slept = sleep.judge(world, site, scenario)
  ui.label(camp_summary(site, slept), style: bold)
  if slept.strike is some(danger) {
    emergency(report, danger, report.warning_of(world, danger))
  } else {
    minutes_lost(slept)
  }
}
