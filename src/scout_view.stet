// The screens for the hour of daylight, and for making camp.
import colors { ColorSupport }
import extra/term_ui as ui
import extra/tui { Run, Style }
import ./app { App }
import ./camp
import ./clues { Clue }
import ./flow
import ./grid { Grid, Square, squares }
import ./hazards { Hazard }
import ./layout { Paragraph, blank_line, bold, faint, paragraph, warning }
import ./map { Tile }
import ./night { Night }
import ./scout
import ./valley { Valley }
import ./world { Scenario }

pub fn show_scouting(edit state: App, palette: ColorSupport) {
  layout.header("Where to Pitch Tonight · valley {state.world.number}", daylight_left(state))
  var tiles = known_map(state, palette)
  tiles.at(state.scout.at) = map.hiker
  layout.around_map(
    tiles,
    palette,
    () => field_notes(state, state.scout.at),
    () => layout.show_what_fits(news(state)),
  )
  layout.keys([("←↑↓→", "walk"), ("Space", "look"), ("t", "make camp"), ("m", "heights")])

  if layout.pressed_direction() is some(direction) { state.walk(direction) }
  if layout.is_pressed(:char(' ')) { state.look() }
  if layout.is_pressed(:char('t')) { state.make_camp() }
  if layout.is_pressed(:char('m')) { state.shows_heights = not state.shows_heights }
}

pub fn show_placing_tent(edit state: App, palette: ColorSupport, cursor: Square) {
  layout.header("Where will you pitch your tent?", daylight_left(state))
  var tiles = known_map(state, palette)
  tiles.at(cursor) = if state.refusal() is none { map.tent } else { map.refused }
  layout.around_map(
    tiles,
    palette,
    () => field_notes(state, cursor),
    () => layout.show_what_fits(tent_prompt(state)),
  )

  var keys: List<(Str, Str)> = [("←↑↓→", "move"), ("Enter", "pitch here")]
  if not state.scout.is_dark() { keys.push(("Esc", "scout on")) }
  layout.keys(keys + [("m", "heights")])
  handle_placing_keys(edit state)
}

pub fn show_placing_fire(edit state: App, palette: ColorSupport, tent: Square, cursor: Square) {
  layout.header("Where will you light your fire?", daylight_left(state))
  var tiles = known_map(state, palette)
  for square in squares {
    if square.distance(tent) > camp.fire_range { tiles.at(square).darken(45) }
  }

  tiles.at(cursor) = if state.refusal() is none { map.fire } else { map.refused }
  tiles.at(tent) = map.tent
  layout.around_map(
    tiles,
    palette,
    () => field_notes(state, cursor),
    () => {
      question =
        paragraph("A close fire sends you to bed warm. Where will its smoke go after dark?")
      layout.show_what_fits([question] + refusal(state))
    },
  )

  layout.keys([("←↑↓→", "move"), ("Enter", "light it"), ("x", "no fire"), ("Esc", "move tent")])
  if layout.is_pressed(:char('x')) { state.do_without_fire() }
  handle_placing_keys(edit state)
}

// Why the cursor's square won't do, or nothing if it will.
fn refusal(state: App) -> List<Paragraph> {
  if state.refusal() is some(why) { [paragraph(why.reason, warning)] } else { [] }
}

fn tent_prompt(state: App) -> List<Paragraph> {
  dark = if state.scout.is_dark() { "It's too dark to scout any more. " } else { "" }
  question = paragraph("{dark}Pick any dry spot on your trail.")
  if state.scout.is_dark() and state.news is :found(finds) {
    last_finds = paragraph("In the last light you notice {list_finds(finds)}.", warning)
    return [last_finds] + refusal(state) + [question]
  }

  [question] + refusal(state)
}

fn handle_placing_keys(edit state: App) {
  if layout.pressed_direction() is some(direction) { state.move_cursor(direction) }
  if layout.is_pressed(:enter) { state.place() }
  if layout.is_pressed(:escape) { state.go_back() }
  if layout.is_pressed(:char('m')) { state.shows_heights = not state.shows_heights }
}

fn daylight_left(state: App) -> Text {
  seconds = state.scout.daylight
  lit = (seconds * 12).ceil_div(scout.hour)
  "{seconds / 60}:{(seconds % 60).zero_pad(2)} of daylight {"█".repeat(lit)}{"░".repeat(12 - lit)}"
}

// The map as she knows it. Ground that might still hide a clue is dim, and it all fades at dusk.
fn known_map(state: App, palette: ColorSupport) -> Grid<Tile> {
  claim every clue: Clue {
    (map.add_clue(_, clue) called) == (state.world.clues.has(clue) and state.scout.saw(clue))
  }

  var tiles = map.terrain(state.world.valley, state.shows_heights)
  if not state.shows_heights { map.add_trail(edit tiles, state.scout.trail) }
  dusk = max(900 - state.scout.daylight, 0) / 40
  for square in squares {
    is_searched = state.scout.has_searched(square)
    tiles.at(square).darken(dusk + if is_searched { 0 } else { 38 })
    if palette is :ansi256
        and is_searched
        and state.world.valley.cover.at(square) is :meadow | :forest {
      tiles.at(square).keep_green()
    }
  }

  for clue in state.seen_clues() { map.add_clue(edit tiles, clue) }
  tiles
}

table slope_words(percent: Int) -> Str {
  ..=4    => "Level ground"
  5..=9   => "A slight slope"
  10..=19 => "A marked slope"
  else    => "A steep slope"
}

fn ground_words(land: Valley, square: Square) -> Str {
  if not land.is_land(square) { return "Knee deep" }
  if flow.steepest_descent(land.ground, square) is none { return "A dip that can't drain" }
  slope_words(land.slope(square))
}

fn wind_words(tonight: Night) -> Text {
  arrow = tonight.scenes[0].air.wind_to.arrow
  if tonight.has_steady_wind() { "Steady wind {arrow}" } else { "Breeze {arrow} up the valley" }
}

// What she knows about one square.
fn field_notes(state: App, square: Square) {
  land = state.world.valley
  ui.label("{square.label()} · {land.cover.at(square).title}", style: bold)
  ui.label(ground_words(land, square))
  ui.label("{(F64(land.above_stream(square)) / 100.0).to_fixed(1)} m above the stream")
  blank_line()

  ui.label("Within two squares", style: bold)
  warning_signs(state, square)
  ui.spacer()
  ui.label(wind_words(state.world.night_in(:tonight)), style: faint)
  ui.text(state.world.night_in(:tonight).sky.sign(), style: faint)
}

spec fn saw_sign_near(state: App, square: Square, hazard: Hazard) -> Bool {
  any clue in state.world.clues {
    clue.hazard == hazard and state.scout.saw(clue) and clue.at.distance(square) <= 2
  }
}

// The kinds of clue that she has seen near enough to warn about this square.
fn signs_near(state: App, square: Square) -> List<Hazard> {
  claim every hazard: Hazard { result.has(hazard) == saw_sign_near(state, square, hazard) }

  nearby = state.seen_clues().filter(clue => clue.at.distance(square) <= clues.warning_range)
  Hazard.all.filter(hazard => nearby.any(clue => clue.hazard == hazard))
}

// Lists those, and says whether there could be more.
fn warning_signs(state: App, square: Square) {
  claim every hazard: Hazard {
    (clue_line(_, hazard) called) == saw_sign_near(state, square, hazard)
  }

  claim (ui.label("Not all searched yet") called) == not state.scout.has_checked(square)
  claim (ui.label("No warning signs") called)
    == (state.scout.has_checked(square)
      and every clue in state.world.clues { clue.at.distance(square) > 2 })

  // Nothing strikes a tent or a fire on a square that it calls clear, on any of the six nights.
  claim if ui.label("No warning signs") called {
    every scenario: Scenario {
      every danger in state.world.dangers_in(scenario) { danger.at != square }
    }
  }

  // Whatever would strike there is listed, unless it tells her to search more.
  claim every scenario: Scenario {
    every danger in state.world.dangers_in(scenario) {
      if danger.at == square {
        clue_line(_, danger.hazard) called or ui.label("Not all searched yet") called
      }
    }
  }

  signs = signs_near(state, square)
  for done, sign in signs {
    invariant every hazard: Hazard { (clue_line(_, hazard) called) == signs[..done].has(hazard) }

    clue_line(state.world.valley, sign)
  }

  if not state.scout.has_checked(square) {
    ui.label("Not all searched yet", style: warning)
  } else if signs.is_empty() {
    ui.label("No warning signs", style: Style { color: :green })
  }
}

fn clue_line(land: Valley, hazard: Hazard) {
  lean = if hazard is :gale { " {land.prevailing_wind.arrow}" } else { "" }
  ui.styled_text([map.clue_mark(hazard), Run { text: " {clues.sign_of(hazard).title}{lean}" }])
}

// Such as "flood debris at C7, F8; dead limbs at D5".
fn list_finds(finds: [Clue]) -> Text {
  var parts = List<Text>()
  for hazard, group in finds.group_by(clue => clue.hazard) {
    parts.push("{clues.sign_of(hazard).title} at {group.map(clue => clue.at.label()).join(", ")}")
  }

  parts.join("; ")
}

fn notice(finds: [Clue]) -> Paragraph { paragraph("You notice {list_finds(finds)}.", warning) }

// What there is to tell her. The last of it may not fit.
fn news(state: App) -> List<Paragraph> {
  match state.news {
    :arrived => {
      var told: List<Paragraph> = [
        paragraph("You're the @, with an hour to find a place to sleep."),
      ]
      if not state.seen_clues().is_empty() { told.push(notice(state.seen_clues())) }
      told + [
        paragraph(
          "Walk close to things to notice clues. A two-minute look shows those you'd miss."
        ),
      ]
    }
    :found(finds) => {
      var told: List<Paragraph> = [notice(finds)]
      kinds = Set.of(finds.map(clue => clue.hazard)).keys()
      if kinds is [only] { told.push(paragraph(clues.sign_of(only).sight)) }
      if kinds.size <= 2 {  // There's no room for more.
        for kind in kinds { told.push(layout.lesson(kind)) }
      }

      told
    }
    :walked_on | :darkness => []
    :found_nothing => [paragraph("You look up, down and all around, and find nothing new.")]
    :too_late_to_look => [
      paragraph("There isn't enough daylight left for a careful look. Press t to make camp."),
    ]
  }
}
