// Follows the clues' lessons to the letter, on all six nights.
import ./clues
import ./hazards { Danger, Hazard }
import ./play { Game }
import ./screens
import ./witness { is_within }
import ./world { Scenario, World }

// The number that a hazard's lesson gives just before this unit.
fn margin_taught(hazard: Hazard, unit: Str) -> Int {
  lesson = clues.sign_of(hazard).lesson
  words = lesson.words().list()
  at = words.find(unit) else panic("she can't tell how far is enough from: {lesson}")
  match words[at - 1] {
    "two" => 2
    "three" => 3
    else => words[at - 1].to_int() else panic("{words[at - 1]} isn't a number")
  }
}

fn strikes_of(world: World, hazard: Hazard) -> List<Danger> {
  Scenario.all.flat_map(
    scenario => world.dangers_in(scenario).filter(danger => danger.hazard == hazard)
  )
}

expect margin_taught(:limb, "squares") == 2 and margin_taught(:wildfire, "squares") == 2

test "limbs, rocks and wildfires never strike as far from their clues as the lessons say to stay" (
  number: u32,
) {
  world = World.invent(number)
  for hazard in [Hazard.limb, :rockfall, :wildfire] {
    margin = margin_taught(hazard, "squares")
    for danger in strikes_of(world, hazard) {
      expect world.clues.any(
        clue => clue.hazard == hazard and is_within(clue.at, danger.at, margin - 1)
      )
    }
  }
}

test "floods never strike ground that the heights or the notes put as high as the lesson says" (
  number: u32,
) {
  margin = margin_taught(:flood, "m")
  var game = Game.new(number)
  land = game.app.world.valley
  floods = strikes_of(game.app.world, :flood)
  heights = screens.map_glyphs(game.press("m"))
  hidden = game.app.seen_clues().map(clue => clue.at) + [land.trailhead]
  for flood in floods.filter(each => not hidden.has(each.at)) {
    expect heights.at(flood.at).trim().to_int() is some(metres) and metres < margin
  }

  highest =
    floods.max_by(flood => land.above_stream(flood.at)) else panic("a storm floods the flat")
  notes = screens.side_panel(game.press("t" + play.keys_between(land.trailhead, highest.at)))
  expect notes[2].trim_suffix(" m above the stream").to_float() is some(metres)
    and metres < F64(margin)
}
