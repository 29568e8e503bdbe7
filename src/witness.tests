// A record of her walk that's kept apart from the game's, to check the game against.
import ./clues { Clue }
import ./grid { Square }
import ./hazards { Danger }
import ./play { Game }

// Counts squares as NOTES.md does, without the program's own Square.distance.
pub fn is_within(a: Square, b: Square, reach: Int) -> Bool {
  (a.x - b.x).abs() <= reach and (a.y - b.y).abs() <= reach
}

// What she should know, by the rules in NOTES.md. It never asks the scout what she has seen.
pub type Witness { stood: Set<Square>, looked: Set<Square> = Set() }

pub fn Witness.new(game: Game) -> Witness {
  Witness { stood: Set.of([game.app.world.valley.trailhead]) }
}

// Types these keys for as long as she's scouting, and follows her.
pub fn Witness.watch(edit self, edit game: Game, keys: Str) {
  for key in keys.chars {
    if game.app.stage != :scouting { return }
    if key == ' ' and game.app.scout.daylight >= 120 { @looked.add(game.app.scout.at) }
    _ = game.press("{key}")
    @stood.add(game.app.scout.at)
  }
}

pub fn Witness.has_searched(self, square: Square) -> Bool {
  @stood.any(spot => is_within(spot, square, 1)) or @looked.any(spot => is_within(spot, square, 3))
}

pub fn Witness.seen(self, game: Game) -> List<Clue> {
  game.app.world.clues.filter(clue => {
    @has_searched(clue.at)
      or (clue.hazard is :gale and @stood.any(spot => is_within(spot, clue.at, 2)))
  })
}

pub fn Witness.walked_past(self, game: Game) -> List<Clue> {
  seen = @seen(game)
  game.app.world.clues.filter(
    clue => not seen.has(clue) and @stood.any(spot => is_within(spot, clue.at, 3))
  )
}

// The sentences that the report may choose from, to tell her of this danger's warning.
pub fn Witness.warnings_of(self, game: Game, danger: Danger) -> List<Text> {
  fates: List<(Str, List<Clue>)> = [
    ("You saw", @seen(game)),
    ("You walked past", @walked_past(game)),
    ("You never went near", game.app.world.clues),
  ]
  reach = if danger.hazard is :limb | :wildfire { 1 } else { 2 }
  for (fate, found) in fates {
    warnings =
      found.filter(clue => clue.hazard == danger.hazard and is_within(clue.at, danger.at, reach))
    if warnings.is_empty() { continue }
    return warnings.map(clue => "{fate} the warning: {clue.sign().title} at {clue.at.label()}.")
  }

  panic("it struck without a warning")
}
