// A valley, its clues and its one night. All of it is settled before she takes a step.
import random
import ./clues { Clue }
import ./hazards { Danger }
import ./night { Night }
import ./valley { Valley }
import ./weather { Sky, Weather }

// The same number always gives the same valley and the same night.
pub type ValleyNumber = u32

pub type World {
  pub readonly number: ValleyNumber,
  pub readonly valley: Valley,
  pub readonly night: Night,
  pub readonly dangers: List<Danger>,
  // The dangers of the worst storm and the worst frost that the valley has had.
  pub readonly past_dangers: List<Danger>,
  pub readonly clues: List<Clue>,
}
  // Every serious hazard leaves a clue within two squares.
  claim every danger in @dangers {
    any clue in @clues {
      clue.hazard == danger.hazard and clue.at.distance(danger.at) <= 2
    }
  }

fn worst_dangers(land: Valley, sky: Sky) -> List<Danger> {
  hazards.find_dangers(land, Night.run(land, Weather.new(land, sky, 100, 20)))
}

// Clues come from the worst nights of past seasons, so they show what the land can do and don't
// give away tonight's weather.
fn old_clues(land: Valley, past_dangers: [Danger]) -> List<Clue> {
  var found = land.dead_trees.map(tree => Clue { hazard: :limb, at: tree.at })
  found += land.tinder.map(patch => Clue { hazard: :wildfire, at: patch })
  clues.mark(edit found, past_dangers)
  found
}

pub fn World.invent(number: ValleyNumber) -> World {
  var rng = random.new(number)
  land = Valley.invent(edit rng)
  tonight = Night.run(land, Weather.invent(land, edit rng))
  dangers = hazards.find_dangers(land, tonight)
  past_dangers = worst_dangers(land, :storm) + worst_dangers(land, :clear)
  var found = old_clues(land, past_dangers)
  clues.mark(edit found, dangers)  // Tonight may reach a square that those nights didn't.
  World { number, valley: land, night: tonight, dangers, past_dangers, clues: found }
}
