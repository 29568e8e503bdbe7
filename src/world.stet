// A valley, its clues, its night and its worst past nights. All of it is settled before she takes a
// step.
import random
import ./clues { Clue }
import ./hazards { Danger }
import ./night { Night }
import ./valley { Valley }
import ./weather { Sky, Weather }

// The same number always gives the same valley and the same night.
pub type ValleyNumber = u32

// One kind of night, at the worst that the valley has had it.
pub data PastNight { night: Night, dangers: List<Danger> }

// There's one for each Sky, in that order.
pub type PastNights = List<PastNight> where it.size == Sky.all.size

// The six nights that a camp can be judged by: her own, and the past night of each kind.
pub table Scenario | title: Str   | past: Sky? {
  tonight          | "Last night" | none
  clear            | "Clear"      | :clear
  showers          | "Showers"    | :showers
  storm            | "Storm"      | :storm
  gusty            | "Dry wind"   | :gusty
  thunder          | "Cloudburst" | :thunder
}

pub type World {
  pub readonly number: ValleyNumber,
  pub readonly valley: Valley,
  pub readonly night: Night,
  pub readonly dangers: List<Danger>,
  pub readonly past_nights: PastNights,
  pub readonly clues: List<Clue>,
}
  // Every serious hazard leaves a clue within two squares.
  claim every danger in @dangers {
    any clue in @clues {
      clue.hazard == danger.hazard and clue.at.distance(danger.at) <= 2
    }
  }
  // So does every serious hazard of the five past nights.
  claim every past in @past_nights {
    every danger in past.dangers {
      any clue in @clues {
        clue.hazard == danger.hazard and clue.at.distance(danger.at) <= 2
      }
    }
  }

pub fn World.night_in(self, scenario: Scenario) -> read Night {
  if scenario.past is some(sky) { @past_nights[Int(sky)].night } else { @night }
}

pub fn World.dangers_in(self, scenario: Scenario) -> [Danger] {
  if scenario.past is some(sky) { @past_nights[Int(sky)].dangers } else { @dangers }
}

fn PastNight.new(land: Valley, sky: Sky) -> PastNight {
  worst = Night.run(land, Weather.new(land, sky, 100, 20))
  PastNight { night: worst, dangers: hazards.find_dangers(land, worst) }
}

// Clues come from the worst nights of past seasons, so they show what the land can do and don't
// give away tonight's weather.
fn old_clues(land: Valley, past_nights: PastNights) -> List<Clue> {
  var found = land.dead_trees.map(tree => Clue { hazard: :limb, at: tree.at })
  found += land.tinder.map(patch => Clue { hazard: :wildfire, at: patch })
  clues.mark(edit found, past_nights[Int(Sky.storm)].dangers + past_nights[Int(Sky.clear)].dangers)
  found
}

pub fn World.invent(number: ValleyNumber) -> World {
  claim every scenario: Scenario {
    hazards.floods_stay_low(result.valley, result.dangers_in(scenario))
  }

  var rng = random.new(number)
  land = Valley.invent(edit rng)
  tonight = Night.run(land, Weather.invent(land, edit rng))
  dangers = hazards.find_dangers(land, tonight)
  past_nights = Sky.all.map(sky => PastNight.new(land, sky))
  var found = old_clues(land, past_nights)
  clues.mark(edit found, dangers)  // Tonight may reach a square that those nights didn't.

  // The other kinds of night come last, or they'd move the clues that players know a valley by.
  for past in past_nights { clues.mark(edit found, past.dangers) }
  World { number, valley: land, night: tonight, dangers, past_nights, clues: found }
}
