// A valley, its clues, its night and its worst past nights. All of it is settled before she takes a
// step.
import random
import ./clues { Clue }
import ./hazards { Danger }
import ./night { Night }
import ./valley { Valley }
import ./weather { Sky, Weather }

// The same number always gives the same valley and the same night.
pub type ValleyNumber = u32

// The six nights that a camp can be judged by: her own, and the past night of each kind.
pub table Scenario | title: Str   | past: Sky? {
  tonight          | "Last night" | none
  clear            | "Clear"      | :clear
  showers          | "Showers"    | :showers
  storm            | "Storm"      | :storm
  gusty            | "Dry wind"   | :gusty
  thunder          | "Cloudburst" | :thunder
}

pub data NightWithDangers { night: Night, dangers: List<Danger> }

// There's one for each Scenario, in that order.
pub type SixNights = List<NightWithDangers> where it.size == Scenario.all.size

pub type World {
  pub readonly number: ValleyNumber,
  pub readonly valley: Valley,
  pub readonly nights: SixNights,
  pub readonly clues: List<Clue>,
}
  // Every serious hazard of the six nights leaves a clue within two squares.
  claim every each in @nights {
    every danger in each.dangers {
      any clue in @clues {
        clue.hazard == danger.hazard and clue.at.distance(danger.at) <= 2
      }
    }
  }

pub fn World.night_in(self, scenario: Scenario) -> read Night { @nights[Int(scenario)].night }

pub fn World.dangers_in(self, scenario: Scenario) -> [Danger] { @nights[Int(scenario)].dangers }

fn NightWithDangers.new(land: Valley, weather: Weather) -> NightWithDangers {
  played = Night.run(land, weather)
  NightWithDangers { night: played, dangers: hazards.find_dangers(land, played) }
}

// Clues come from the worst nights of past seasons, so they show what the land can do and don't
// give away tonight's weather.
fn old_clues(land: Valley, nights: SixNights) -> List<Clue> {
  var found = land.dead_trees.map(tree => Clue { hazard: :limb, at: tree.at })
  found += land.tinder.map(patch => Clue { hazard: :wildfire, at: patch })
  clues.mark(edit found, nights[Int(Scenario.storm)].dangers + nights[Int(Scenario.clear)].dangers)
  found
}

pub fn World.invent(number: ValleyNumber) -> World {
  claim every scenario: Scenario {
    hazards.floods_stay_low(result.valley, result.dangers_in(scenario))
  }

  var rng = random.new(number)
  land = Valley.invent(edit rng)
  tonight = Weather.invent(land, edit rng)
  nights = Scenario.all.map(scenario => {
    weather = if scenario.past is some(sky) { Weather.worst(land, sky) } else { tonight }
    NightWithDangers.new(land, weather)
  })

  // Tonight and the other kinds of night may reach squares that the old clues don't warn of. Any
  // other order would move the clues that players know a valley by.
  var found = old_clues(land, nights)
  for each in nights { clues.mark(edit found, each.dangers) }
  World { number, valley: land, nights, clues: found }
}
