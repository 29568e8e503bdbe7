// The serious things that a night can do, and where and when it does them.
import ./flow
import ./grid { Square, squares }
import ./night { Night }
import ./valley { Valley }
import ./weather { Air, Quarter, bedtime, quarter_count }

// Wildfire starts where the fire is. The others strike the tent.
pub table Hazard | title: Str     | story: Str {
  flood          | "flood"        | "The stream bursts its banks and sweeps through your tent."
  runoff         | "swamping"     | "Rainwater pours in and swamps your tent."
  limb           | "falling limb" | "A dead limb crashes down on your tent."
  rockfall       | "rockfall"     | "Rocks tumble down the slope into your camp."
  gale           | "gale"         | "The wind snaps a pole and flattens your tent."
  frost          | "hard frost"   | "The cold turns dangerous. You have to get up and keep moving."
  wildfire       | "wildfire"     | "Your fire creeps into the dry needles and spreads."
}

// A hazard that would strike a camp on this square, and the first quarter in which it would.
pub data Danger { hazard: Hazard, at: Square, quarter: Quarter }

// The most that a tent and a summer sleeping bag can take, in the night's units.
const swamping_water = 22
const flattening_wind = 64
const dangerous_cold = -50

// A wind of this speed fans a fire into tinder at once.
const fanning_wind = 20

// A rock rolls until the ground drops less than this from one square to the next, in centimetres.
const rolling_drop = 60

fn rock_path(valley: Valley, crag: Square) -> List<Square> {
  var path: List<Square> = [crag], at = crag
  while flow.steepest_descent(valley.ground, at) is some(next) {
    path.push(next)
    if valley.ground.at(at) - valley.ground.at(next) < rolling_drop { break }
    at = next
  }

  path
}

fn around(center: Square) -> List<Square> { squares.filter(square => square.distance(center) <= 1) }

fn is_flooded(valley: Valley, air: Air, square: Square) -> Bool {
  night.flood_depth(valley, air, square) > 0
}

// The squares that this hazard strikes in this quarter.
fn struck(valley: Valley, tonight: Night, hazard: Hazard, quarter: Quarter) -> List<Square> {
  claim if hazard is :flood {
    every square in result { valley.above_stream(square) < 150 }
  }

  scene = tonight.scenes[quarter]
  match hazard {
    :flood => squares.filter(square => is_flooded(valley, scene.air, square))
    :runoff => squares.filter(
      square => scene.conditions.at(square).water >= swamping_water
        and not is_flooded(valley, scene.air, square)
    )
    :gale => squares.filter(square => scene.conditions.at(square).wind >= flattening_wind)
    :frost => squares.filter(square => scene.conditions.at(square).temperature <= dangerous_cold)
    :limb => valley.dead_trees
      .filter(tree => scene.air.wind >= tree.limit)
      .flat_map(tree => around(tree.at))
    :rockfall => {
      rainfall = tonight.scenes[..=quarter].sum(each => each.air.rain) / 10
      valley.loose_rocks
        .filter(rock => rainfall >= rock.limit)
        .flat_map(rock => rock_path(valley, rock.at))
    }
    :wildfire => {
      // On a dry, still evening it smoulders outward, and shows just before bedtime.
      spreads = scene.air.wind >= fanning_wind or (tonight.sky is :clear and quarter == bedtime - 1)
      if quarter < bedtime and spreads {
        valley.tinder.flat_map(patch => around(patch))
      } else {
        []
      }
    }
  }
}

// No flood reaches ground that rounds to 2 m above the stream.
pub spec fn floods_stay_low(valley: Valley, dangers: [Danger]) -> Bool {
  every danger in dangers {
    if danger.hazard is :flood { valley.above_stream(danger.at) < 150 }
  }
}

// Lists every danger of the night on dry land, the earliest first.
pub fn find_dangers(valley: Valley, tonight: Night) -> List<Danger> {
  claim floods_stay_low(valley, result)

  var dangers = List<Danger>(), found = Set<(Hazard, Square)>()
  for quarter in 0..quarter_count {
    for hazard in Hazard.all {
      for at in struck(valley, tonight, hazard, quarter) {
        if valley.is_land(at) and not found.has((hazard, at)) {
          found.add((hazard, at))
          dangers.push(Danger { hazard, at, quarter })
        }
      }
    }
  }

  dangers
}
