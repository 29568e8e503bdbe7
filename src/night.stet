// Runs the weather over the land. A night is worked out for the whole valley, and knows nothing of
// where anyone camps.
import ./flow
import ./grid { Direction, Grid, Square, squares }
import ./valley { Cover, Valley }
import ./weather { Air, Weather, quarter_count }

// What a square is like at tent height, in the weather's units. Water is in millimetres.
pub data Conditions { temperature: Int, water: Int, wind: Int }

// The valley during one quarter of an hour.
pub data Scene { air: Air, conditions: Grid<Conditions> }

pub data Night { sky: weather.Sky, scenes: List<Scene> } where scenes.size == quarter_count

// Whether a wind is already blowing at dusk, in place of the breeze that turns.
pub fn Night.has_steady_wind(self) -> Bool { @scenes[0].air.wind > weather.breeze }

// How many squares each fluid can cross in a quarter of an hour.
const cold_air_moves = 4
const water_moves = 2

// How much rain the ground takes in at each move, in tenths of a millimetre.
table soak(cover: Cover) -> Int {
  :meadow => 6
  :forest => 9
  :rock   => 1
  :stream => Int.max_value()
}

// Open ground under a clear sky chills the air on it, which slides down to the valley's foot
// unless a hollow traps it or the wind stirs it away. Depths are in millimetres.
fn drain_cold_air(valley: Valley, sky: weather.Sky, air: Air, edit depth: Grid<Int>) {
  stirred_percent = (4 * (air.wind - 8)).clamp(1, 95)
  for square in squares {
    made = (100 - sky.cloud) / if valley.cover.at(square) is :forest { 7 } else { 3 }
    depth.at(square) = (depth.at(square) + made) * (100 - stirred_percent) / 100
  }

  for _ in 0..cold_air_moves {
    flow.run_downhill(valley.ground, edit depth, 10)
    for square in squares {
      if square.toward(valley.downstream) is none { depth.at(square) /= 2 }
    }
  }
}

// Rain that doesn't soak in runs off, and collects in gullies and hollows.
fn collect_rain(valley: Valley, air: Air, edit depth: Grid<Int>) {
  for _ in 0..water_moves {
    flow.run_downhill(valley.ground, edit depth, 100)
    for square in squares {
      fallen = depth.at(square) + air.rain / water_moves
      depth.at(square) = max(fallen - soak(valley.cover.at(square)), 0)
    }
  }
}

// The percentage of the open wind that reaches a tent. It's more on high ground, and less among
// trees or behind them or a rise.
pub fn exposure(valley: Valley, square: Square, wind_to: Direction) -> Int {
  var percent = 70 + min(valley.above_stream(square) / 25, 30)
  for distance in 1..=3 {
    upwind = square.toward(wind_to.opposite(), distance) else break
    wall = valley.ground.at(upwind) - valley.ground.at(square)
    percent -= (wall / (25 * distance)).clamp(-8, 12)
    if valley.cover.at(upwind) is :forest { percent -= 18 / distance }
  }

  if valley.cover.at(square) is :forest { percent /= 2 }
  max(percent, 10)
}

// How far the risen stream is above this square, in centimetres. It's negative on dry ground.
pub fn flood_depth(valley: Valley, air: Air, square: Square) -> Int {
  air.stream_rise - valley.above_stream(square)
}

pub fn Night.run(valley: Valley, tonight: Weather) -> Night {
  var cold_air = Grid.of(_ => 0), rainwater = Grid.of(_ => 0)
  scenes = tonight.quarters.map(air => {
    drain_cold_air(valley, tonight.sky, air, edit cold_air)
    collect_rain(valley, air, edit rainwater)
    conditions = Grid.of(square => {
      chill = 90 * cold_air.at(square) / (cold_air.at(square) + 900)
      canopy_warmth = if valley.cover.at(square) is :forest { 15 } else { 0 }
      Conditions {
        temperature: air.temperature - chill + canopy_warmth,
        water: max(rainwater.at(square) / 10, flood_depth(valley, air, square) * 10),
        wind: air.wind * exposure(valley, square, air.wind_to) / 100,
      }
    })

    Scene { air, conditions }
  })

  Night { sky: tonight.sky, scenes }
}
