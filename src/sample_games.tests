// Walks and camps that several files of tests begin with.
import random
import ./camp { Camp }
import ./grid
import ./hazards { Hazard }
import ./play { Game, keys_between }
import ./sleep
import ./witness { Witness, is_within }
import ./world { World }

// Valley 10, with the tent at G4 and the fire at G5, under dead limbs.
pub const under_limbs = "wwwddddddt\rs\r\r"

// Valley 9, with the tent at Z12 and the fire at Z13, on the flood flat.
pub const on_the_flat = "ssst\rs\r\r"

// In valley 1, this passes over a hundred spots.
pub const long_walk = ("d".repeat(25) + "w" + "a".repeat(25) + "w").repeat(3)

// A valley, and a camp in it that this hazard is the first to strike.
pub fn camp_struck_by(hazard: Hazard) -> (u32, Camp) {
  number: u32 = if hazard is :frost | :wildfire { 3 } else { 8 }
  world = World.invent(number)
  site = world.dangers_in(:tonight)
      .filter_map(danger => if danger.hazard is :wildfire {
        camp.fire_places(world.valley, danger.at)
          .first()
          .map(tent => Camp { tent, fire: danger.at })
      } else {
        Camp { tent: danger.at, fire: none }
      })
      .first_where(choice => sleep.judge(world, choice).strike?.hazard == hazard)
    else panic("the valley has this hazard")
  (number, site)
}

// A game at the choice of a tent's place, after a short walk, and a camp that she could make.
pub fn scouted(number: u32, route: u32) -> (Game, Witness, Camp) {
  var game = Game.new(number), rng = random.new(route)
  var witness = Witness.new(game)
  for _ in 0..10 { witness.watch(edit game, game.wander(edit rng)) }
  _ = game.press("t")
  land = game.app.world.valley
  tent = rng.choice(game.app.scout.trail.filter(square => land.is_land(square)))
    else panic("the trailhead is dry")
  fire = if rng.chance(0.25) { none } else { rng.choice(camp.fire_places(land, tent)) }
  (game, witness, Camp { tent, fire })
}

// The same after a walk to a camp whose fire is in dry needles, or none if the valley has none.
pub fn scouted_to_needles(number: u32, route: u32) -> (Game, Camp)? {
  var game = Game.new(number), rng = random.new(route)
  land = game.app.world.valley
  patch = try rng.choice(land.tinder)
  fire = rng.choice(grid.squares.filter(each => land.is_land(each) and is_within(each, patch, 1)))
    else panic("needles lie on land")
  tent = rng.choice(camp.fire_places(land, fire)) else panic("there's land near any square")
  _ = game.press(keys_between(land.trailhead, tent) + "t")
  (game, Camp { tent, fire })
}
