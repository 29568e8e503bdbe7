import random
import ./weather { Sky, Weather }

fn invented(seed: u32) -> Valley {
  var rng = random.new(seed)
  Valley.invent(edit rng)
}

fn dangers_under(land: Valley, sky: Sky) -> List<Danger> {
  find_dangers(land, Night.run(land, Weather.new(land, sky, 100, 20)))
}

fn hazards_under(sky: Sky) -> Set<Hazard> {
  Set.of(dangers_under(invented(1), sky).map(danger => danger.hazard))
}

test "each kind of night has its own hazards" {
  expect hazards_under(:clear) == Set.of([Hazard.frost, :wildfire])
  expect hazards_under(:storm) == Set.of([Hazard.flood, :runoff, :limb, :rockfall, :gale])
  expect hazards_under(:gusty) == Set.of([Hazard.limb, :gale, :wildfire])
  expect hazards_under(:thunder) == Set.of([Hazard.flood])
}

test "a dead tree drops its limbs on the nine squares below it, once the wind is strong enough" {
  tree = Square { x: 4, y: 2 }
  land = Valley { ..invented(1), dead_trees: [valley.Weakness { at: tree, limit: 66 }] }
  limbs = dangers_under(land, :storm).filter(danger => danger.hazard is :limb)
  expect limbs.size == 9 and limbs.all(limb => limb.at.distance(tree) <= 1 and limb.quarter == 20)
  expect not dangers_under(land, :gusty).any(danger => danger.hazard is :limb)
}

test "rocks roll downhill" (seed: u32) {
  land = invented(seed)
  for rock in land.loose_rocks {
    expect rock_path(land, rock.at).map(square => -land.ground.at(square)).is_sorted()
  }
}

test "dangers come in order, on land, and a fire that's out can't spread" (seed: u32, sky: Sky) {
  land = invented(seed)
  dangers = dangers_under(land, sky)
  expect dangers.map(danger => danger.quarter).is_sorted()
  expect dangers.all(danger => land.is_land(danger.at))
  expect dangers.all(danger => danger.hazard != :wildfire or danger.quarter < bedtime)
}
