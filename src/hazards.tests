import ./grid { Grid }
import ./sample_land { invented_valley, valley_and_weather }
import ./weather { Sky, Weather }

fn dangers_under(land: Valley, sky: Sky) -> List<Danger> {
  find_dangers(land, Night.run(land, Weather.new(land, sky, 100, 20)))
}

fn hazards_under(sky: Sky) -> Set<Hazard> {
  Set.of(dangers_under(invented_valley(1), sky).map(danger => danger.hazard))
}

test "each kind of night has its own hazards" {
  expect hazards_under(:clear) == Set.of([Hazard.frost, :wildfire])
  expect hazards_under(:storm) == Set.of([Hazard.flood, :runoff, :limb, :rockfall, :gale])
  expect hazards_under(:gusty) == Set.of([Hazard.limb, :gale, :wildfire])
  expect hazards_under(:thunder) == Set.of([Hazard.flood])
}

test "a dead tree drops its limbs on the nine squares below it, once the wind is strong enough" {
  tree = Square { x: 4, y: 2 }
  land = Valley { ..invented_valley(1), dead_trees: [valley.Weakness { at: tree, limit: 66 }] }
  limbs = dangers_under(land, :storm).filter(danger => danger.hazard is :limb)
  expect limbs.size == 9 and limbs.all(limb => limb.at.distance(tree) <= 1 and limb.quarter == 20)
  expect not dangers_under(land, :gusty).any(danger => danger.hazard is :limb)
}

test "rocks roll downhill" (seed: u32) {
  land = invented_valley(seed)
  for rock in land.loose_rocks {
    expect rock_path(land, rock.at).map(square => -land.ground.at(square)).is_sorted()
  }
}

test "dangers come in order, on land, and a fire that's out can't spread" (seed: u32, sky: Sky) {
  land = invented_valley(seed)
  dangers = dangers_under(land, sky)
  expect dangers.map(danger => danger.quarter).is_sorted()
  expect dangers.all(danger => land.is_land(danger.at))
  expect dangers.all(danger => danger.hazard != :wildfire or danger.quarter < bedtime)
}

// This goes square by square, with its own copy of each limit.
fn strikes(land: Valley, tonight: Night, hazard: Hazard, at: Square, quarter: Quarter) -> Bool {
  (air, here) = (tonight.scenes[quarter].air, tonight.scenes[quarter].conditions.at(at))
  is_flooded = air.stream_rise > land.above_stream(at)
  match hazard {
    :flood => is_flooded
    :runoff => here.water >= 22 and not is_flooded
    :gale => here.wind >= 64
    :frost => here.temperature <= -50
    :limb => land.dead_trees.any(tree => tree.at.distance(at) <= 1 and air.wind >= tree.limit)
    :rockfall => land.loose_rocks.any(rock => {
      air.rain > 0
        and rock_path(land, rock.at).has(at)
        and tonight.scenes[..=quarter].sum(scene => scene.air.rain) >= 10 * rock.limit
    })
    :wildfire => quarter < 8
      and land.tinder.any(patch => patch.distance(at) <= 1)
      and (air.wind >= 20 or (tonight.sky is :clear and quarter == 7))
  }
}

test "no danger is left out, made up or mistimed" (seed: u32) {
  set_time_limit(120s)
  (land, forecast) = valley_and_weather(seed)
  tonight = Night.run(land, forecast)
  var expected = Set<Danger>()
  for at in squares.filter(square => land.is_land(square)) {
    for hazard in Hazard.all {
      for quarter in 0..quarter_count {
        if strikes(land, tonight, hazard, at, quarter) {
          expected.add(Danger { hazard, at, quarter })
          break
        }
      }
    }
  }

  found = find_dangers(land, tonight)
  expect found.size == expected.size and Set.of(found) == expected
}

test "a rock rolls on while the ground is steep, and stops on the first gentle square" {
  heights = [1000, 800, 740, 681]
  land = Valley {
    ..invented_valley(1),
    ground: Grid.of(square => heights.get(square.x) else (600 - square.x)),
  }

  expect rock_path(land, Square { x: 0, y: 4 }).map(square => square.label())
    == ["A5", "B5", "C5", "D5"]
}
