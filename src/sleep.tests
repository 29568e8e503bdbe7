import ./grid { squares }
import ./hazards { Hazard }
import ./night { Night }
import ./weather { Sky, Weather }

// Valley 3 has a clear night, 8 a storm and 20 a dry wind.

fn fireless(world: World, tent: Square) -> Sleep { judge(world, Camp { tent, fire: none }) }

fn best_tent(world: World) -> Square {
  safe = squares.filter(tent => world.valley.is_land(tent) and fireless(world, tent).is_safe())
  safe.max_by(tent => fireless(world, tent).minutes()) else panic("nowhere is safe")
}

expect duration(425) == "7h 05m" and minutes_in_bed == 480

test "every valley has a safe place to sleep for six and a half hours" (number: u32) {
  world = World.invent(number)
  expect fireless(world, best_tent(world)).minutes() >= 390
}

test "no quarter loses more than its fifteen minutes" (number: u32, site: Camp) {
  slept = judge(World.invent(number), site)
  for _, losses in slept.losses.group_by(loss => loss.quarter) {
    expect losses.sum(loss => loss.minutes) <= 15
  }

  expect slept.minutes() + Trouble.all.sum(trouble => slept.lost_to(trouble)) == 480
}

test "nobody sleeps on after a serious hazard" {
  world = World.invent(each(3, 8, 20))
  for danger in world.dangers_in(:tonight).filter(each => each.hazard != :wildfire) {
    slept = fireless(world, danger.at)
    expect not slept.is_safe() and slept.minutes() <= 15 * max(danger.quarter - bedtime, 0)
  }
}

test "dry needles are a danger to the fire's square, and not the tent's" {
  world = World.invent(20)
  tinder = world.dangers_in(:tonight).first_where(each => each.hazard is :wildfire)
    else panic("it has tinder")
  expect not threatens(tinder, Camp { tent: tinder.at, fire: none })
  slept = judge(world, Camp { tent: best_tent(world), fire: tinder.at })
  expect slept.strike?.hazard == Hazard.wildfire and slept.minutes() == 0
}

test "a fire that's downwind by day smokes the tent out once the breeze turns" {
  world = World.invent(3)
  tent = Square { x: 12, y: 4 }
  downstream = world.valley.downstream
  above = judge(world, Camp { tent, fire: tent.toward(downstream.opposite()) })
  below = judge(world, Camp { tent, fire: tent.toward(downstream) })
  expect above.lost_to(:smoke) == 72 and below.lost_to(:smoke) == 0
}

test "a fire warms her more the nearer it is" {
  world = World.invent(3)
  tent = best_tent(world)
  side = if tent.y < 9 { grid.Direction.south } else { grid.Direction.north }
  fires = [tent.toward(side, 1), tent.toward(side, 2), tent.toward(side, 3), none]
  expect fires.map(fire => judge(world, Camp { tent, fire }).lost_to(:chilled)) == [0, 8, 16, 32]
}

// What keeps her awake in one quarter, before the losses are held to its fifteen minutes.
fn discomfort(world: World, played: Night, site: Camp, quarter: Quarter) -> Int {
  here = played.scenes[quarter].conditions.at(site.tent)
  var minutes = max(here.water - 4, 0) / 2 + max(45 - here.temperature, 0) / 9
  minutes += max(here.wind - 18, 0) / 4 + ((world.valley.slope(site.tent) - 2) / 3).clamp(0, 9)
  if world.valley.cover.at(site.tent) is :rock { minutes += 2 }
  fire = site.fire else return minutes + if quarter < 12 { 8 } else { 0 }

  smoke = played.scenes[..8].sum(scene => camp.smoke(fire, scene.air.wind_to, site.tent)) / 8
  if quarter < 20 { minutes += max(smoke - 15, 0) / 10 }
  if quarter < 12 { minutes += 2 * (fire.distance(site.tent) - 1) }
  minutes
}

fn expect_plain_sum(world: World, scenario: Scenario, played: Night) {
  for index, tent in squares {
    site = Camp { tent, fire: tent.toward(grid.Direction.all[index % 8], 1 + index % 3) }
    slept = judge(world, site, scenario)
    var minutes = 0
    for quarter in 8..(slept.strike?.quarter else 40) {
      minutes += max(15 - discomfort(world, played, site, quarter), 0)
    }

    expect slept.minutes() == minutes
  }
}

test "her sleep agrees with a plain sum of the discomforts at her tent, under each sky" {
  world = World.invent(each(1, 2, 3, 8, 20))
  expect_plain_sum(world, :tonight, world.night_in(:tonight))
}

test "each past night is judged by the same rules, in its own weather" {
  world = World.invent(each(3, 20))
  for index, sky in [Sky.clear, :showers, :storm, :gusty, :thunder] {
    scenario = Scenario.all[1 + index]
    worst = Night.run(world.valley, Weather.new(world.valley, sky, 100, 20))
    expect world.dangers_in(scenario) == hazards.find_dangers(world.valley, worst)
    expect_plain_sum(world, scenario, worst)
  }
}
