test "every danger has a clue of its kind within two squares" (number: u32) {
  world = World.invent(number)
  for danger in world.dangers {
    expect world.clues.any(clue => {
      (clue.at.x - danger.at.x).abs() <= 2
        and (clue.at.y - danger.at.y).abs() <= 2
        and clue.hazard == danger.hazard
    })
  }
}

test "clues lie on land, and none is there twice" (number: u32) {
  world = World.invent(number)
  expect world.clues.all(clue => world.valley.is_land(clue.at))
  expect Set.of(world.clues).size == world.clues.size
}

test "a valley shows the marks of weather that it isn't having tonight" {
  world = World.invent(1)
  for hazard in hazards.Hazard.all { expect world.clues.any(clue => clue.hazard == hazard) }
}

test "a number always gives the same night and the same clues" {
  expect World.invent(12) == World.invent(12)
}

test "two squares from dead limbs or dry needles is far enough, as the lessons say" (number: u32) {
  world = World.invent(number)
  for danger in world.dangers.filter(each => each.hazard is :limb | :wildfire) {
    expect world.clues.any(clue => clue.hazard == danger.hazard and clue.at.distance(danger.at) < 2)
  }
}

test "the world's dangers are those of its own night" (number: u32) {
  world = World.invent(number)
  expect world.dangers == hazards.find_dangers(world.valley, world.night)
}

test "the past nights are the five kinds at full strength, hardest at 01:00" {
  world = World.invent(1)
  for index, sky in [Sky.clear, :showers, :storm, :gusty, :thunder] {
    worst = Night.run(world.valley, Weather.new(world.valley, sky, 100, 20))
    expect world.past_nights[index].night == worst
    expect world.past_nights[index].dangers == hazards.find_dangers(world.valley, worst)
  }
}
