fn dangers_of_six_nights(world: World) -> List<Danger> {
  world.nights.flat_map(each => each.dangers)
}

test "every danger has a clue of its kind within two squares" (number: u32) {
  world = World.invent(number)
  for danger in dangers_of_six_nights(world) {
    expect world.clues.any(clue => {
      (clue.at.x - danger.at.x).abs() <= 2
        and (clue.at.y - danger.at.y).abs() <= 2
        and clue.hazard == danger.hazard
    })
  }
}

test "clues lie on land, and none is there twice" (number: u32) {
  world = World.invent(number)
  expect world.clues.all(clue => world.valley.is_land(clue.at))
  expect Set.of(world.clues).size == world.clues.size
}

test "a valley shows the marks of weather that it isn't having tonight" {
  world = World.invent(1)
  for hazard in hazards.Hazard.all { expect world.clues.any(clue => clue.hazard == hazard) }
}

test "a number always gives the same night and the same clues" {
  expect World.invent(12) == World.invent(12)
}

test "the world's dangers are those of its own night" (number: u32) {
  world = World.invent(number)
  expect world.dangers_in(:tonight) == hazards.find_dangers(world.valley, world.night_in(:tonight))
}

test "the past nights are the five kinds at full strength, hardest at 01:00" {
  world = World.invent(1)
  for index, sky in [Sky.clear, :showers, :storm, :gusty, :thunder] {
    worst = Night.run(world.valley, Weather.new(world.valley, sky, 100, 20))
    expect world.nights[1 + index].night == worst
    expect world.nights[1 + index].dangers == hazards.find_dangers(world.valley, worst)
  }
}

test "valley 8's clues stay where players know them" {
  marks = World.invent(8).clues.map(clue => "{clue.sign().glyph}{clue.at.label()}").join(" ")
  expect marks.starts_with(
    "YZ5 YX7 YM8 YT6 YQ7 %H15 %F14 =E6 =J8 =A3 =N14 oP16 /T16 /X17 /O18 /K18 =U6 =Q8 =T12 /A18 "
      + "≈V10 =A11 /A1 /L1 /X1 /A5 /X12 /U12 /A13 /H13 ≈Y8 ≈E9 ≈J11 ≈O11 ≈A9 ≈R10 oX16 ≈J8 ≈N14 "
      + "*V10 *G9 *L10 *Q10 *M13 *P13 *D9 *I12 *Y8 *I6 "
  )
}

test "the other three past nights only add clues, and only where one was lacking" (number: u32) {
  world = World.invent(number)
  var earlier = old_clues(world.valley, world.nights)
  clues.mark(edit earlier, world.dangers_in(:tonight))
  expect world.clues.first_items(earlier.size) == earlier
  for index in earlier.size..world.clues.size {
    expect dangers_of_six_nights(world)
      .any(danger => world.clues.find_where(clue => clue.warns_of(danger)) == index)
  }
}
