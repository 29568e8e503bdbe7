import ./grid { Grid }
import ./sample_land { invented_valley }

const start = Square { x: 5, y: 5 }

fn level(cover: Cover) -> Valley {
  Valley { ..invented_valley(1), ground: Grid.of(_ => 0), cover: Grid.of(_ => cover) }
}

test "rough ground and climbing take longer, but going down doesn't" {
  next = Square { x: 6, y: 5 }
  expect Cover.all.map(cover => step_time(level(cover), start, next)) == [30, 40, 45, 60]
  var land = level(:meadow)
  land.ground.at(next) = 150
  expect step_time(land, start, next) == 45 and step_time(land, next, start) == 30
}

test "the hour is 120 steps of level meadow" {
  land = level(:meadow)
  var scout = Scout.new(start)
  for step in 0..120 {
    expect not scout.is_dark()
    scout.walk(land, if step % 2 == 0 { :east } else { :west })
  }

  scout.walk(land, :north)
  expect scout.is_dark() and scout.at == start and scout.trail.size == 2 and not scout.look()
}

test "darkness falls during a step that there isn't time for" {
  var scout = Scout { at: start, trail: [start], daylight: 39 }
  scout.walk(level(:forest), :east)
  expect scout.is_dark() and scout.at == start
}

test "walking into the map's edge costs nothing" {
  var scout = Scout.new(Square { x: 0, y: 0 })
  scout.walk(level(:meadow), :north)
  expect scout.daylight == hour
}

test "walking close shows a clue, and leaning trees show from farther off" {
  limbs = Clue { hazard: :limb, at: Square { x: 8, y: 6 } }
  trees = Clue { ..limbs, hazard: :gale }
  var scout = Scout.new(start)
  expect scout.has_passed(limbs.at) and not scout.has_seen(limbs) and not scout.has_seen(trees)
  scout.walk(level(:meadow), :east)
  expect not scout.has_seen(limbs) and scout.has_seen(trees)
  scout.walk(level(:meadow), :east)
  expect scout.has_seen(limbs)
}

test "a look shows what's within three squares, and no more" {
  var scout = Scout.new(start)
  expect scout.look() and scout.daylight == hour - 120
  expect scout.has_seen(Clue { hazard: :frost, at: Square { x: 8, y: 2 } })
  expect not scout.has_seen(Clue { hazard: :gale, at: Square { x: 9, y: 5 } })
}
