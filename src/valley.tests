import ./sample_land { invented_valley }

test "a seed always gives the same valley, and the next seed another" (seed: u16) {
  expect invented_valley(seed) == invented_valley(seed)
  expect invented_valley(seed).ground != invented_valley(u32(seed) + 1).ground
}

test "the stream crosses the map, and all of the land is above it" (seed: u32) {
  valley = invented_valley(seed)
  for x in 0..grid.width {
    expect squares.any(each => each.x == x and not valley.is_land(each))
  }

  for square in squares {
    expect (valley.above_stream(square) > 0) == valley.is_land(square)
  }
}

test "the trail starts on dry land, at the valley's foot" (seed: u32) {
  valley = invented_valley(seed)
  expect valley.is_land(valley.trailhead)
  expect valley.trailhead.toward(valley.downstream) is none
}

test "there's both level and steep ground" (seed: u32) {
  valley = invented_valley(seed)
  expect squares.any(square => valley.slope(square) <= 3 and valley.above_stream(square) > 200)
  expect squares.any(square => valley.slope(square) >= 15)
}
