import ./sample_land { invented_valley }

// Open ground that falls to the east, with a hollow in it.
const hollow = Square { x: 12, y: 5 }
const hillside = Square { x: 12, y: 14 }

fn slope_with_hollow() -> Valley {
  Valley {
    ..invented_valley(1),
    ground: Grid.of(square => 3000 - 60 * square.x - if square == hollow { 250 } else { 0 }),
    cover: Grid.of(_ => Cover.meadow),
    downstream: :east,
  }
}

fn run(land: Valley, sky: weather.Sky) -> Night { Night.run(land, Weather.new(land, sky, 100, 20)) }

test "cold air slides into a hollow on a clear night, and a wind stirs it away" {
  land = slope_with_hollow()
  still = run(land, :clear).scenes[20].conditions
  expect still.at(hollow).temperature <= still.at(hillside).temperature - 30
  windy = run(land, :gusty).scenes[20].conditions
  expect windy.at(hollow).temperature >= windy.at(hillside).temperature - 10
}

test "rain collects in a hollow, and stays after it has drained from the hillside" {
  dawn = run(slope_with_hollow(), :storm).scenes[quarter_count - 1].conditions
  expect dawn.at(hollow).water > 100 and dawn.at(hillside).water == 0
}

test "trees shelter the ground behind them, and not in front" {
  var land = slope_with_hollow()
  open = exposure(land, hillside, :south)
  land.cover.at(Square { x: 12, y: 13 }) = :forest
  expect exposure(land, hillside, :south) < open and exposure(land, hillside, :north) == open
}

test "a cloudburst upstream floods only the low ground" (seed: u32) {
  land = invented_valley(seed)
  crest = run(land, :thunder).scenes[25].conditions
  for square in squares {
    expect (crest.at(square).water > 0) == (land.above_stream(square) < 125)
  }
}
