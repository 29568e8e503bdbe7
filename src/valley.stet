// The lay of the land. A stream runs along the map, and on each side of it are a low flat, a bench
// and a hillside. Heights are in centimetres.
import random { Rng }
import ./grid { Direction, Grid, Square, squares }

pub table Cover | title: Str {
  meadow        | "Meadow"
  forest        | "Forest"
  rock          | "Bare rock"
  stream        | "The stream"
}

// Something that comes down once the weather passes its limit.
pub data Weakness { at: Square, limit: Int }

pub data Valley {
  ground: Grid<Int>,
  cover: Grid<Cover>,
  downstream: Direction,
  // Where the valley's strong winds blow to.
  prevailing_wind: Direction,
  trailhead: Square,
  // A limit is a wind speed, in km/h.
  dead_trees: List<Weakness>,
  // A limit is the night's rain so far, in millimetres.
  loose_rocks: List<Weakness>,
  // The middles of patches of dry needles, which reach one square around.
  tinder: List<Square>,
}

// How far the stream drops from one column to the next.
const stream_fall = 14

// A value from 0 to 1 that drifts smoothly over the map, with bumps `scale` squares apart.
type Noise { corners: Grid<F64>, scale: Int }

fn Noise.new(edit rng: Rng, scale: Int) -> Noise {
  Noise { corners: Grid.of(_ => rng.float()), scale }
}

fn Noise.at(self, x: Int, y: Int = 0) -> F64 {
  (left, top) = (x / @scale, y / @scale)
  across = ease(F64(x % @scale) / F64(@scale))
  down = ease(F64(y % @scale) / F64(@scale))
  mix(@along(left, top, across), @along(left, top + 1, across), down)
}

fn Noise.along(self, x: Int, y: Int, share: F64) -> F64 {
  mix(@corners.at(Square { x, y }), @corners.at(Square { x: x + 1, y }), share)
}

fn mix(from: F64, to: F64, share: F64) -> F64 { from + (to - from) * share }

// Rises smoothly from 0 to 1 as `t` does, and is level on either side.
fn ease(t: F64) -> F64 {
  share = t.clamp(0.0, 1.0)
  share * share * (3.0 - 2.0 * share)
}

fn whole(value: F64) -> Int {
  value.round().to_int() else panic("the land's sizes are small")
}

fn bed_height(downstream: Direction, x: Int) -> Int {
  stream_fall * if downstream is :east { grid.width - 1 - x } else { x }
}

fn rise_at(ground: Grid<Int>, downstream: Direction, square: Square) -> Int {
  ground.at(square) - bed_height(downstream, square.x)
}

// The height above the stream of ground that's `offset` squares from it.
fn cross_section(offset: F64, flat_width: F64, bench_width: F64) -> F64 {
  bank = 25.0 + 18.0 * offset
  bench = 230.0 * ease((offset - flat_width) / 1.4)
  hillside = 260.0 * max(offset - flat_width - bench_width, 0.0)
  bank + bench + hillside
}

// Raises a round knoll, or with a negative rise digs a hollow.
fn add_mound(edit ground: Grid<Int>, center: Square, radius: F64, rise: F64) {
  for square in squares {
    gap = F64((square.x - center.x).pow(2) + (square.y - center.y).pow(2)).sqrt()
    ground.at(square) += whole(rise * ease(1.15 - gap / radius))
  }
}

// Cuts a dry gully from the north or south edge down to the bench's foot.
fn add_gully(edit ground: Grid<Int>, stream_rows: [Int], edit rng: Rng) {
  heading: Direction = if rng.chance(0.5) { :south } else { :north }
  var at = Square {
    x: rng.between(2, grid.width - 3),
    y: if heading is :south { 0 } else { grid.height - 1 },
  }

  while (at.y - stream_rows[at.x]).abs() > 2 {
    add_mound(edit ground, at, 1.6, -55.0)
    at = at.toward(heading.turned(rng.between(-2, 2) / 2)) else return
  }
}

// Picks a square from `nearest` to `farthest` rows away from the stream.
fn pick_beside(stream_rows: [Int], nearest: Int, farthest: Int, edit rng: Rng) -> Square {
  choices =
    squares.filter(square => nearest <= (square.y - stream_rows[square.x]).abs() <= farthest)
  rng.choice(choices) else panic("the stream leaves room beside it")
}

fn shape_ground(stream_rows: [Int], downstream: Direction, edit rng: Rng) -> Grid<Int> {
  flats = Noise.new(edit rng, 5)
  benches = Noise.new(edit rng, 6)
  bumps = Noise.new(edit rng, 3)
  var ground = Grid.of(square => {
    offset = square.y - stream_rows[square.x]
    side = if offset < 0 { 0 } else { 12 }  // Each bank reads its own part of the noise.
    flat_width = mix(0.6, 2.8, flats.at(square.x, side))
    bench_width = mix(2.5, 6.0, benches.at(square.x, side))
    rise = cross_section(F64(offset.abs()), flat_width, bench_width)
    whole(rise + 30.0 * bumps.at(square.x, square.y))
  })

  for _ in 0..2 {
    add_mound(edit ground, pick_beside(stream_rows, 5, 7, edit rng), 2.8, 330.0)
  }

  for _ in 0..3 {
    add_mound(edit ground, pick_beside(stream_rows, 4, 6, edit rng), 1.9, -130.0)
  }

  for _ in 0..2 { add_gully(edit ground, stream_rows, edit rng) }

  // Hollows and gullies never cut below the stream's bank.
  Grid.of(square => max(ground.at(square), 30) + bed_height(downstream, square.x))
}

pub fn Valley.invent(edit rng: Rng) -> Valley {
  downstream: Direction = if rng.chance(0.5) { :east } else { :west }
  bends = Noise.new(edit rng, 7)
  stream_rows = List.filled_by(grid.width, x => whole(mix(6.0, 11.0, bends.at(x))))
  var ground = shape_ground(stream_rows, downstream, edit rng)

  woods = Noise.new(edit rng, 4)
  var cover = Grid.of(square => {
    rise = rise_at(ground, downstream, square)
    growth = woods.at(square.x, square.y)
    if rise > 620 and growth < 0.42 { return Cover.rock }
    if rise > 130 and growth > 0.52 { Cover.forest } else { Cover.meadow }
  })

  // Where the stream bends it takes in both rows, so that it has no gaps.
  for x, row in stream_rows {
    before = stream_rows[max(x - 1, 0)]
    for y in min(row, before)..=max(row, before) {
      cover.at(Square { x, y }) = :stream
      ground.at(Square { x, y }) = bed_height(downstream, x)
    }
  }

  // She walks in from the valley's foot, on the bank.
  foot = if downstream is :east { grid.width - 1 } else { 0 }
  banks = squares.filter(
    square => square.x == foot
      and (square.y - stream_rows[foot]).abs() == 2
      and cover.at(square) != :stream
  )
  trailhead = rng.choice(banks) else panic("the stream bends only one way in a column")
  prevailing_wind = Direction.all[rng.below(8)]

  // Dead trees and tinder go in the low woods, which would otherwise always be the best camp.
  low_woods = squares.filter(
    square => cover.at(square) is :forest and rise_at(ground, downstream, square) < 500
  )
  dead_trees = rng.sample(low_woods, 2 + low_woods.size / 25)
    .map(at => Weakness { at, limit: rng.between(15, 55) })
  tinder = rng.sample(low_woods, 1 + low_woods.size / 40)
  crags = squares.filter(square => cover.at(square) is :rock)
  loose_rocks = rng.sample(crags, 3).map(at => Weakness { at, limit: rng.between(8, 30) })
  Valley { ground, cover, downstream, prevailing_wind, trailhead, dead_trees, loose_rocks, tinder }
}

pub fn Valley.is_land(self, square: Square) -> Bool { @cover.at(square) != :stream }

pub fn Valley.above_stream(self, square: Square) -> Int { rise_at(@ground, @downstream, square) }

// How much higher the next square is, or none at the map's edge.
pub fn Valley.rise(self, square: Square, direction: Direction) -> Int? {
  @ground.at(try square.toward(direction)) - @ground.at(square)
}

// The slope of the square's flattest corner, which is where a tent would go, as a percentage.
pub fn Valley.slope(self, square: Square) -> Int {
  (@gentler_side(square, :east) + @gentler_side(square, :south)) / 10
}

fn Valley.gentler_side(self, square: Square, direction: Direction) -> Int {
  rises = [direction, direction.opposite()].filter_map(side => @rise(square, side)?.abs())
  rises.min() else panic("every square has a neighbour on each axis")
}
