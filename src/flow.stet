// Moves a fluid downhill. Rainwater and cold air both go this way.
import ./grid { Direction, Grid, Square, squares }

// Returns the neighbour that the surface falls to most steeply, or none in a dip.
pub fn steepest_descent(surface: Grid<Int>, from: Square) -> Square? {
  var best: Square? = none, best_slope = 0
  for direction in Direction.all {
    to = from.toward(direction) else continue
    weight = if direction.dx != 0 and direction.dy != 0 { 5 } else { 7 }  // A diagonal is longer.
    slope = (surface.at(from) - surface.at(to)) * weight
    if slope > best_slope { (best, best_slope) = (to, slope) }
  }

  best
}

// Lets the fluid move by one square. `depth` is in units of which `per_cm` make a centimetre.
pub fn run_downhill(ground: Grid<Int>, edit depth: Grid<Int>, per_cm: Int) {
  before = copy depth
  surface = Grid.of(square => ground.at(square) * per_cm + before.at(square))
  for from in squares {
    if before.at(from) == 0 { continue }
    to = steepest_descent(surface, from) else continue

    // Several squares may pour into one, so each closes only part of the gap, or pools would slosh.
    amount = min(before.at(from), (surface.at(from) - surface.at(to)) / 4)
    depth.at(from) -= amount
    depth.at(to) += amount
  }
}

test "fluid is neither made nor lost" (heights: [u16; 7], depths: [u16; 11]) {
  ground = Grid.of(square => Int(heights[(square.x + 3 * square.y) % 7]))
  var depth = Grid.of(square => Int(depths[(square.x * square.y) % 11]))
  total = squares.sum(square => depth.at(square))
  run_downhill(ground, edit depth, 1)
  expect squares.sum(square => depth.at(square)) == total
  expect squares.all(square => depth.at(square) >= 0)
}

test "fluid gathers at the bottom of a bowl" {
  bottom = Square { x: 9, y: 9 }
  bowl = Grid.of(square => 100 * square.distance(bottom))
  var depth = Grid.of(_ => 1)
  for _ in 0..40 { run_downhill(bowl, edit depth, 100) }
  expect depth.at(bottom) == squares.size
}
