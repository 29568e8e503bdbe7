// Proofs that the game is fair. Each function plays a little of a game and says whether a promise
// held, and its claim is that it always does. The program never calls them.
import ./camp { Camp }
import ./clues { Clue }
import ./grid { Direction, Square }
import ./scout { Scout }
import ./sleep
import ./world { Scenario, World }

spec fn steps_between(from: Square, to: Square) -> Int {
  (from.x - to.x).abs() + (from.y - to.y).abs()
}

// Returns one of the four directions that there are keys for.
fn heading(from: Square, to: Square) -> Direction {
  if from.x < to.x {
    :east
  } else if from.x > to.x {
    :west
  } else if from.y < to.y {
    :south
  } else {
    :north
  }
}

// She can walk from the trailhead to any square, and still have time to look around it.
pub fn can_find_before_dark(world: World, clue: Clue) -> Bool {
  claim result
  claim terminates

  var hiker = Scout.new(world.valley.trailhead)
  while hiker.at != clue.at {
    invariant hiker.daylight >= 80 * steps_between(hiker.at, clue.at) + 121
    decreases steps_between(hiker.at, clue.at)

    hiker.walk(world.valley, heading(hiker.at, clue.at))
  }

  hiker.look() and hiker.has_seen(clue) and not hiker.is_dark()
}

// If a hazard strikes a camp on any of the six nights, a look from the square that it strikes would
// have shown a clue to it.
pub fn look_gives_warning(world: World, site: Camp, scenario: Scenario, take hiker: Scout) -> Bool {
  claim result

  strike = sleep.judge(world, site, scenario).strike else return true
  if hiker.at != strike.at or not hiker.look() { return true }
  world.clues.any(clue => clue.hazard == strike.hazard and hiker.has_seen(clue))
}

test "the farthest clue of a real valley can be found" {
  real = World.invent(8)
  far = real.clues.max_by(clue => clue.at.distance(real.valley.trailhead))
    else panic("it has clues")
  expect can_find_before_dark(real, far)
}
