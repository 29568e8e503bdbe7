// The hour of daylight: where she walks, where she stops to look, and so what she sees.
import ./clues { Clue }
import ./grid { Direction, Square }
import ./hazards { Hazard }
import ./valley { Cover, Valley }

// Times are in seconds.
pub const hour = 3600
pub const look_time = 120

// A careful look shows every clue within this many squares.
pub const look_range = 3

table pace(cover: Cover) -> Int {
  :meadow => 30
  :forest => 40
  :rock   => 45
  :stream => 60
}

// Climbing adds a second for every ten centimetres, up to twenty.
pub fn step_time(land: Valley, from: Square, to: Square) -> Int {
  claim 30 <= result <= 80

  climb = land.ground.at(to) - land.ground.at(from)
  pace(land.cover.at(to)) + (climb / 10).clamp(0, 20)
}

pub type Scout {
  pub readonly at: Square,
  // Every square that she has stood on, in the order that she first reached them.
  pub readonly trail: List<Square>,
  pub readonly looks: List<Square> = [],
  pub readonly daylight: Int = hour,
}
  claim 0 <= @daylight <= 3600
  // She only ever looks around from where she has been.
  claim @trail.has(@at) and every spot in @looks { @trail.has(spot) }

pub fn Scout.new(start: Square) -> Scout { Scout { at: start, trail: [start] } }

pub fn Scout.is_dark(self) -> Bool { @daylight == 0 }

// Takes one step. If there isn't time for it, darkness falls where she stands.
pub fn Scout.walk(edit self, land: Valley, direction: Direction) {
  // A step to a new square is always paid for in full.
  claim @at == old @at or @daylight <= old @daylight - 30
  claim @daylight <= old @daylight
  claim if old @daylight == 0 { identical(self, old self) }
  claim @looks == old @looks
  claim @trail == if (old @trail).has(@at) { old @trail } else { old @trail + [@at] }

  // With 80 seconds in hand, nothing but the map's edge stops her.
  claim if old @daylight >= 80 and (old @at).toward(direction) is some(next) {
    @at == next and @daylight >= old @daylight - 80
  }

  to = @at.toward(direction) else return
  time = step_time(land, @at, to)
  if time > @daylight {
    @daylight = 0
    return
  }

  @daylight -= time
  @at = to
  if not @trail.has(to) { @trail.push(to) }
}

// Returns false, and changes nothing, if there isn't time.
pub fn Scout.look(edit self) -> Bool {
  claim result == (old @daylight >= 120)
  claim if not result { identical(self, old self) }
  claim if result {
    @daylight == old @daylight - 120 and @looks == old @looks + [@at]
  }

  claim @at == old @at and @trail == old @trail

  if look_time > @daylight { return false }
  @daylight -= look_time
  @looks.push(@at)
  true
}

// Whether she would have seen any kind of clue on this square.
pub fn Scout.has_searched(self, square: Square) -> Bool {
  claim result == every hazard: Hazard { @saw(Clue { hazard, at: square }) }

  @looks.any(spot => spot.distance(square) <= look_range)
    or @trail.any(spot => spot.distance(square) <= 1)
}

// Whether she has searched every square that could hold a warning about this site.
pub fn Scout.has_checked(self, site: Square) -> Bool {
  claim result == every square: Square {
    if square.distance(site) <= 2 { @has_searched(square) }
  }

  for y in 0..grid.height {
    invariant every done: Square {
      if done.y < y and done.distance(site) <= 2 { @has_searched(done) }
    }

    for x in 0..grid.width {
      invariant every done: Square {
        if done.y == y and done.x < x and done.distance(site) <= 2 { @has_searched(done) }
      }

      square = Square { x, y }
      if square.distance(site) <= clues.warning_range and not @has_searched(square) { return false }
    }
  }

  true
}

// Whether a careful look would have taken in this square, from somewhere that she has stood.
pub fn Scout.has_passed(self, square: Square) -> Bool {
  @trail.any(spot => spot.distance(square) <= look_range)
}

// She saw a clue if she walked within one square of it, or two for leaning trees, or stopped to
// look within three. The numbers are written out, so that the code can't change them unnoticed.
pub spec fn Scout.saw(self, clue: Clue) -> Bool {
  reach = if clue.hazard is :gale { 2 } else { 1 }
  (any spot in @trail { spot.distance(clue.at) <= reach })
    or any spot in @looks { spot.distance(clue.at) <= 3 }
}

// The map, the messages and the report all ask this, so they can't disagree.
pub fn Scout.has_seen(self, clue: Clue) -> Bool {
  claim result == @saw(clue)

  @has_searched(clue.at) or @trail.any(spot => spot.distance(clue.at) <= clue.sign().range)
}
