// Where a tent and a fire may go, and where the fire's smoke drifts.
import ./grid { Direction, Square, squares }
import ./scout { Scout }
import ./valley { Valley }

// She may do without a fire.
pub data Camp { tent: Square, fire: Square? }

// The farthest that a fire can be from its tent, in squares.
pub const fire_range = 3

pub table Refusal | reason: Str {
  in_stream       | "That's in the stream."
  not_visited     | "You can only pitch where you've stood, on the dotted trail."
  on_tent         | "Move the fire off your tent."
  too_far         | "The fire has to be within three squares of the tent."
}

// A tent goes on dry ground where she has stood.
pub spec fn can_pitch(land: Valley, hiker: Scout, tent: Square) -> Bool {
  land.cover.at(tent) != :stream and hiker.trail.has(tent)
}

// A fire goes on dry ground, one to three squares from the tent.
pub spec fn can_light(land: Valley, tent: Square, fire: Square) -> Bool {
  land.cover.at(fire) != :stream and 1 <= fire.distance(tent) <= 3
}

// Whether she could make this camp.
pub spec fn Camp.is_allowed(self, land: Valley, hiker: Scout) -> Bool {
  can_pitch(land, hiker, @tent) and if @fire is some(fire) { can_light(land, @tent, fire) }
}

pub fn tent_refusal(land: Valley, hiker: Scout, tent: Square) -> Refusal? {
  claim (result is none) == can_pitch(land, hiker, tent)

  if not land.is_land(tent) { return :in_stream }
  if not hiker.trail.has(tent) { return :not_visited }
  none
}

pub fn fire_refusal(land: Valley, tent: Square, fire: Square) -> Refusal? {
  claim (result is none) == can_light(land, tent, fire)

  if not land.is_land(fire) { return :in_stream }
  if fire == tent { return :on_tent }
  if fire.distance(tent) > fire_range { return :too_far }
  none
}

pub fn fire_places(land: Valley, tent: Square) -> List<Square> {
  claim every fire: Square { result.has(fire) == can_light(land, tent, fire) }

  prove every square: Square { squares.has(square) } by { grid.is_listed(square) }
  squares.filter(fire => fire_refusal(land, tent, fire) is none)
}

// A copied fire keeps two squares from dry needles.
spec fn can_copy_fire(land: Valley, tent: Square, fire: Square) -> Bool {
  can_light(land, tent, fire) and every needles in land.tinder { needles.distance(fire) >= 2 }
}

fn copied_fire_places(land: Valley, tent: Square) -> List<Square> {
  claim every fire: Square { result.has(fire) == can_copy_fire(land, tent, fire) }

  fire_places(land, tent).filter(fire => land.tinder.all(patch => patch.distance(fire) > 1))
}

// The same camp at any spot, even its own. Its fire keeps its place beside the tent, or takes the
// nearest one if that's in the stream, off the map or by dry needles. If there's no such place,
// it's left out.
pub fn Camp.copied_to(self, land: Valley, tent: Square) -> Camp {
  claim result.tent == tent
  claim if @fire is none { result.fire is none }
  claim if result.fire is some(fire) { can_copy_fire(land, tent, fire) }
  claim if @fire is not none {
    every fire: Square {
      if can_copy_fire(land, tent, fire) { result.fire is not none }
    }
  }

  claim if @fire is some(lit) {
    every fire: Square {
      if fire.x - tent.x == lit.x - @tent.x
          and fire.y - tent.y == lit.y - @tent.y
          and can_copy_fire(land, tent, fire) {
        result.fire == fire
      }
    }
  }

  own = @fire else return Camp { tent, fire: none }
  (x, y) = (tent.x + own.x - @tent.x, tent.y + own.y - @tent.y)
  places = copied_fire_places(land, tent)
  Camp { tent, fire: places.min_by(fire => (fire.x - x).pow(2) + (fire.y - y).pow(2)) }
}

// On its own square the camp is kept as it is, with the fire that she lit. Elsewhere it's copied.
pub fn Camp.kept_or_copied_to(self, land: Valley, tent: Square) -> Camp {
  claim if tent == @tent { result == self } else { result == @copied_to(land, tent) }

  if tent == @tent { self } else { @copied_to(land, tent) }
}

// How thick the smoke is on a square, from 0 to 100. It spreads and thins as it goes downwind.
pub fn smoke(fire: Square, wind_to: Direction, square: Square) -> Int {
  (east, south) = (square.x - fire.x, square.y - fire.y)
  along = east * wind_to.dx + south * wind_to.dy
  aside = (east * wind_to.dy - south * wind_to.dx).abs()
  if along <= 0 or aside > along { return 0 }

  thickness = max(115 - 15 * fire.distance(square), 0)
  if aside == 0 { thickness } else if 2 * aside <= along { thickness / 2 } else { thickness / 6 }
}
