import ./grid { Grid }
import ./sample_land { invented_valley }
import ./valley { Cover }

fn at(x: Int, y: Int) -> Square { Square { x, y } }

// A meadow with a stream along row 9.
fn riverside() -> Valley {
  cover = Grid.of(square => if square.y == 9 { Cover.stream } else { Cover.meadow })
  Valley { ..invented_valley(1), cover, tinder: [] }
}

test "a tent goes on dry ground where she has stood" {
  land = riverside()
  var hiker = Scout.new(at(4, 8))
  hiker.walk(land, :south)
  expect tent_refusal(land, hiker, at(4, 8)) is none
  expect tent_refusal(land, hiker, at(4, 9)) == :in_stream
  expect tent_refusal(land, hiker, at(4, 7)) == :not_visited
}

test "a fire goes on dry ground, one to three squares from the tent" {
  land = riverside()
  expect fire_refusal(land, at(4, 8), at(7, 5)) is none
  expect fire_refusal(land, at(4, 8), at(8, 8)) == :too_far
  expect fire_refusal(land, at(4, 8), at(4, 8)) == :on_tent
  expect fire_refusal(land, at(4, 8), at(4, 9)) == :in_stream
}

test "a camp that's moved keeps its layout, as far as the ground allows" {
  land = riverside()
  own = Camp { tent: at(4, 2), fire: at(5, 4) }
  expect own.kept_or_copied_to(land, own.tent) == own
  expect own.kept_or_copied_to(land, at(10, 3)).fire == at(11, 5)
  expect own.kept_or_copied_to(land, at(10, 7)).fire == at(11, 8)
  expect own.kept_or_copied_to(land, at(25, 3)).fire == at(25, 5)
  expect Camp { ..own, fire: none }.kept_or_copied_to(land, at(10, 3)).fire is none
}

test "a copied fire keeps two squares from dry needles, and her own stays in them" {
  land = Valley { ..riverside(), tinder: [at(5, 2), at(12, 3)] }
  own = Camp { tent: at(4, 2), fire: at(5, 2) }
  expect own.kept_or_copied_to(land, own.tent) == own
  expect own.kept_or_copied_to(land, at(9, 3)).fire == at(10, 3)
  expect own.kept_or_copied_to(land, at(12, 3)).fire == at(14, 3)

  // Of places that are as near, it takes the northmost, and then the westmost.
  expect own.kept_or_copied_to(land, at(11, 3)).fire == at(12, 1)
  expect own.kept_or_copied_to(Valley { ..land, tinder: [at(12, 0)] }, at(11, 0)).fire == at(10, 0)
}

test "a copied fire is left out where every place is by dry needles" {
  land = Valley { ..riverside(), tinder: [at(0, 0), at(3, 0), at(0, 3), at(3, 3)] }
  expect Camp { tent: at(10, 2), fire: at(11, 2) }.kept_or_copied_to(land, at(0, 0)).fire is none
}

test "smoke goes downwind, thinning, and never upwind or straight across" (wind_to: Direction) {
  fire = at(10, 8)
  plume = [1, 2, 3].filter_map(count => fire.toward(wind_to, count))
  expect plume.map(square => smoke(fire, wind_to, square)) == [100, 85, 70]
  for eighths in 2..=6 {
    expect fire.toward(wind_to.turned(eighths)) is some(beside)
      and smoke(fire, wind_to, beside) == 0
  }
}
