import ./grid { Direction, Square }
import ./sleep { Sleep }

type Move = go(Direction) | look

// Each move goes four squares, so that a short list of them gets somewhere.
fn hiker_after(world: World, moves: [Move]) -> Scout {
  var hiker = Scout.new(world.valley.trailhead)
  for move in moves {
    match move {
      :go(direction) => for _ in 0..4 { hiker.walk(world.valley, direction) }
      :look => _ = hiker.look()
    }
  }

  hiker
}

fn camp_at_trailhead(world: World) -> Camp {
  tent = world.valley.trailhead
  Camp { tent, fire: camp.fire_places(world.valley, tent).first() }
}

test "every dry spot that she passed is ranked once, safe ones first" (number: u32, moves: [Move]) {
  world = World.invent(number)
  hiker = hiker_after(world, moves)
  report = Report.write(world, hiker, camp_at_trailhead(world))
  dry = hiker.trail.filter(square => world.valley.cover.at(square) != :stream)
  expect report.spots.size == dry.size
    and Set.of(report.spots.map(spot => spot.site.tent)) == Set.of(dry)
  expect report.spots.has(report.own)
  expect report.spots.map(spot => spot.slept.strike is not none).is_sorted()
  expect report.spots
    .filter(spot => spot.slept.is_safe())
    .map(spot => -spot.slept.minutes())
    .is_sorted()
}

test "a spot's night is the one that she gets by camping there in a new game" (number: u32) {
  world = World.invent(number)
  hiker = hiker_after(world, [:go(world.valley.downstream.opposite()), :go(:north)])
  for spot in Report.write(world, hiker, camp_at_trailhead(world)).spots.first_items(2) {
    expect camp.tent_refusal(world.valley, hiker, spot.site.tent) is none
    expect spot.site.fire is some(fire)
      and camp.fire_refusal(world.valley, spot.site.tent, fire) is none
    expect Report.write(World.invent(number), hiker, spot.site).own == spot
  }
}

test "a better fire is suggested only when there is one" {
  world = World.invent(7)
  hiker = Scout.new(world.valley.trailhead)
  :better_fire(better) = Report.write(world, hiker, Camp { tent: hiker.at, fire: none }).advice.fire
    else panic("any fire is warmer")
  expect better.site.fire?.distance(hiker.at) == 1
  expect Report.write(world, hiker, better.site).advice.fire is :no_better_fire
}

test "each clue is in exactly one list" (number: u32, moves: [Move]) {
  world = World.invent(number)
  report = Report.write(world, hiker_after(world, moves), camp_at_trailhead(world))
  listed = report.seen + report.walked_past + report.never_near
  expect listed.size == world.clues.size and Set.of(listed) == Set.of(world.clues)
}

test "spots that tie share the first of their places" {
  site = Camp { tent: Square { x: 0, y: 0 }, fire: none }
  flood = hazards.Danger { hazard: :flood, at: site.tent, quarter: 39 }
  spots: List<Spot> = [0, 0, 5, 5, 5, 9].map(minutes => {
    losses: List<sleep.Loss> = [sleep.Loss { quarter: 8, trouble: :cold, minutes }]
    Spot { site, slept: Sleep { losses, strike: none } }
  })

  struck = Spot { site, slept: Sleep { ..spots[0].slept, strike: flood } }
  report = Report {
    own: struck,
    spots: spots + [struck, struck],
    poorest_nights: [],
    advice: Advice { fire: :no_better_fire, safe_bet: none },
    trail_refuge: none,
    valley_refuge: none,
    seen: [],
    walked_past: [],
    never_near: [],
  }

  expect report.spots.map(spot => report.place_of(spot)) == [1, 1, 3, 3, 3, 6, 7, 7]
}

// A report on four steps in one direction, with the tent where they end and no fire.
fn report_after(number: u32, direction: Direction) -> Report {
  world = World.invent(number)
  hiker = hiker_after(world, [:go(direction)])
  Report.write(world, hiker, Camp { tent: hiker.at, fire: none })
}

test "of nights that tie, the first is the poorest" {
  report = report_after(22, :north)
  expect sleep.judge(World.invent(22), report.own.site, :clear).minutes() == 375
  best = report.poorest_nights[0]
  expect best.site == report.own.site and best.scenario == :tonight and best.slept.minutes() == 375
}

test "a poorest night that ends in an emergency ranks below a safe one with less sleep" {
  report = report_after(15, :south)
  rows = report.poorest_nights.map(spot => {
    (place, tent) = (report.place_of(spot, :poorest_night), spot.site.tent.label())
    "{place} {tent} {spot.slept.minutes()} {if spot.slept.is_safe() { "safe" } else { "struck" }}"
  })

  expect rows == [
    "1 A14 160 safe", "2 A15 128 safe", "3 A11 134 struck", "4 A12 130 struck", "5 A13 84 struck",
  ]
}
