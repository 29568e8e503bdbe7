// The best spot in any weather: the one whose poorest of the six nights gives the most sleep.
import ./camp { Camp }
import ./grid { Square }
import ./sleep
import ./world { Scenario, World }

// A camp that's safe on all six nights, and its sleep on the poorest of them.
pub data Refuge { site: Camp, minutes: Int }

// The least that she sleeps on any of the six nights, or none if one of them ends in an emergency.
pub fn least_sleep_if_sound(world: World, site: Camp) -> Int? {
  claim (result is not none) == sleep.has_no_emergency(world, site)
  claim if result is some(minutes) {
    (every scenario: Scenario { minutes <= sleep.judge(world, site, scenario).minutes() })
      and any scenario: Scenario { minutes == sleep.judge(world, site, scenario).minutes() }
  }

  if Scenario.all.any(scenario => sleep.first_strike(world, site, scenario) is not none) {
    return none
  }

  Scenario.all.map(scenario => sleep.judge(world, site, scenario).minutes()).min()
}

// Ties go to the fewest squares from her own tent, then to the northmost, then to the westmost.
spec fn wins_tie(tent: Square, other: Square, own: Square) -> Bool {
  if tent.distance(own) != other.distance(own) { return tent.distance(own) < other.distance(own) }
  if tent.y != other.y { tent.y < other.y } else { tent.x <= other.x }
}

// The best of these squares to copy her camp to.
pub fn find(world: World, own: Camp, tents: [Square]) -> Refuge? {
  claim if result is some(best) {
    tents.has(best.site.tent)
      and world.valley.is_land(best.site.tent)
      and best.site == own.copied_to(world.valley, best.site.tent)
      and least_sleep_if_sound(world, best.site) == best.minutes
  }

  // She can light the fire that it names, and none of the six nights then harms her.
  claim if result is some(best) {
    sleep.has_no_emergency(world, best.site)
      and if best.site.fire is some(fire) { camp.can_light(world.valley, best.site.tent, fire) }
  }

  claim every tent in tents {
    if world.valley.is_land(tent)
        and least_sleep_if_sound(world, own.copied_to(world.valley, tent)) is some(minutes) {
      result is some(best)
        and best.minutes >= minutes
        and if best.minutes == minutes { wins_tie(best.site.tent, tent, own.tent) }
    }
  }

  tents
    .filter(tent => world.valley.is_land(tent))
    .filter_map(tent => {
      site = own.copied_to(world.valley, tent)
      Refuge { site, minutes: try least_sleep_if_sound(world, site) }
    })
    .min_by(each => {
      tent = each.site.tent
      (-each.minutes, tent.distance(own.tent), tent.y, tent.x)
    })
}
