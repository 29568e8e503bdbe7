// How a spot is judged: whether it's safe, sound or lucky, and which of two is better.
import ./camp { Camp }
import ./hazards { Danger, Hazard }
import ./sleep { Sleep }
import ./world { Scenario, World }

// A camp, and its sleep on the night of `scenario`. `risks` are the hazards that have struck there
// on past nights. They don't affect its rank.
pub data Spot { site: Camp, scenario: Scenario = :tonight, slept: Sleep, risks: List<Hazard> = [] }

spec fn is_spared(dangers: [Danger], site: Camp) -> Bool {
  every danger in dangers {
    if danger.hazard is :wildfire { site.fire != danger.at } else { site.tent != danger.at }
  }
}

// Whether tonight and the five past nights all leave this camp alone.
pub spec fn is_always_spared(world: World, site: Camp) -> Bool {
  every each in world.nights { is_spared(each.dangers, site) }
}

pub fn try_camp(world: World, site: Camp) -> Spot {
  claim result.site == site and result.slept == sleep.judge(world, site)

  // It's sound just when no danger reaches it, which is just when no night ends in an emergency.
  claim is_sound(result) == is_always_spared(world, site)
  claim is_sound(result) == sleep.has_no_emergency(world, site)
  claim every hazard: Hazard {
    result.risks.has(hazard) == any past: Scenario {
      past != :tonight and any danger in world.dangers_in(past) {
        danger.hazard == hazard and sleep.threatens(danger, site)
      }
    }
  }

  risks = Hazard.all.filter(
    hazard => Scenario.all.any(
      past => past != :tonight
        and world.dangers_in(past)
          .any(danger => danger.hazard == hazard and sleep.threatens(danger, site))
    )
  )
  Spot { site, slept: sleep.judge(world, site), risks }
}

// A lower key is better. Safety comes before sleep, however late in the night the hazard strikes.
pub fn Spot.key(self) -> (Bool, Int) { (not @slept.is_safe(), -@slept.minutes()) }

// A safe spot beats a dangerous one. If both are safe or both aren't, more sleep wins.
pub spec fn is_better(spot: Spot, other: Spot) -> Bool {
  if spot.slept.is_safe() == other.slept.is_safe() {
    spot.slept.lost() < other.slept.lost()
  } else {
    spot.slept.is_safe()
  }
}

// A sound spot was safe tonight, and not by luck.
pub spec fn is_sound(spot: Spot) -> Bool { spot.slept.strike is none and spot.risks.is_empty() }

pub fn Spot.is_lucky(self) -> Bool {
  claim result == (@slept.strike is none and not is_sound(self))

  @slept.is_safe() and not @risks.is_empty()
}

pub fn Spot.is_sound(self) -> Bool {
  claim result == is_sound(self)

  @slept.is_safe() and not @is_lucky()
}

// No spot comes before a better one.
pub spec fn is_best_first(spots: [Spot]) -> Bool {
  // So every safe spot comes before every dangerous one, and is better than it.
  claim if result {
    every i in 0..spots.size {
      every j in 0..spots.size {
        if spots[i].slept.strike is none and spots[j].slept.strike is not none {
          i < j and is_better(spots[i], spots[j])
        }
      }
    }
  }

  every i in 0..spots.size {
    every j in i..spots.size { not is_better(spots[j], spots[i]) }
  }
}

pub fn Spot.beats(self, other: Spot) -> Bool {
  claim result == is_better(self, other)
  claim if @slept.strike is none and other.slept.strike is not none { result }
  claim if @slept.strike is not none and other.slept.strike is none { not result }

  @key() < other.key()
}

pub fn Spot.on_poorest_night(self, world: World) -> Spot {
  scenario = sleep.poorest_night(world, @site)
  Spot { ..self, scenario, slept: sleep.judge(world, @site, scenario) }
}
