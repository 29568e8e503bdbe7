// The morning report: her night beside the other spots that she passed, and the clues.
import ./advice { Advice }
import ./camp { Camp }
import ./clues { Clue }
import ./grid { squares }
import ./hazards { Danger }
import ./judging { Spot, is_best_first, is_better, is_sound, try_camp }
import ./refuge { Refuge }
import ./scout { Scout }
import ./sleep
import ./world { World }

// Which night each spot in a list is judged by.
pub type Ranking = same_night | poorest_night

pub data Report {
  own: Spot,
  // Every dry square of her trail, with her own among them, the best first.
  spots: List<Spot>,
  // The same camps, each on its poorest night, the best first.
  poorest_nights: List<Spot>,
  advice: Advice,
  trail_refuge: Refuge?,
  valley_refuge: Refuge?,
  seen: List<Clue>,
  walked_past: List<Clue>,
  never_near: List<Clue>,
}

pub fn Report.ranked(self, ranking: Ranking) -> [Spot] {
  match ranking {
    :same_night => @spots
    :poorest_night => @poorest_nights
  }
}

// Spots that tie share a place.
pub fn Report.place_of(self, spot: Spot, ranking: Ranking = :same_night) -> Int {
  claim result == 1 + @ranked(ranking).count(other => is_better(other, spot))

  // Only a spot that nothing beats comes first, so a dangerous one never does if another is safe.
  claim (result == 1) == every other in @ranked(ranking) { not is_better(other, spot) }

  1 + @ranked(ranking).count(other => other.beats(spot))
}

// The clue to tell her about after an emergency. Of those to blame, one that she saw comes first.
pub fn Report.warning_of(self, world: World, danger: Danger) -> Clue {
  claim world.clues.has(result) and result.warns_of(danger)

  // The lessons say to keep two squares from dead limbs and dry needles. She's never told off for
  // ones that she kept clear of, when there were others that she didn't.
  claim every clue in world.clues {
    if danger.hazard is :limb | :wildfire
        and clue.hazard == danger.hazard
        and clue.at.distance(danger.at) < 2 {
      result.at.distance(danger.at) < 2
    }
  }

  warnings = world.clues.filter(clue => clue.warns_of(danger))
  warnings.min_by(
    clue => (
      clue.is_too_far_to_cause(danger),
      not @seen.has(clue),
      not @walked_past.has(clue),
      clue.at.distance(danger.at),
    )
  ) else panic("every danger has a clue")
}

fn rank_spots(world: World, hiker: Scout, own: Camp) -> List<Spot> {
  claim if own.is_allowed(world.valley, hiker) {
    any spot in result { spot.site == own }
  }

  claim is_best_first(result)

  hiker.trail
    .filter(tent => world.valley.is_land(tent))
    .map(tent => try_camp(world, own.kept_or_copied_to(world.valley, tent)))
    .sorted_by(spot => spot.key())
}

// Safety comes before sleep here too. The sort is stable, so ties keep the order of `spots`.
fn rank_poorest_nights(world: World, spots: [Spot]) -> List<Spot> {
  claim is_best_first(result)

  spots.map(spot => spot.on_poorest_night(world)).sorted_by(spot => spot.key())
}

spec fn came_near(hiker: Scout, clue: Clue) -> Bool {
  any spot in hiker.trail { spot.distance(clue.at) <= 3 }
}

// The claims are grouped under the names of their rules in NOTES.md.
pub fn Report.write(world: World, hiker: Scout, site: Camp) -> Report {
  // The same night: her camp and every other are judged against tonight.
  claim result.own.site == site and result.own.slept == sleep.judge(world, site)
  claim every spot in result.spots {
    spot.scenario is :tonight and spot.slept == sleep.judge(world, spot.site)
  }

  // Those are the dry squares of her trail, and no others. Each has her fire, copied by the one
  // rule, and is a camp that she could have made.
  claim every tent in hiker.trail {
    if world.valley.is_land(tent) {
      any spot in result.spots { spot.site.tent == tent }
    }
  }

  claim every spot in result.spots {
    hiker.trail.has(spot.site.tent)
      and world.valley.is_land(spot.site.tent)
      and spot.site == site.kept_or_copied_to(world.valley, spot.site.tent)
      and (spot.site == site or spot.site.is_allowed(world.valley, hiker))
  }

  // Sound spots: a camp is sound just when none of the six nights would have harmed it.
  claim is_sound(result.own) == sleep.has_no_emergency(world, site)
  claim every spot in result.spots { is_sound(spot) == sleep.has_no_emergency(world, spot.site) }

  // Poorest nights: both lists have the same camps, fires and all. In this one, each names its
  // poorest night and has that night's sleep.
  claim result.poorest_nights.size == result.spots.size
  claim every spot in result.spots {
    any other in result.poorest_nights { other.site == spot.site }
  }

  claim every spot in result.poorest_nights {
    any other in result.spots { other.site == spot.site }
  }

  claim every spot in result.poorest_nights {
    spot.slept == sleep.judge(world, spot.site, spot.scenario)
      and sleep.is_poorest(world, spot.site, spot.scenario)
  }

  // Safety first: both lists are in order, and a poorest night is safe just when all six are.
  claim is_best_first(result.spots) and is_best_first(result.poorest_nights)
  claim every spot in result.poorest_nights {
    spot.slept.is_safe() == sleep.has_no_emergency(world, spot.site)
  }

  // Sound advice: these functions' own claims say what she's told.
  claim result.advice == Advice.choose(world, result.own, result.spots)
  claim result.trail_refuge == refuge.find(world, site, hiker.trail)
  claim result.valley_refuge == refuge.find(world, site, squares)

  // Exact clues: she saw each one, walked past it unseen, or never came near it.
  claim every clue: Clue {
    result.seen.has(clue) == (world.clues.has(clue) and hiker.saw(clue))
  }

  claim every clue: Clue {
    result.walked_past.has(clue)
      == (world.clues.has(clue) and not hiker.saw(clue) and came_near(hiker, clue))
  }

  claim every clue: Clue {
    result.never_near.has(clue) == (world.clues.has(clue) and not came_near(hiker, clue))
  }

  own = try_camp(world, site)
  spots = rank_spots(world, hiker, site)
  poorest_nights = rank_poorest_nights(world, spots)
  advice = Advice.choose(world, own, spots)
  unseen = world.clues.filter(clue => not hiker.has_seen(clue))
  Report {
    own,
    spots,
    poorest_nights,
    advice,
    trail_refuge: refuge.find(world, site, hiker.trail),
    valley_refuge: refuge.find(world, site, squares),
    seen: world.clues.filter(clue => hiker.has_seen(clue)),
    walked_past: unseen.filter(clue => hiker.has_passed(clue.at)),
    never_near: unseen.filter(clue => not hiker.has_passed(clue.at)),
  }
}
