// The morning report: her night beside the other spots that she passed, and the clues.
import ./camp { Camp }
import ./clues { Clue }
import ./grid { Square, squares }
import ./hazards { Danger }
import ./judging { Spot, is_always_spared, is_best_first, is_better, is_sound, try_camp }
import ./refuge { Refuge }
import ./scout { Scout }
import ./sleep
import ./world { World }

// Which night each spot in a list is judged by.
pub type Ranking = same_night | poorest_night

pub data Report {
  own: Spot,
  // Every dry square of her trail, with her own among them, the best first.
  spots: List<Spot>,
  // The same camps, each on its poorest night, the best first.
  poorest_nights: List<Spot>,
  // Her tent with the fire that would have served it best, if that's safe and beats her own.
  better_fire: Spot?,
  // Where only her fire was unsafe, her tent with the best fire that isn't. She's told of this one
  // in place of `better_fire`.
  sound_fire: Spot?,
  trail_refuge: Refuge?,
  valley_refuge: Refuge?,
  seen: List<Clue>,
  walked_past: List<Clue>,
  never_near: List<Clue>,
}

pub fn Report.ranked(self, ranking: Ranking) -> [Spot] {
  match ranking {
    :same_night => @spots
    :poorest_night => @poorest_nights
  }
}

// Spots that tie share a place.
pub fn Report.place_of(self, spot: Spot, ranking: Ranking = :same_night) -> Int {
  claim result == 1 + @ranked(ranking).count(other => is_better(other, spot))

  // Only a spot that nothing beats comes first, so a dangerous one never does if another is safe.
  claim (result == 1) == every other in @ranked(ranking) { not is_better(other, spot) }

  1 + @ranked(ranking).count(other => other.beats(spot))
}

// The other spot to tell her that she should have picked, if there is one.
pub fn Report.safe_bet(self) -> Spot? {
  // Where only her fire was unsafe, her spot counts as it would be with the fire that's named.
  spec hers = @sound_fire else @own

  // She's only ever sent to a sound spot, and she's sent to one whenever her own wasn't.
  claim if result is some(named) { @spots.has(named) and is_sound(named) }
  claim if not is_sound(hers) and @spots.any(spot => is_sound(spot)) { result is not none }

  // From a sound spot she's sent elsewhere just when that would have given her more sleep.
  claim if is_sound(hers) {
    (result is not none) == @spots.any(spot => is_sound(spot) and is_better(spot, hers))
  }

  claim if is_sound(hers) and result is some(named) { is_better(named, hers) }

  // It's the first sound spot in the list, given the order that `Report.write` claims.
  claim if result is some(named) and is_best_first(@spots) {
    @spots.first_where(spot => is_sound(spot)) == named
  }

  own = @sound_fire else @own
  @spots.first_where(spot => spot.is_sound() and (not own.is_sound() or spot.beats(own)))
}

// The clue to tell her about after an emergency. Of those to blame, one that she saw comes first.
pub fn Report.warning_of(self, world: World, danger: Danger) -> Clue {
  claim world.clues.has(result) and result.warns_of(danger)

  // The lessons say to keep two squares from dead limbs and dry needles. She's never told off for
  // ones that she kept clear of, when there were others that she didn't.
  claim every clue in world.clues {
    if danger.hazard is :limb | :wildfire
        and clue.hazard == danger.hazard
        and clue.at.distance(danger.at) < 2 {
      result.at.distance(danger.at) < 2
    }
  }

  warnings = world.clues.filter(clue => clue.warns_of(danger))
  warnings.min_by(
    clue => (
      clue.is_too_far_to_cause(danger),
      not @seen.has(clue),
      not @walked_past.has(clue),
      clue.at.distance(danger.at),
    )
  ) else panic("every danger has a clue")
}

fn rank_spots(world: World, hiker: Scout, own: Camp) -> List<Spot> {
  claim if own.is_allowed(world.valley, hiker) {
    any spot in result { spot.site == own }
  }

  claim is_best_first(result)

  hiker.trail
    .filter(tent => world.valley.is_land(tent))
    .map(tent => try_camp(world, own.moved_to(world.valley, tent)))
    .sorted_by(spot => spot.key())
}

// Safety comes before sleep here too. The sort is stable, so ties keep the order of `spots`.
fn rank_poorest_nights(world: World, spots: [Spot]) -> List<Spot> {
  claim is_best_first(result)

  spots.map(spot => spot.on_poorest_night(world)).sorted_by(spot => spot.key())
}

// She may light a fire where the rules allow, or do without.
spec fn can_choose(world: World, tent: Square, fire: Square?) -> Bool {
  if fire is some(lit) { camp.can_light(world.valley, tent, lit) }
}

// This tent with each fire that's allowed, from north to south and west to east, and then with
// none.
fn try_fires(world: World, tent: Square) -> List<Spot> {
  claim every fire: Square? {
    if can_choose(world, tent, fire) { result.has(try_camp(world, Camp { tent, fire })) }
  }

  choices = camp.fire_places(world.valley, tent).map(fire => Camp { tent, fire })
    + [Camp { tent, fire: none }]
  choices.map(site => try_camp(world, site))
}

fn find_better_fire(world: World, own: Spot) -> Spot? {
  claim if result is some(best) { best.slept == sleep.judge(world, best.site) }

  // No safe choice of fire, or of none, beats the one that she's left with.
  claim every fire: Square? {
    if can_choose(world, own.site.tent, fire) {
      other = try_camp(world, Camp { tent: own.site.tent, fire })
      if other.slept.is_safe() { not is_better(other, result else own) }
    }
  }

  // It's only in dry needles if every fire that's clear of them is worse.
  claim every fire: Square {
    if result is some(best) and camp.can_light(world.valley, own.site.tent, fire) {
      other = try_camp(world, Camp { tent: own.site.tent, fire })
      if best.risks.has(:wildfire) and not other.risks.has(:wildfire) { is_better(best, other) }
    }
  }

  best = try try_fires(world, own.site.tent).min_by(spot => (spot.key(), spot.risks.has(:wildfire)))
  if best.slept.is_safe() and best.beats(own) { best } else { none }
}

fn find_sound_fire(world: World, own: Spot) -> Spot? {
  // There's one just when her camp isn't sound, but would be with no fire.
  claim (result is not none)
    == (not is_sound(own) and is_always_spared(world, Camp { tent: own.site.tent, fire: none }))

  // She could have made that camp. It's safe on all six nights, and has its own sleep tonight.
  claim if result is some(best) {
    best.site.tent == own.site.tent
      and can_choose(world, own.site.tent, best.site.fire)
      and is_sound(best)
      and sleep.has_no_emergency(world, best.site)
      and best.slept == sleep.judge(world, best.site)
  }

  // No other sound choice gives more sleep.
  claim every fire: Square? {
    other = try_camp(world, Camp { tent: own.site.tent, fire })
    if not is_sound(own) and can_choose(world, own.site.tent, fire) and is_sound(other) {
      result is some(best) and not is_better(other, best)
    }
  }

  if own.is_sound() { return none }
  try_fires(world, own.site.tent).filter(spot => spot.is_sound()).min_by(spot => spot.key())
}

spec fn came_near(hiker: Scout, clue: Clue) -> Bool {
  any spot in hiker.trail { spot.distance(clue.at) <= 3 }
}

pub fn Report.write(world: World, hiker: Scout, site: Camp) -> Report {
  // Her camp and every other are judged against the world's one night.
  claim result.own.site == site and result.own.slept == sleep.judge(world, site)
  claim every spot in result.spots { spot.slept == sleep.judge(world, spot.site) }

  // A camp counts as sound just when none of the six nights would have harmed it.
  claim is_sound(result.own) == is_always_spared(world, site)
  claim every spot in result.spots { is_sound(spot) == is_always_spared(world, spot.site) }
  claim is_sound(result.own) == sleep.has_no_emergency(world, site)
  claim every spot in result.spots { is_sound(spot) == sleep.has_no_emergency(world, spot.site) }

  // The spots are the dry squares of her trail, and no dangerous one comes before a safe one.
  claim every spot in result.spots {
    hiker.trail.has(spot.site.tent) and world.valley.is_land(spot.site.tent)
  }

  claim every tent in hiker.trail {
    if world.valley.is_land(tent) {
      any spot in result.spots { spot.site.tent == tent }
    }
  }

  // She could have made each of the other camps, and her own is among them.
  claim every spot in result.spots {
    spot.site == site or spot.site.is_allowed(world.valley, hiker)
  }

  claim if site.is_allowed(world.valley, hiker) {
    any spot in result.spots { spot.site == site }
  }

  // Each has her fire, copied by the one rule.
  claim every spot in result.spots { spot.site == site.moved_to(world.valley, spot.site.tent) }

  // A fire that it suggests is allowed beside her tent, is safe, and would have served her better.
  claim result.better_fire == find_better_fire(world, result.own)
  claim if result.better_fire is some(better) {
    better.site.tent == site.tent
      and better.slept == sleep.judge(world, better.site)
      and better.slept.is_safe()
      and is_better(better, result.own)
      and if better.site.fire is some(fire) { camp.can_light(world.valley, site.tent, fire) }
  }

  claim result.sound_fire == find_sound_fire(world, result.own)

  // From an unsound camp, she's never sent to a spot that's no better than hers with a sound fire.
  claim every fire: Square? {
    other = Camp { tent: site.tent, fire }
    if not is_sound(result.own)
        and is_always_spared(world, other)
        and can_choose(world, site.tent, fire)
        and result.safe_bet() is some(bet) {
      is_better(bet, try_camp(world, other))
    }
  }

  claim every i in 0..result.spots.size {
    every j in i..result.spots.size {
      if result.spots[j].slept.strike is none { result.spots[i].slept.strike is none }
    }
  }

  // Nor does any spot come before a better one, so the first is the best.
  claim is_best_first(result.spots)

  // The list of poorest nights has the same camps, fires and all.
  claim result.poorest_nights.size == result.spots.size
  claim every spot in result.spots {
    any other in result.poorest_nights { other.site == spot.site }
  }

  claim every spot in result.poorest_nights {
    any other in result.spots { other.site == spot.site }
  }

  // Spots in the first list name tonight. Those in this one name their poorest, and have its sleep.
  claim every spot in result.spots { spot.scenario is :tonight }
  claim every spot in result.poorest_nights {
    spot.slept == sleep.judge(world, spot.site, spot.scenario)
      and sleep.is_poorest(world, spot.site, spot.scenario)
  }

  // It's in order too. A row is an emergency just when its camp has one on any of the six nights,
  // and every camp that has none beats it and comes before it.
  claim is_best_first(result.poorest_nights)
  claim every spot in result.poorest_nights {
    spot.slept.is_safe() == sleep.has_no_emergency(world, spot.site)
  }

  claim every i in 0..result.poorest_nights.size {
    every j in 0..result.poorest_nights.size {
      (spot, other) = (result.poorest_nights[i], result.poorest_nights[j])
      if sleep.has_no_emergency(world, spot.site)
          and not sleep.has_no_emergency(world, other.site) {
        i < j and is_better(spot, other)
      }
    }
  }

  claim result.trail_refuge == refuge.find(world, site, hiker.trail)
  claim result.valley_refuge == refuge.find(world, site, squares)

  claim every clue: Clue {
    result.seen.has(clue) == (world.clues.has(clue) and hiker.saw(clue))
  }

  claim every clue: Clue {
    result.walked_past.has(clue)
      == (world.clues.has(clue) and not hiker.saw(clue) and came_near(hiker, clue))
  }

  claim every clue: Clue {
    result.never_near.has(clue) == (world.clues.has(clue) and not came_near(hiker, clue))
  }

  own = try_camp(world, site)
  spots = rank_spots(world, hiker, site)
  poorest_nights = rank_poorest_nights(world, spots)
  unseen = world.clues.filter(clue => not hiker.has_seen(clue))
  Report {
    own,
    spots,
    poorest_nights,
    better_fire: find_better_fire(world, own),
    sound_fire: find_sound_fire(world, own),
    trail_refuge: refuge.find(world, site, hiker.trail),
    valley_refuge: refuge.find(world, site, squares),
    seen: world.clues.filter(clue => hiker.has_seen(clue)),
    walked_past: unseen.filter(clue => hiker.has_passed(clue.at)),
    never_near: unseen.filter(clue => not hiker.has_passed(clue.at)),
  }
}
