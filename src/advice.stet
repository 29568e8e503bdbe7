// What the report's first page tells her to do differently.
import ./camp { Camp }
import ./grid { Square }
import ./judging { Spot, is_always_spared, is_best_first, is_better, is_sound, try_camp }
import ./sleep
import ./world { World }

// Each Spot here is her own tent with another fire, or with none.
pub type FireAdvice =
  | only_fire_unsafe(sound: Spot)  // Her camp isn't sound, but this one is.
  | better_fire(Spot)              // This one was safe tonight, and beats her own.
  | no_better_fire

// `safe_bet` is the other spot that she should have picked, if there is one.
pub data Advice { fire: FireAdvice, safe_bet: Spot? }

// `spots` is last night's list, the best first.
pub fn Advice.choose(world: World, own: Spot, spots: [Spot]) -> Advice {
  // Where only her fire was unsafe, that's all that she's told of fires, and her spot counts as it
  // would be with the fire that's named.
  claim if find_sound_fire(world, own) is some(sound) {
    result.fire == :only_fire_unsafe(sound) and result.safe_bet == find_safe_bet(spots, sound)
  } else {
    result.safe_bet == find_safe_bet(spots, own)
      and if find_better_fire(world, own) is some(better) {
        result.fire == :better_fire(better)
      } else {
        result.fire is :no_better_fire
      }
  }

  // From an unsound camp, she's never sent to a spot that's no better than hers with a sound fire.
  claim every fire: Square? {
    other = try_camp(world, Camp { tent: own.site.tent, fire })
    if not is_sound(own)
        and is_sound(other)
        and can_choose(world, own.site.tent, fire)
        and result.safe_bet is some(bet) {
      is_better(bet, other)
    }
  }

  if find_sound_fire(world, own) is some(sound) {
    safe_bet = find_safe_bet(spots, sound)
    prove if safe_bet is some(bet) { is_sound(bet) and bet.slept.lost() < sound.slept.lost() }
    return Advice { fire: :only_fire_unsafe(sound), safe_bet }
  }

  Advice {
    fire: if find_better_fire(world, own) is some(better) {
      :better_fire(better)
    } else {
      :no_better_fire
    },
    safe_bet: find_safe_bet(spots, own),
  }
}

fn find_safe_bet(spots: [Spot], own: Spot) -> Spot? {
  // She's only ever sent to a sound spot, and she's sent to one whenever her own wasn't.
  claim if result is some(named) { spots.has(named) and is_sound(named) }
  claim if not is_sound(own) and spots.any(spot => is_sound(spot)) { result is not none }

  // From a sound spot she's sent elsewhere just when that would have given her more sleep.
  claim if is_sound(own) {
    (result is not none) == spots.any(spot => is_sound(spot) and is_better(spot, own))
  }

  claim if is_sound(own) and result is some(named) { is_better(named, own) }

  // It's the first sound spot in the list, given the order that `Report.write` claims.
  claim if result is some(named) and is_best_first(spots) {
    spots.first_where(spot => is_sound(spot)) == named
  }

  spots.first_where(spot => spot.is_sound() and (not own.is_sound() or spot.beats(own)))
}

// She may light a fire where the rules allow, or do without.
spec fn can_choose(world: World, tent: Square, fire: Square?) -> Bool {
  if fire is some(lit) { camp.can_light(world.valley, tent, lit) }
}

// This tent with each fire that's allowed, from north to south and west to east, and then with
// none.
fn try_fires(world: World, tent: Square) -> List<Spot> {
  claim every fire: Square? {
    if can_choose(world, tent, fire) { result.has(try_camp(world, Camp { tent, fire })) }
  }

  choices = camp.fire_places(world.valley, tent).map(fire => Camp { tent, fire })
    + [Camp { tent, fire: none }]
  choices.map(site => try_camp(world, site))
}

fn find_better_fire(world: World, own: Spot) -> Spot? {
  // She could have made that camp. It's safe tonight, and would have served her better.
  claim if result is some(best) {
    best.site.tent == own.site.tent
      and can_choose(world, own.site.tent, best.site.fire)
      and best.slept == sleep.judge(world, best.site)
      and best.slept.is_safe()
      and is_better(best, own)
  }

  // No safe choice of fire, or of none, beats the one that she's left with.
  claim every fire: Square? {
    if can_choose(world, own.site.tent, fire) {
      other = try_camp(world, Camp { tent: own.site.tent, fire })
      if other.slept.is_safe() { not is_better(other, result else own) }
    }
  }

  // It's only in dry needles if every fire that's clear of them is worse.
  claim every fire: Square {
    if result is some(best) and camp.can_light(world.valley, own.site.tent, fire) {
      other = try_camp(world, Camp { tent: own.site.tent, fire })
      if best.risks.has(:wildfire) and not other.risks.has(:wildfire) { is_better(best, other) }
    }
  }

  best = try try_fires(world, own.site.tent).min_by(spot => (spot.key(), spot.risks.has(:wildfire)))
  if best.slept.is_safe() and best.beats(own) { best } else { none }
}

fn find_sound_fire(world: World, own: Spot) -> Spot? {
  // There's one just when her camp isn't sound, but would be with no fire.
  claim (result is not none)
    == (not is_sound(own) and is_always_spared(world, Camp { tent: own.site.tent, fire: none }))

  // She could have made that camp. It's safe on all six nights, and has its own sleep tonight.
  claim if result is some(best) {
    best.site.tent == own.site.tent
      and can_choose(world, own.site.tent, best.site.fire)
      and is_sound(best)
      and sleep.has_no_emergency(world, best.site)
      and best.slept == sleep.judge(world, best.site)
  }

  // No other sound choice gives more sleep.
  claim every fire: Square? {
    other = try_camp(world, Camp { tent: own.site.tent, fire })
    if not is_sound(own) and can_choose(world, own.site.tent, fire) and is_sound(other) {
      result is some(best) and not is_better(other, best)
    }
  }

  if own.is_sound() { return none }
  try_fires(world, own.site.tent).filter(spot => spot.is_sound()).min_by(spot => spot.key())
}
