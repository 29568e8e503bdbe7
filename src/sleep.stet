// How she sleeps at a camp. This only reads the world's nights, so every camp meets the same
// weather.
import ./camp { Camp }
import ./grid { Square }
import ./hazards { Danger }
import ./weather { Quarter, bedtime, quarter_count, quarter_minutes }
import ./world { Scenario, World }

// From 22:00 to 06:00.
pub const minutes_in_bed = (quarter_count - bedtime) * quarter_minutes

pub table Trouble | title: Str      | advice: Str {
  emergency       | "Emergency"     | "There was no more sleep after it."
  wet             | "Wet floor"     | "Rain runs to low ground. Pitch on a slight rise."
  cold            | "Cold"          | "Cold air sinks. It's warmer higher up, and under trees."
  wind            | "Flapping tent" | "Put trees or a rise between you and the wind."
  ground          | "Poor ground"   | "Look for level ground that isn't bare rock."
  smoke           | "Smoke"         | "The breeze turns at dusk. Put the fire off to one side."
  chilled         | "Chilly start"  | "A fire near the tent sends you to bed warm."
}

pub data Loss { quarter: Quarter, trouble: Trouble, minutes: Int }

// `strike` is the first serious hazard to reach the camp.
pub data Sleep { losses: List<Loss>, strike: Danger? }

pub spec fn Sleep.lost(self) -> Int { @losses.sum(loss => loss.minutes) }

pub fn Sleep.minutes(self) -> Int {
  claim result == 480 - @lost()

  minutes_in_bed - @losses.sum(loss => loss.minutes)
}

pub fn Sleep.lost_to(self, trouble: Trouble) -> Int {
  @losses.filter(loss => loss.trouble == trouble).sum(loss => loss.minutes)
}

// What cost her sleep, the worst first.
pub fn Sleep.troubles(self) -> List<Trouble> {
  Trouble.all.filter(trouble => @lost_to(trouble) > 0).sorted_by(trouble => -@lost_to(trouble))
}

pub fn Sleep.is_safe(self) -> Bool { @strike is none }

// Such as "7h 05m".
pub fn duration(minutes: Int) -> Text { "{minutes / 60}h {(minutes % 60).zero_pad(2)}m" }

pub fn threatens(danger: Danger, site: Camp) -> Bool {
  if danger.hazard is :wildfire { site.fire == danger.at } else { site.tent == danger.at }
}

pub fn first_strike(world: World, site: Camp, scenario: Scenario) -> Danger? {
  claim (result is none) == not world.dangers_in(scenario).any(danger => threatens(danger, site))
  claim if result is some(danger) {
    world.dangers_in(scenario).has(danger) and threatens(danger, site)
  }

  claim if result is some(first) {
    every danger in world.dangers_in(scenario) {
      if threatens(danger, site) { first.quarter <= danger.quarter }
    }
  }

  world.dangers_in(scenario)
    .filter(danger => threatens(danger, site))
    .min_by(danger => danger.quarter)
}

// Whether none of the six nights strikes this camp.
pub spec fn has_no_emergency(world: World, site: Camp) -> Bool {
  every scenario: Scenario { first_strike(world, site, scenario) is none }
}

// How smoky the evening leaves the tent, from 0 to 100.
fn smoke_in_tent(world: World, scenario: Scenario, tent: Square, fire: Square) -> Int {
  world.night_in(scenario).scenes[..bedtime].sum(scene => camp.smoke(fire, scene.air.wind_to, tent))
    / bedtime
}

// How many minutes of this quarter the trouble would keep her awake for, if it were the only one.
fn wakefulness(
  world: World,
  scenario: Scenario,
  site: Camp,
  quarter: Quarter,
  trouble: Trouble,
  strike: Danger?,
) -> Int {
  here = world.night_in(scenario).scenes[quarter].conditions.at(site.tent)
  in_bed = quarter - bedtime
  match trouble {
    :emergency => if strike is some(danger) and danger.quarter <= quarter {
      quarter_minutes
    } else {
      0
    }
    :wet => max(here.water - 4, 0) / 2
    :cold => max(45 - here.temperature, 0) / 9
    :wind => max(here.wind - 18, 0) / 4
    :ground => {
      stones = if world.valley.cover.at(site.tent) is :rock { 2 } else { 0 }
      min(max(world.valley.slope(site.tent) - 2, 0) / 3, 9) + stones
    }
    :smoke => if in_bed < 12 and site.fire is some(fire) {
      max(smoke_in_tent(world, scenario, site.tent, fire) - 15, 0) / 10
    } else {
      0
    }
    :chilled => if in_bed >= 4 {
      0
    } else if site.fire is some(fire) {
      2 * (fire.distance(site.tent) - 1)
    } else {
      8
    }
  }
}

pub fn judge(world: World, site: Camp, scenario: Scenario = :tonight) -> Sleep {
  claim result.strike == first_strike(world, site, scenario)
  claim 0 <= result.minutes() <= 480

  // A camp is called safe just when no wildfire starts at its fire, and nothing else hits its tent.
  claim result.is_safe() == every danger in world.dangers_in(scenario) {
    if danger.hazard is :wildfire { site.fire != danger.at } else { site.tent != danger.at }
  }

  strike = first_strike(world, site, scenario)
  var losses = List<Loss>()
  for quarter in bedtime..quarter_count {
    invariant 0 <= losses.sum(loss => loss.minutes) <= 15 * (quarter - bedtime)

    // A minute can only be lost once, so it goes to the first trouble that takes it.
    var asleep = quarter_minutes
    for trouble in Trouble.all {
      invariant 0 <= asleep <= 15
      invariant 0 <= losses.sum(loss => loss.minutes) <= 15 * (quarter - bedtime + 1) - asleep

      minutes = min(wakefulness(world, scenario, site, quarter, trouble, strike), asleep)
      if minutes > 0 {
        losses.push(Loss { quarter, trouble, minutes })
        asleep -= minutes
      }
    }
  }

  Sleep { losses, strike }
}

// A night with an emergency is poorer than any without. If both have one or neither does, the one
// with less sleep is.
spec fn is_poorer(slept: Sleep, other: Sleep) -> Bool {
  if slept.is_safe() == other.is_safe() { slept.lost() > other.lost() } else { other.is_safe() }
}

// Whether no night is poorer for this camp, and it's poorer than every earlier one of the six.
pub spec fn is_poorest(world: World, site: Camp, scenario: Scenario) -> Bool {
  poorest = judge(world, site, scenario)
  every other: Scenario {
    slept = judge(world, site, other)
    if Int(other) < Int(scenario) {
      is_poorer(poorest, slept)
    } else {
      not is_poorer(slept, poorest)
    }
  }
}

pub fn poorest_night(world: World, site: Camp) -> Scenario {
  claim is_poorest(world, site, result)
  claim (first_strike(world, site, result) is none) == has_no_emergency(world, site)

  Scenario.all.min_by(scenario => {
    slept = judge(world, site, scenario)
    (slept.is_safe(), slept.minutes())
  }) else panic("there are six nights")
}
