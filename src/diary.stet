// Tells a night at one camp as a few timed sentences.
import ./camp { Camp }
import ./sleep { Sleep, Trouble }
import ./weather { Quarter, bedtime, quarter_count }
import ./world { Scenario, World }

pub data Entry { quarter: Quarter, text: Text, is_emergency: Bool = false }

table complaint(trouble: Trouble) -> Str? {
  :emergency => none
  :wet       => "Water is seeping in under the tent."
  :cold      => "The cold creeps into your sleeping bag."
  :wind      => "The tent flaps and wakes you."
  :ground    => "You can't get comfortable on this ground."
  :smoke     => "The tent reeks of smoke."
  :chilled   => "You're slow to warm up."
}

fn weather_entries(world: World, scenario: Scenario) -> List<Entry> {
  played = world.night_in(scenario)
  airs = played.scenes.map(scene => scene.air)
  var entries = List<Entry>()
  if airs.find_where(air => air.rain > 0) is some(quarter) {
    entries.push(Entry { quarter, text: "It starts to rain." })
  }

  if airs.find_where(air => air.stream_rise >= 30) is some(quarter) {
    entries.push(Entry { quarter, text: "The stream is rising, and getting louder." })
  }

  if airs.find_where(air => air.wind > weather.light_air) is some(quarter) {
    wind = if played.has_steady_wind() { "A steady wind blows" } else { "A wind gets up" }
    from = airs[quarter].wind_to.opposite()
    entries.push(Entry { quarter, text: "{wind} from the {from.title}." })
  }

  for quarter in 1..quarter_count {
    (before, air) = (airs[quarter - 1], airs[quarter])
    if air.wind_to != before.wind_to and air.wind_to == world.valley.downstream {
      entries.push(Entry {
        quarter,
        text: "The breeze turns, and cool air slides down the valley.",
      })
    }
  }

  entries
}

// The entries are in order of time.
pub fn write(world: World, site: Camp, slept: Sleep, scenario: Scenario = :tonight) -> List<Entry> {
  has_fire = site.fire is not none
  var entries: List<Entry> = [
    Entry {
      quarter: 0,
      text: if has_fire { "You light the fire." } else { "You eat a cold supper." },
    },
  ]
  entries += weather_entries(world, scenario)
  if not (slept.strike is some(early) and early.quarter <= bedtime) {
    text = if has_fire { "You douse the fire and go to bed." } else { "You go to bed." }
    entries.push(Entry { quarter: bedtime, text })
  }

  for trouble in Trouble.all {
    first = slept.losses.first_where(loss => loss.trouble == trouble) else continue
    entries.push(Entry { quarter: first.quarter, text: complaint(trouble) else continue })
  }

  if slept.strike is some(danger) {
    entries.push(Entry { quarter: danger.quarter, text: danger.hazard.story, is_emergency: true })
  }

  entries.sorted_by(entry => entry.quarter)
}

test "a night's diary has its weather, her troubles and its emergency, in order" {
  stormy = World.invent(8)
  flood = stormy.dangers_in(:tonight).first_where(danger => danger.hazard is :flood)
    else panic("it floods")
  site = Camp { tent: flood.at, fire: none }
  entries = write(stormy, site, sleep.judge(stormy, site))
  expect entries.map(entry => entry.quarter).is_sorted()
  expect entries[0].text == "You eat a cold supper."
  expect entries[1].text == "The breeze turns, and cool air slides down the valley."
  expect entries.any(entry => entry.text == "It starts to rain.")
  expect entries.any(
    entry => entry.text.contains("from the {stormy.valley.prevailing_wind.turned(4).title}.")
  )
  expect entries.any(entry => entry.text == "The tent flaps and wakes you.")
  expect entries.count(entry => entry.is_emergency) == 1
}

test "a gale that blows straight down the valley is in the diary" {
  stormy = World.invent(12)
  site = Camp { tent: stormy.valley.trailhead, fire: none }
  entries = write(stormy, site, sleep.judge(stormy, site))
  expect entries.any(entry => entry.text == "A wind gets up from the west.")
}

test "any wind of more than 12 km/h is told once, when it starts, with where it's from" {
  set_time_limit(120s)
  world = World.invent(u32(each(1..=40)))
  told = weather_entries(world, :tonight).filter(entry => entry.text.contains(" wind "))
  start = world.night_in(:tonight).scenes.find_where(scene => scene.air.wind > 12)
  expect told.size <= 1 and told.first()?.quarter == start
  from = world.valley.prevailing_wind.turned(4)
  expect told.all(entry => entry.text.ends_with(" from the {from.title}."))
}

test "a past night's diary has that night's weather" {
  stormy = World.invent(8)
  dry = weather_entries(stormy, :gusty)
  expect dry.size == 1 and dry[0].text.starts_with("A steady wind blows")
}
