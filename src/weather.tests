import ./sample_land { invented_valley, valley_and_weather }

expect clock(0) == "20:00" and clock(bedtime) == "22:00" and clock(17) == "00:15"

test "the night only gets colder" (seed: u32) {
  (_, tonight) = valley_and_weather(seed)
  expect tonight.quarters.map(air => -air.temperature).is_sorted()
}

test "no rain or flood comes before bedtime, so nothing puts the fire out early" (seed: u32) {
  (_, tonight) = valley_and_weather(seed)
  expect tonight.quarters[..bedtime].all(air => air.rain == 0 and air.stream_rise == 0)
}

test "on a still night, the breeze turns from up the valley to down it" {
  land = invented_valley(1)
  still = Weather.new(land, :clear, 100, 20)
  expect still.quarters[0].wind_to == land.downstream.opposite()
  expect still.quarters[2..].all(air => air.wind_to == land.downstream)
}

test "a storm brings the prevailing wind, and the stream crests after the rain" {
  land = invented_valley(1)
  storm = Weather.new(land, :storm, 100, 20)
  expect storm.quarters[20].wind == 66 and storm.quarters[20].wind_to == land.prevailing_wind
  expect storm.quarters.find_max_by(air => air.rain) == 20
  expect storm.quarters.find_max_by(air => air.stream_rise) == 25
}
