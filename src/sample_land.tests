// The land and the weather that a seed gives, with none of the nights run.
import random
import ./valley { Valley }
import ./weather { Weather }

pub fn invented_valley(seed: u32) -> Valley {
  var rng = random.new(seed)
  Valley.invent(edit rng)
}

pub fn valley_and_weather(seed: u32) -> (Valley, Weather) {
  var rng = random.new(seed)
  land = Valley.invent(edit rng)
  tonight = Weather.invent(land, edit rng)
  (land, tonight)
}
