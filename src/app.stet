// The state of the interface, and what the player can do to it.
import random
import ./valley { Valley }

// The same number always gives the same valley.
pub type ValleyNumber = u32

pub data App { number: ValleyNumber, valley: Frozen<Valley>, shows_heights: Bool = false }

pub fn App.new(number: ValleyNumber) -> App {
  var rng = random.new(number)
  App { number, valley: Frozen.of(Valley.invent(edit rng)) }
}
