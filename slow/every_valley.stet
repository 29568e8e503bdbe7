// Checks that every valley the game can pick at random has a safe six and a half hours of sleep.
// It takes a few minutes, so run it by hand after a change to the land, the weather or sleep:
//
//     stet build slow/every_valley.stet -o tmp/every_valley && tmp/every_valley
import cores
import /src/app
import /src/camp { Camp }
import /src/grid { squares }
import /src/sleep
import /src/world { ValleyNumber, World }

fn has_good_spot(number: ValleyNumber) -> Bool {
  invented = World.invent(number)
  squares.any(tent => {
    slept = sleep.judge(invented, Camp { tent, fire: none })
    invented.valley.is_land(tent) and slept.is_safe() and slept.minutes() >= 390
  })
}

fn main() -> u8 {
  numbers = List.filled_by(app.last_random_valley, index => u32(index + 1))
  results = cores.map(numbers, number => has_good_spot(number))
  for index, is_good in results {
    if not is_good {
      Console.print("valley {numbers[index]} has nowhere to sleep well")
    }
  }

  Console.print("{results.count(is_good => is_good)} of {numbers.size} valleys have a good spot")
  if results.has(false) { 1 } else { 0 }
}
