// One night's weather over the whole valley, a quarter of an hour at a time from 20:00 to 06:00.
// Temperatures are in tenths of a degree Celsius, rain in tenths of a millimetre and wind in km/h.
import random { Rng }
import ./grid { Direction }
import ./valley { Valley }

pub const quarter_count = 40
pub const quarter_minutes = 15
pub type Quarter = Int where 0 <= it < quarter_count

// She sits by the fire until 22:00, and then puts it out and goes to bed.
pub const bedtime = 8

pub fn clock(quarter: Quarter) -> Text {
  minutes = 20 * 60 + quarter * quarter_minutes
  "{(minutes / 60 % 24).zero_pad(2)}:{(minutes % 60).zero_pad(2)}"
}

// Each kind of night at its worst. `flood` is how far the stream rises, in centimetres.
pub table Sky | cloud: Int | dawn: Int | wind: Int | rain: Int | flood: Int | title: Str {
  clear       | 0          | 0         | 0         | 0         | 0          | "A clear, still night"
  showers     | 80         | 60        | 22        | 36        | 60         | "A night of showers"
  storm       | 95         | 70        | 66        | 48        | 125        | "A stormy night"
  gusty       | 25         | 40        | 62        | 0         | 0          | "A dry, windy night"
  thunder     | 30         | 35        | 14        | 0         | 125        | "A cloudburst far upstream"
}

// What she can tell from the sky before dusk.
pub table Sky.sign(self) -> Str {
  :clear   => "There isn't a cloud, and the air is dry and still."
  :showers => "Low grey cloud is gathering, and the air smells damp."
  :storm   => "A dark wall of cloud is building, and the swallows fly low."
  :gusty   => "The air is dry, and lens-shaped clouds stand over the ridge."
  :thunder => "It's fair here, but thunderheads tower far up the valley."
}

// In centimetres. The map's heights call 150 "2", which the lesson on floods says is high enough.
type StreamRise = Int where 0 <= it < 150

pub data Air {
  temperature: Int,
  // Where the wind blows to.
  wind_to: Direction,
  wind: Int,
  rain: Int,
  stream_rise: StreamRise,
}

pub data Weather { sky: Sky, quarters: List<Air> } where quarters.size == quarter_count

// A percentage of the worst that a kind of night can do.
pub type Strength = Int where 0 <= it <= 100

const dusk_temperature = 110
pub const breeze = 6

// Any more than this is a wind, which blows the prevailing way whatever the breeze would do.
pub const light_air = 2 * breeze

// By day the breeze blows up the valley. Soon after sunset it swings round and blows down it.
pub fn breeze_to(valley: Valley, quarter: Quarter) -> Direction {
  valley.downstream.opposite().turned(min(quarter * 2, 4))
}

// Rises to 100 at `peak`, and is 0 from `reach` quarters either side of it.
fn swell(quarter: Quarter, peak: Int, reach: Int) -> Int {
  max(100 - 100 * (quarter - peak).abs() / reach, 0)
}

// `peak` is the quarter in which the wind and the rain are hardest.
pub fn Weather.new(valley: Valley, sky: Sky, strength: Strength, peak: Quarter) -> Weather {
  dawn = sky.dawn + (100 - strength) * 2 / 3
  quarters = List.filled_by(quarter_count, quarter => {
    // A dry wind is already blowing at dusk.
    wind_share = max(swell(quarter, peak, 12), if sky is :gusty { 50 } else { 0 })
    gale = sky.wind * strength * wind_share / 10_000
    remaining = quarter_count - 1 - quarter
    Air {
      temperature: dawn + (dusk_temperature - dawn) * remaining.pow(2) / (quarter_count - 1).pow(2),
      wind_to: if gale > light_air { valley.prevailing_wind } else { breeze_to(valley, quarter) },
      wind: max(gale, breeze),
      rain: sky.rain * strength * swell(quarter, peak, 9) / 10_000,
      stream_rise: sky.flood * strength * swell(quarter, peak + 5, 8) / 10_000,
    }
  })

  Weather { sky, quarters }
}

const full_strength = 100

// The quarter that begins at 01:00.
const middle_of_night = quarter_count / 2

// One kind of night, at the worst that the valley has had it.
pub fn Weather.worst(valley: Valley, sky: Sky) -> Weather {
  Weather.new(valley, sky, full_strength, middle_of_night)
}

pub fn Weather.invent(valley: Valley, edit rng: Rng) -> Weather {
  sky = Sky.all[rng.below(Sky.all.size)]
  strength = rng.between(75, 100)
  Weather.new(valley, sky, strength, rng.between(17, 28))
}
