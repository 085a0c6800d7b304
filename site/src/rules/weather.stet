// How the wind rises and veers through one night.
import math { tau }
import random { Rng }
import ./geometry { Point, direction, ease }
import ./wind { Wind }

pub const night_seconds = 240

// The wind holds its bearing for a spell, and swings to the next over the spell's last seconds.
const spell_seconds = 30
const veer_seconds = 7.0
const warning_seconds = 11.0

const dusk_speed = 48.0
const dawn_speed = 94.0

// A gentle start has this share of the speed for its first seconds, and then rises to the whole.
const gentle_share = 0.5
pub const gentle_seconds = 10
const rising_seconds = 5.0

pub type Weather {
  // The bearing toward which it blows in each spell, in radians clockwise from east.
  bearings: List<F64>,
  // What a festival's later night adds to the speed, before gusts.
  pub readonly added_speed: Int,
  pub readonly starts_gently: Bool,
}

pub fn Weather.new(edit rng: Rng, added_speed: Int = 0, starts_gently: Bool = false) -> Weather {
  var bearing = rng.float() * tau, bearings = List<F64>()
  for _ in 0..night_seconds / spell_seconds {
    bearings.push(bearing)
    swing = 0.9 + 1.1 * rng.float()
    bearing += if rng.chance(0.7) { swing } else { -swing }
  }

  Weather { bearings, added_speed, starts_gently }
}

// The wind that would blow over an empty square.
pub fn Weather.open_wind(self, seconds: F64) -> Wind {
  (spell, left) = @spell_at(seconds)
  held = @bearings[spell]
  next = @bearings.get(spell + 1) else held
  lateness = seconds / F64(night_seconds)
  full_speed = dusk_speed + (dawn_speed - dusk_speed) * lateness + F64(@added_speed)
  Wind {
    heading: direction(next + (held - next) * ease(0.0, veer_seconds, left)),
    speed: full_speed * @share_of_speed(seconds),
    gustiness: 0.5 + 0.2 * lateness,
    gust_time: seconds,
  }
}

fn Weather.share_of_speed(self, seconds: F64) -> F64 {
  if not @starts_gently { return 1.0 }
  risen = ((seconds - F64(gentle_seconds)) / rising_seconds).clamp(0.0, 1.0)
  gentle_share + (1.0 - gentle_share) * risen
}

// The heading that the wind is turning to, from a little before it starts to turn.
pub fn Weather.forecast(self, seconds: F64) -> Point? {
  (spell, left) = @spell_at(seconds)
  if left > warning_seconds { return none }
  direction(try @bearings.get(spell + 1))
}

// Which spell it is, and how many of its seconds are left.
fn Weather.spell_at(self, seconds: F64) -> (Int, F64) {
  spell = (seconds / F64(spell_seconds)).floor().to_int_clamped(0, @bearings.size - 1)
  (spell, F64((spell + 1) * spell_seconds) - seconds)
}

const quarters = [
  "west", "northwest", "north", "northeast", "east", "southeast", "south", "southwest",
]

// Where a wind with this heading comes from.
pub fn quarter(heading: Point) -> Str {
  eighths = (heading.y.atan2(heading.x) / tau * 8.0).round().to_int_clamped(-4, 4)
  quarters[eighths.floor_mod(8)]
}
