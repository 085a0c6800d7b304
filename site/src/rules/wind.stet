// The wind over the whole square at one instant. Flames and smoke both ask `Wind.at` about it.
import ./geometry { Point, ease, point }

// How fast a gust's front crosses the square. Speeds are in the square's units a second.
const gust_front_speed = 210.0

// The share of the wind that is stopped in the deepest part of a lee.
const deepest_calm = 0.88

// A lee reaches this many times as far as its obstacle is wide.
const lee_length = 2.1

pub type Obstacle =
  // A stall or a cart, which the air has to squeeze past.
  | round(center: Point, radius: F64)
  // A screen, which runs from `center - arm` to `center + arm`.
  | flat(center: Point, arm: Point)

pub data Wind {
  // The unit vector along which it blows in the open.
  heading: Point,
  speed: F64,
  // What the strongest gust adds, as a share of `speed`.
  gustiness: F64 = 0.0,
  // Seconds into the pattern of gusts, as they're felt at `gust_origin`.
  gust_time: F64 = 0.0,
  gust_origin: Point = point(0.0, 0.0),
  obstacles: List<Obstacle> = [],
}

// The air's velocity at a place.
pub fn Wind.at(self, place: Point) -> Point {
  var flow = @heading, exposure = 1.0
  for obstacle in @obstacles {
    match obstacle {
      :round(center, radius) => {
        flow += detour(place - center, radius, @heading)
        exposure *= 1.0 - shelter(place - center, @heading.perpendicular() * radius, @heading)
      }
      :flat(center, arm) => exposure *= 1.0 - shelter(place - center, arm, @heading)
    }
  }

  flow * (@open_speed_at(place) * exposure)
}

// The speed of `at`, as the whole number that a flame is judged by.
pub fn Wind.force_at(self, place: Point) -> Int { @at(place).length().to_int_clamped(0, 1000) }

// The speed that the air would have at a place if the square were empty.
pub fn Wind.open_speed_at(self, place: Point) -> F64 {
  time = @gust_time - (place - @gust_origin).dot(@heading) / gust_front_speed

  // Two waves that never line up the same way twice make gusts of uneven strength.
  swell = 0.65 * (time * 0.61).sin() + 0.35 * (time * 0.97).sin()
  @speed * (1.0 + @gustiness * ease(0.1, 1.0, swell))
}

// How a cylinder bends a steady flow. The air slows before it and hurries round its sides, so two
// of them side by side make a funnel.
fn detour(offset: Point, radius: F64, heading: Point) -> Point {
  span = max(offset.length_squared(), radius * radius)
  (heading - offset * (2.0 * offset.dot(heading) / span)) * (radius * radius / span)
}

// The share of the wind that a barrier stops, at an offset from its middle.
fn shelter(offset: Point, arm: Point, heading: Point) -> F64 {
  half_width = heading.cross(arm)
  if half_width.abs() < 1.0 { return 0.0 }

  // This is -1 straight downwind of one end, and 1 straight downwind of the other.
  across = heading.cross(offset) / half_width
  if across.abs() >= 1.25 { return 0.0 }

  behind = offset.dot(heading) - arm.dot(heading) * across.clamp(-1.0, 1.0)
  reach = 2.0 * half_width.abs() * lee_length
  depth = ease(-8.0, 6.0, behind) * (1.0 - ease(0.3 * reach, reach, behind))
  deepest_calm * depth * (1.0 - ease(0.75, 1.25, across.abs()))
}
