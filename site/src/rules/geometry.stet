import vectors

// A place or a velocity in the square, with x pointing east and y pointing south.
pub type Point = vectors.Vec2<F64>

pub fn point(x: F64, y: F64) -> Point { vectors.vec2(x, y) }

pub fn distance(a: Point, b: Point) -> F64 { (a - b).length() }

// How far a place is from the straight stretch between two others. Beyond an end it's exactly the
// distance to that end, so stretches that meet there tie.
pub fn distance_to_stretch(place: Point, from: Point, to: Point) -> F64 {
  along = to - from
  if (place - from).dot(along) <= 0.0 { return distance(place, from) }
  if (place - to).dot(along) >= 0.0 { return distance(place, to) }
  (place - from).cross(along).abs() / along.length()
}

expect [point(-3.0, 4.0), point(5.0, -2.0), point(14.0, 3.0)].map(
  place => distance_to_stretch(place, point(0.0, 0.0), point(10.0, 0.0))
) == [5.0, 2.0, 5.0]

// The unit vector at an angle, in radians clockwise from east.
pub fn direction(angle: F64) -> Point { point(angle.cos(), angle.sin()) }

// Rises smoothly from 0 to 1, as `value` goes from `low` to `high`.
pub fn ease(low: F64, high: F64, value: F64) -> F64 {
  part = ((value - low) / (high - low)).clamp(0.0, 1.0)
  part * part * (3.0 - 2.0 * part)
}

expect ease(2.0, 4.0, 1.0) == 0.0 and ease(2.0, 4.0, 3.0) == 0.5 and ease(2.0, 4.0, 9.0) == 1.0
