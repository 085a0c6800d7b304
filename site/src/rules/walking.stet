// How the lamplighter and the screens get round the stalls and carts.
import ./geometry { Point, distance, point }
import ./wind { Obstacle }

const elbow_room = 12.0

// The place itself, or if that's inside a stall or a cart, the nearest spot beside it.
pub fn beside(obstacles: [Obstacle], place: Point) -> Point {
  var spot = place
  for obstacle in obstacles {
    :round(center, radius) = obstacle else continue
    if distance(spot, center) < radius + elbow_room {
      outward = (spot - center).normalize() else point(0.0, 1.0)
      spot = center + outward * (radius + elbow_room)
    }
  }

  spot
}

// One stride toward a goal, which follows the edge of whatever is in the way.
pub fn step(from: Point, goal: Point, stride: F64, obstacles: [Obstacle]) -> Point {
  if distance(from, goal) <= stride { return beside(obstacles, goal) }

  ahead = (goal - from).normalize_or_zero()
  for obstacle in obstacles {
    :round(center, radius) = obstacle else continue
    if distance(from + ahead * stride, center) < radius + elbow_room {
      edge = (from - center).normalize_or_zero().perpendicular()
      return beside(obstacles, from + edge * stride.copysign(edge.dot(ahead)))
    }
  }

  from + ahead * stride
}
