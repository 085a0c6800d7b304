import ./square { Shape, cart_radius, stall_radius }

const stall: [Obstacle] = [:round(point(0.0, 0.0), 48.0)]

expect beside(stall, point(10.0, 0.0)) == point(60.0, 0.0)
expect beside(stall, point(0.0, 0.0)) == point(0.0, 60.0)
expect beside(stall, point(70.0, 0.0)) == point(70.0, 0.0)

test "a walk goes round a stall and arrives, even when it meets it head on" {
  goal = point(100.0, F64(each(-5..6)) * 10.0)
  var walker = point(-100.0, 0.0)
  for _ in 0..100 {
    next = step(walker, goal, 3.0, stall)
    expect distance(next, walker) < 3.01 and next.length() > 59.99
    walker = next
  }

  expect walker == goal
}

test "in a full market with carts passing, each lantern is under 7 seconds from any other" (
  shape: Shape,
  start: u8,
  from: u8,
) {
  pitches = shape.pitches()
  lanterns = pitches.map(pitch => pitch.lantern) + [shape.shrine()]
  stalls = pitches.map(pitch => Obstacle.round(pitch.center, stall_radius))
  for goal in lanterns {
    var walker = lanterns[Int(from) % lanterns.size]
    for tick in 0..7 * 60 {
      carts = shape.carts(F64(start) + F64(tick) / 60.0)
        .map(cart => Obstacle.round(cart.position, cart_radius))
      next = step(walker, goal, 2.9, stalls + carts)

      // A cart's shove adds less than 1 to a stride.
      expect distance(next, walker) < 3.9
      walker = next
    }

    expect walker == goal
  }
}
