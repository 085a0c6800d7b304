const stall: [Obstacle] = [:round(point(0.0, 0.0), 48.0)]

expect beside(stall, point(10.0, 0.0)) == point(60.0, 0.0)
expect beside(stall, point(0.0, 0.0)) == point(0.0, 60.0)
expect beside(stall, point(70.0, 0.0)) == point(70.0, 0.0)

test "a walk goes round a stall and arrives, even when it meets it head on" {
  goal = point(100.0, F64(each(-5..6)) * 10.0)
  var walker = point(-100.0, 0.0)
  for _ in 0..100 {
    next = step(walker, goal, 3.0, stall)
    expect distance(next, walker) < 3.01 and next.length() > 59.99
    walker = next
  }

  expect walker == goal
}
