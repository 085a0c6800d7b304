import ./geometry { direction, point }

fn upright(x: F64) -> Screen {
  Screen { center: point(x, 100.0), arm: point(0.0, half_length) }
}

test "a screen is found by any part of it, and the closer of two wins" {
  pair = [upright(100.0), upright(130.0)]
  expect nearest(pair, point(110.0, 150.0), 25.0) == 0
  expect nearest(pair, point(120.0, 50.0), 25.0) == 1
  expect nearest(pair, point(100.0, 180.0), 25.0) is none
}

test "a screen turns square to any wind within half a second" (turn: u8) {
  air = Wind { heading: direction(F64(turn)), speed: 50.0 }
  var screen = upright(0.0)
  for _ in 0..30 { screen.turn_to_face(air) }
  expect screen.arm.dot(air.heading).abs() < 0.1 and screen.arm.length().is_near(half_length, 1e-9)
}

test "a screen can't be put outside the square, or inside a stall" {
  air = Wind {
    heading: point(1.0, 0.0),
    speed: 0.0,
    obstacles: [:round(point(300.0, 300.0), 48.0)],
  }

  var screen = upright(100.0)
  screen.move_to(point(-500.0, 9000.0), air, :wide)
  expect screen.center == point(24.0, 696.0)
  screen.move_to(point(290.0, 300.0), air, :wide)
  expect screen.center == point(240.0, 300.0)
}
