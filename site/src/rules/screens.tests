import ./geometry { direction, point }
import ./square { cart_radius, stall_radius }

fn upright(x: F64) -> Screen {
  Screen { center: point(x, 100.0), arm: point(0.0, half_length) }
}

test "a screen is found by any part of it, and the closer of two wins" {
  pair = [upright(100.0), upright(130.0)]
  expect nearest(pair, point(110.0, 150.0), 25.0) == 0
  expect nearest(pair, point(120.0, 50.0), 25.0) == 1
  expect nearest(pair, point(100.0, 180.0), 25.0) is none
}

test "a screen turns square to any wind within half a second" (turn: u8) {
  air = Wind { heading: direction(F64(turn)), speed: 50.0 }
  var screen = upright(0.0)
  for _ in 0..30 { screen.turn_to_face(air) }
  expect screen.arm.dot(air.heading).abs() < 0.1 and screen.arm.length().is_near(half_length, 1e-9)
}

test "a screen can't be put outside the square, or inside a stall" {
  air = Wind {
    heading: point(1.0, 0.0),
    speed: 0.0,
    obstacles: [:round(point(300.0, 300.0), 48.0)],
  }

  var screen = upright(100.0)
  screen.move_to(point(-500.0, 9000.0), air, :wide)
  expect screen.center == point(24.0, 696.0)
  screen.move_to(point(290.0, 300.0), air, :wide)
  expect screen.center == point(240.0, 300.0)
}

test "buying screens doesn't move the first four" (shape: Shape, count: ScreenCount) {
  expect at_dusk(shape, count).size == count and at_dusk(shape, count)[..4] == at_dusk(shape, 4)
  expect at_dusk(shape, 4).map(screen => screen.center)
    == [340.0, 430.0, 770.0, 860.0].map(along => shape.place(along, 366.0))
}

test "a bought screen starts clear of the pitches, the lanterns, the lanes and the other screens" {
  shape = each(Shape.wide, Shape.tall)
  all = at_dusk(shape, 6)
  bought = all[each(4, 5)]
  for end in [bought.center - bought.arm, bought.center + bought.arm] {
    expect shape.confine(end) == end
  }

  expect all.count(other => bought.distance_to(other.center) < 2.0 * half_length) == 1
  expect bought.distance_to(shape.shrine()) > 100.0
  for pitch in shape.pitches() {
    expect bought.distance_to(pitch.center) > stall_radius + 40.0
    expect bought.distance_to(pitch.lantern) > 100.0
  }

  for tenths in 0..700 {
    for cart in shape.carts(F64(tenths) / 10.0) {
      expect bought.distance_to(cart.position) > cart_radius + 20.0
    }
  }
}
