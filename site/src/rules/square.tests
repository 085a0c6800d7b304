import ./geometry { distance }

test "every lantern is in the square, and clear of every stall" (shape: Shape) {
  for pitch in shape.pitches() {
    expect shape.confine(pitch.lantern) == pitch.lantern
    expect shape.pitches().all(other => distance(pitch.lantern, other.center) > stall_radius + 30.0)
  }
}

test "no cart runs into a stall, a lantern or the shrine" (shape: Shape) {
  for tenths in 0..700 {
    for cart in shape.carts(F64(tenths) / 10.0) {
      expect distance(cart.position, shape.shrine()) > cart_radius + 30.0
      for pitch in shape.pitches() {
        expect distance(cart.position, pitch.center) > cart_radius + stall_radius
        expect distance(cart.position, pitch.lantern) > cart_radius + 20.0
      }
    }
  }
}

test "carts cross one way and then the other, and leave" {
  expect Shape.wide.carts(13.0).is_empty()
  expect Shape.wide.carts(40.0).map(cart => cart.position.x) == [1230.0, 1125.0]
  expect Shape.wide.carts(45.0).map(cart => cart.position.x) == [850.0]
  expect Shape.tall.carts(45.0)
    == [Cart { position: point(458.0, 850.0), heading: point(0.0, -1.0) }]
}
