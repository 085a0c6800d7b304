import ./geometry { point }

pub fn set_clock(edit fire: Fire, tick: Int) { fire.now = tick }

pub fn set_wax(edit fire: Fire, id: Int, wax: Size) { fire.candles[id].wax = wax }

// Three lanterns in a row. Each touches the next, and the match has lit the first.
fn row() -> Fire {
  var fire = Fire()
  for i in 0..3 { _ = fire.add_candle(:lantern, point(22.0 * F64(i), 0.0)) }
  _ = fire.strike_match(0)
  fire
}

fn westerly(speed: F64) -> Wind { Wind { heading: point(1.0, 0.0), speed } }

test "there's only one match, even once its flame is out" {
  var fire = row()
  expect not fire.strike_match(1)
  fire.pinch(0)
  expect not fire.strike_match(0)
  expect fire.living_count() == 0
}

test "a flame passes only from a lit candle to a dark one that it touches" {
  var fire = row()
  expect not fire.pass_flame(0, 2)
  expect not fire.pass_flame(1, 2)
  expect not fire.pass_flame(0, 0)
  expect fire.pass_flame(0, 1)
  expect not fire.pass_flame(1, 0)
  expect fire.pass_flame(1, 2)
  expect fire.lineage(2) == [2, 1, 0]
}

expect are_touching(point(5.0, 5.0), point(18.0, 22.0))
expect not are_touching(point(5.0, 5.0), point(21.0, 21.0))

test "two wicks touch just when they're within 22 of each other, in any direction" (x: u8, y: u8) {
  here = point(F64(x), F64(y))
  for east in -30..=30 {
    for south in -30..=30 {
      there = here + point(F64(east), F64(south))
      expect are_touching(here, there) == (east * east + south * south <= 22 * 22)
      expect are_touching(there, here) == are_touching(here, there)
    }
  }
}

test "a candle that's lit again has a new flame, with its own parent" {
  var fire = row()
  _ = fire.pass_flame(0, 1)
  fire.pinch(0)
  expect fire.pass_flame(1, 0)
  expect fire.candles[0].flame == 2 and fire.lineage(2) == [2, 1, 0]
  expect fire.flames[0].death == Death { tick: 0, cause: :pinched }
}

test "in a gale, only the flame behind the screen survives" {
  var fire = row()
  _ = fire.pass_flame(0, 1)
  gale = Wind { ..westerly(300.0), obstacles: [:flat(point(11.0, 0.0), point(0.0, 50.0))] }
  for _ in 0..600 { fire.burn(gale) }
  expect fire.flames.map(flame => flame.death) == [Death { tick: 67, cause: :blown_out }, none]
}

test "a candle that has burned down can't be lit again, even after a trim" {
  var fire = row()
  taper = fire.add_candle(:taper, point(0.0, 0.0))
  _ = fire.pass_flame(0, taper)
  for _ in 0..2700 { fire.burn(westerly(0.0)) }
  expect fire.flames[1].death == Death { tick: 2700, cause: :burned_down }
  fire.trim(taper)
  expect not fire.pass_flame(0, taper)
}
