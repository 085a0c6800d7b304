import ./geometry { point }

fn lit(kind: Kind) -> Candle {
  Candle { kind, position: point(0.0, 0.0), wax: kind.wax, vigor: full_vigor, flame: 0 }
}

fn ticks_until_out(start: Candle, force: Int) -> Int {
  var candle = start, ticks = 0
  while candle.is_lit() {
    candle = candle.after_tick(force)
    ticks += 1
  }

  ticks
}

test "in still air a taper lasts 45 seconds" { expect ticks_until_out(lit(:taper), 0) == 45 * 60 }

test "after 50 seconds, a wick that's never trimmed burns the other 140 seconds of wax in 70" {
  expect ticks_until_out(lit(:lantern), 0) == 120 * 60
}

test "a stronger wind kills sooner, but never in under a second" {
  expect ticks_until_out(lit(:lantern), 110) == 200
  expect ticks_until_out(lit(:lantern), 120) == 100
  expect ticks_until_out(lit(:lantern), 1000) == 67
}

test "a wind that a trimmed lantern bears puts out a long wick or a taper" {
  expect lit(:lantern).after_tick(100).vigor == full_vigor
  expect ticks_until_out(Candle { ..lit(:lantern), wick: long_wick }, 100) == 80
  expect ticks_until_out(lit(:taper), 100) == 134
}

test "a long wick starts to gutter above 75, a taper above 85, and a trimmed lantern above 100" {
  flames = [Candle { ..lit(:lantern), wick: long_wick }, lit(:taper), lit(:lantern)]
  for (force, losses) in [
    (75, [0, 0, 0]),
    (76, [1, 0, 0]),
    (85, [10, 0, 0]),
    (86, [11, 1, 0]),
    (100, [25, 15, 0]),
    (101, [26, 16, 1]),
  ] {
    expect flames.map(held => full_vigor - held.after_tick(force).vigor) == losses
  }
}

test "a guttering flame recovers in shelter" {
  expect Candle { ..lit(:lantern), vigor: 1 }.after_tick(20).vigor == 15
}
