import ./nights { let_pass, struck }

expect clock(0) == "10:00 pm" and clock(3600) == "12:00 am"
expect clock(5550) == "1:05 am" and clock(dawn) == "6:00 am"

test "time stands still until the match is struck" {
  var night = Night(1, :wide)
  let_pass(edit night, 2)
  expect night.phase() == :dusk and night.fire.now == 0
  night.strike_match()
  night.strike_match()
  expect night.phase() == :burning and night.fire.flames.size == 1
}

test "a candle that nobody tends goes out before dawn, and the night ends there" {
  var night = struck(seed: each(1..4))
  let_pass(edit night, night_seconds)
  expect night.phase() == :dark and night.fire.flames[0].death?.tick == night.fire.now
  expect night.seconds() > 45.0 and night.market.coins == 0
}

test "a passing cart leaves a calm pocket in its lee" {
  var night = struck()
  let_pass(edit night, 28)
  lee = night.carts()[0].position + night.wind.heading * 60.0
  expect night.wind.at(lee).length() < 0.25 * night.wind.open_speed_at(lee)
}
