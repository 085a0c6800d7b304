import ./festival { well_used }
import ./fire { set_clock, set_wax }
import ./geometry { point }
import ./helpers { let_pass, struck }
import ./spares { Spares }

// These seven set a scene for other files' tests, which can't write a Night's fields.

// Burns the candles in an even wind, while nothing else happens.
pub fn blow(edit night: Night, speed: F64 = 0.0, ticks: Int = 1) {
  even = Wind { heading: point(1.0, 0.0), speed }
  for _ in 0..ticks { night.fire.burn(even) }
}

// Puts the clock forward, and burns nothing.
pub fn skip_to(edit night: Night, tick: Int) { set_clock(edit night.fire, tick) }

// Takes wax from one candle, while no time passes.
pub fn burn_down_to(edit night: Night, owner: Owner, wax: Size) {
  set_wax(edit night.fire, night.candle_id(owner), wax)
}

pub fn put_out(edit night: Night, owner: Owner) { night.fire.pinch(night.candle_id(owner)) }

pub fn lose_spare_candles(edit night: Night) {
  night.lamplighter.spares = Spares { tapers: night.lamplighter.spares.tapers, whole_candles: 0 }
}

pub fn lose_spare_tapers(edit night: Night) { night.lamplighter.spares.tapers = 0 }

pub fn stand_at(edit night: Night, place: Point) {
  night.fire.carry(night.candle_id(:lamplighter), place)
  night.lamplighter.position = place
}

expect clock(0) == "10:00 pm" and clock(3600) == "12:00 am"
expect clock(5550) == "1:05 am" and clock(dawn) == "6:00 am"

test "time stands still until the match is struck" {
  var night = Night(1, :wide)
  let_pass(edit night, 2)
  expect night.phase() == :dusk and night.fire.now == 0
  night.strike_match()
  night.strike_match()
  expect night.phase() == :burning and night.fire.flames.size == 1
}

test "a candle that nobody tends goes out before dawn, and the night ends there" {
  var night = struck(seed: each(1..4))
  let_pass(edit night, night_seconds)
  expect night.phase() == :dark and night.fire.flames[0].death?.tick == night.fire.now
  expect night.seconds() > 45.0 and night.market.coins == 0
}

test "a passing cart leaves a calm pocket in its lee" {
  var night = struck()
  let_pass(edit night, 28)
  lee = night.carts()[0].position + night.wind.heading * 60.0
  expect night.wind.at(lee).length() < 0.25 * night.wind.open_speed_at(lee)
}

test "a night's number gives the same weather and stallholders on both squares" {
  seed = each(1..4)
  var wide = struck(seed: seed), tall = struck(seed: seed, shape: :tall)
  let_pass(edit wide, 30)
  let_pass(edit tall, 30)
  expect wide.weather == tall.weather and wide.market.stalls.size == 3
  expect wide.market.stalls.map(stall => stall.trade)
    == tall.market.stalls.map(stall => stall.trade)
}

test "a night with a kept flame burns from its first tick, with just what it was given" {
  var night = Night(1, :wide, kept: well_used)
  night.strike_match()
  expect night.phase() == :burning and night.fire.flames.size == 1
  expect night.candle_of(:shrine).vigor == 2000 and not night.candle_of(:lamplighter).is_lit()
  expect night.leftovers() == well_used and night.screens.size == 4

  let_pass(edit night, 1)
  expect night.leftovers() == Supplies { ..well_used, shrine_wax: 39 * 60, shrine_wick: 21 * 60 }
}

test "a taper that was kept with no wax is replaced by a spare" {
  var night = Night(1, :wide, kept: Supplies { ..well_used, taper_wax: 0 })
  night.tick()
  expect night.leftovers().taper_wax == 45 * 60 and night.leftovers().spares.tapers == 0
}
