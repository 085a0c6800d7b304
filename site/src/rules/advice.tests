import ./night { blow, clock, lose_spare_candles, lose_spare_tapers, put_out, skip_to }
import ./helpers { first_stall, let_pass, struck, visit, with_one_stall_lit }

test "the advice leads a new player to a first lit stall" {
  var night = struck()
  expect advise(night) == :take_light
  let_pass(edit night, 2)
  visit(edit night, :shrine)
  expect advise(night) == :carry_light
  visit(edit night, first_stall(night))
  expect advise(night) == :all_well
}

test "the advice follows a candle through its life" {
  var night = with_one_stall_lit()
  blow(edit night, speed: 0.0, ticks: 60 * 60)
  expect advise(night) == :trim
  blow(edit night, speed: 0.0, ticks: 50 * 60)
  expect advise(night) == :new_candle
  lose_spare_candles(edit night)
  expect advise(night) == :trim
  lose_spare_tapers(edit night)
  expect advise(night) == :no_tapers
  blow(edit night, speed: 200.0, ticks: 1)
  expect advise(night) == :shelter
}

test "the player is told when the taper is the last flame" {
  var night = struck()
  visit(edit night, :shrine)
  put_out(edit night, :shrine)
  expect advise(night) == :last_flame
}

test "all isn't alight once the shrine has burned down with no spare to replace it" {
  var night = with_one_stall_lit()
  blow(edit night, ticks: 110 * 60)
  night.tick()
  for owner in night.lantern_owners()[1..] { visit(edit night, owner) }
  lose_spare_candles(edit night)
  blow(edit night, ticks: 15 * 60)
  expect night.candle_of(:shrine).wax == 0 and night.lit_trades().size == 2
  expect advise(night) == :no_candles
}

test "with no taper left to light a spare, a stub asks for a trim and not for a candle" {
  var night = with_one_stall_lit()
  lose_spare_tapers(edit night)
  blow(edit night, ticks: 110 * 60)
  expect need_of(night, :shrine) == :trim
}

test "a lantern asks for a candle just when a visit gives it one, and a visit meets its need" {
  seconds = each(0..120)
  var night = with_one_stall_lit()
  if each(false, true) { lose_spare_tapers(edit night) }
  if each(false, true) { lose_spare_candles(edit night) }
  if each(false, true) { night.pinch_taper() }
  blow(edit night, ticks: seconds * 60)

  stall = first_stall(night)
  (need, spares) = (need_of(night, stall), night.lamplighter.spares.candles())
  expect need is not none or not night.candle_of(stall).needs_trim()
  visit(edit night, stall)
  expect (need == :new_candle) == (night.lamplighter.spares.candles() < spares)
  expect need_of(night, stall) is not some(:new_candle | :trim)
}

test "from 5 am, a festival's dark shrine comes before even the last flame" {
  var night = struck()
  visit(edit night, :shrine)
  skip_to(edit night, 12_600)
  expect clock(12_600) == "5:00 am" and advise(night, is_festival: true) == advise(night)
  put_out(edit night, :shrine)
  expect advise(night, is_festival: true) == :dark_shrine and advise(night) == :last_flame
  skip_to(edit night, 12_599)
  expect advise(night, is_festival: true) == :last_flame
}
