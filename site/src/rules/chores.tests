import ./night { blow, burn_down_to, lose_spare_candles, lose_spare_tapers, put_out, stand_at }
import ./helpers { first_stall, let_pass, struck, visit, with_one_stall_lit }
import ./supplies { Supplies }

test "the taper carries the shrine's flame to a stall" {
  night = with_one_stall_lit()
  expect night.fire.lineage(2).map(id => night.owner_of_flame(id))
    == [first_stall(night), :lamplighter, :shrine]
}

test "the flame goes to a lantern on foot, a stride at a time" {
  var night = struck()
  let_pass(edit night, 2)
  visit(edit night, :shrine)
  stall = first_stall(night)
  night.set_errand(:tend(stall))
  for _ in 0..2 * 60 {
    from = night.lamplighter.position
    night.tick()
    expect distance(night.lamplighter.position, from) < 2.901
  }

  expect night.candle_of(stall).is_lit()
}

test "a dark taper lights nothing" {
  var night = struck()
  let_pass(edit night, 2)
  visit(edit night, first_stall(night))
  expect night.fire.flames.size == 1
}

test "tending trims a long wick, and gives back no wax" {
  var night = struck()
  visit(edit night, :shrine)
  blow(edit night, speed: 0.0, ticks: 60 * 60)
  before = night.candle_of(:shrine)
  night.tend(:shrine)
  expect before.needs_trim() and not night.candle_of(:shrine).needs_trim()
  expect night.candle_of(:shrine).wax == before.wax and night.lamplighter.spares.candles() == 6
}

test "a stub has less than 15% of its wax" {
  shrine = struck().candle_of(:shrine)
  expect is_stub(Candle { ..shrine, wax: 1709 }) and not is_stub(Candle { ..shrine, wax: 1710 })
}

test "a stub is replaced by a spare candle, which descends from it through the taper" {
  var night = struck()
  blow(edit night, speed: 0.0, ticks: 110 * 60)
  visit(edit night, :shrine)
  expect night.lamplighter.spares.candles() == 5 and night.candle_of(:shrine).flame == 2
  expect night.fire.lineage(2) == [2, 1, 0] and night.fire.flames[0].death?.cause == :pinched
}

test "stubs get the fullest spare first, and a part-burned one has just the wax that it had" {
  mixed = Spares { tapers: 4, whole_candles: 1, part_burned: [3000, 6000, 2000] }
  stock = Supplies { ..supplies.fresh, spares: mixed }
  var night = Night(1, :wide, kept: stock), given = List<Size>()
  let_pass(edit night, 2)
  visit(edit night, :shrine)
  owner = each(:shrine, first_stall(night))
  visit(edit night, owner)
  for _ in 0..4 {
    // Until it's a stub, tending leaves it where it is.
    spares = night.lamplighter.spares.candles()
    burn_down_to(edit night, owner, 1710)
    night.tend(owner)
    expect night.lamplighter.spares.candles() == spares

    burn_down_to(edit night, owner, 1709)
    night.tend(owner)
    expect night.candle_of(owner).is_lit() and night.lamplighter.spares.candles() == spares - 1
    given.push(night.candle_of(owner).wax)
  }

  expect given == [11_400, 6000, 3000, 2000] and night.leftovers().spares.part_burned == []
}

test "a stub is left burning if there's no spare, or no taper to light one" {
  var night = struck()
  if each(true, false) {
    lose_spare_candles(edit night)
  } else {
    lose_spare_tapers(edit night)
    visit(edit night, :shrine)
  }

  blow(edit night, speed: 0.0, ticks: 110 * 60)
  visit(edit night, :shrine)
  expect night.candle_of(:shrine).flame == 0
}

test "a spent taper is replaced by a dark one" {
  var night = struck()
  visit(edit night, :shrine)
  blow(edit night, speed: 0.0, ticks: 45 * 60)
  night.tick()
  taper = night.candle_of(:lamplighter)
  expect night.lamplighter.spares.tapers == 3 and taper.fullness() == 1.0 and not taper.is_lit()
}

test "pinching the taper saves its wax, unless it's the last flame" {
  var night = struck()
  visit(edit night, :shrine)
  night.pinch_taper()
  let_pass(edit night, 5)
  expect night.candle_of(:lamplighter).wax == 45 * 60 - 1

  visit(edit night, :shrine)
  put_out(edit night, :shrine)
  night.pinch_taper()
  expect night.candle_of(:lamplighter).is_lit()
}

test "an errand is dropped if its stallholder packs up on the way" {
  var night = struck()
  let_pass(edit night, 35)
  visit(edit night, :shrine)
  visit(edit night, first_stall(night))
  expect night.market.walkouts == 1 and night.fire.flames.size == 2
}

test "a stallholder doesn't wait for a lamplighter on the pitch, who's put beside the stall" {
  var night = struck()
  center = night.shape.pitches()[0].center
  stand_at(edit night, center + point(10.0, 0.0))
  let_pass(edit night, 2)
  expect night.market.stalls.size == 1
  expect distance(night.lamplighter.position, center).is_near(60.0, 0.01)
}

test "a walk ends, wherever it's sent" (x: i16, y: i16) {
  var night = with_one_stall_lit()
  night.set_errand(:walk_to(point(420.0 + F64(x), 120.0 + F64(y))))
  let_pass(edit night, 8)
  expect night.lamplighter.errand == :rest
  expect night.candle_of(:lamplighter).position == night.lamplighter.position
}

test "a carried screen shelters the taper, and stays where it's put down" {
  var night = struck()
  lift_or_drop(edit night)
  expect night.lamplighter.grip == :free

  stand_at(edit night, night.screens[1].center)
  lift_or_drop(edit night)
  night.set_errand(:walk_to(point(600.0, 500.0)))
  let_pass(edit night, 3)
  expect night.wind.force_at(point(600.0, 500.0)) < 10

  lift_or_drop(edit night)
  visit(edit night, :shrine)
  expect distance(night.screens[1].center, point(600.0, 500.0)).is_near(carrying_gap, 3.0)
}
