import ./square { Shape }

fn market_with(pitch_count: Int) -> Market {
  var rng = random.new(1)
  Market(Shape.wide.pitches()[..pitch_count], edit rng)
}

fn run(edit market: Market, ticks: Int, lit: [Trade]) {
  for _ in 0..ticks { _ = market.do_business(lit) }
}

test "stallholders arrive 13 seconds apart, until the pitches are full" {
  var market = market_with(3), arrivals = List<Int>()
  for tick in 0..6000 {
    if market.admit(tick) is not none { arrivals.push(tick / 60) }
  }

  expect arrivals == [1, 14, 27]
  expect Set.of(market.stalls.map(stall => stall.trade)).size == 3
}

test "only a lit stall pays, a coin for every three seconds" {
  var market = market_with(2)
  _ = market.admit(60)
  _ = market.admit(6000)
  lit = market.stalls[0].trade
  run(edit market, 11 * 60, [lit])
  expect market.coins == 3
}

test "a stallholder leaves after 35 seconds of dark, and another takes the pitch" {
  var market = market_with(1)
  first = market.admit(60) else panic("nobody came")
  run(edit market, 35 * 60 - 1, [])
  expect market.admit(6000) is none
  expect market.do_business([]).map(stall => stall.trade) == [first.trade]
  expect market.stalls.is_empty() and market.walkouts == 1
  expect market.admit(6000) is some(next)
    and next.pitch == first.pitch
    and next.trade != first.trade
}

test "light restores patience twice as fast as the dark wears it" {
  var market = market_with(1)
  stall = market.admit(60) else panic("nobody came")
  run(edit market, 600, [])
  run(edit market, 100, [stall.trade])
  expect market.stalls[0].patience == full_patience - 400
}
