import ./geometry { distance }
import ./night { put_out }
import ./helpers { let_pass, with_one_stall_lit }

fn smoke_after(night: Night, ticks: Int) -> Smoke {
  var smoke = Smoke()
  for _ in 0..ticks { smoke.tick(night) }
  smoke
}

test "each wisp moves as fast as the wind that a flame would meet in its place" {
  var night = with_one_stall_lit()
  let_pass(edit night, 20)
  for wisp in smoke_after(night, 100).wisps {
    var alone = Smoke { wisps: [wisp], rng: random.new(0) }
    alone.tick(night)
    speed = distance(alone.wisps[0].position, wisp.position) * 60.0
    expect speed.is_near(F64(night.wind.force_at(wisp.position)) + 0.5, 0.501)
  }
}

test "each wisp goes the way that the wind does in its place, even where a stall bends it" {
  var night = with_one_stall_lit(), bent = 0
  let_pass(edit night, 20)
  for wisp in smoke_after(night, 100).wisps {
    var alone = Smoke { wisps: [wisp], rng: random.new(0) }
    alone.tick(night)
    way = (alone.wisps[0].position - wisp.position).normalize_or_zero()
    expect distance(way, night.wind.at(wisp.position).normalize_or_zero()) < 1e-6
    if distance(way, night.wind.heading) > 0.1 { bent += 1 }
  }

  expect bent > 10
}

test "a wisp's trail is the way that it came" {
  night = Night(1, :wide)
  var smoke = smoke_after(night, 1), path = List<Point>()
  for _ in 0..60 {
    path.push(smoke.wisps[0].position)
    smoke.tick(night)
  }

  expect smoke.wisps[0].trail == [16, 24, 32, 40, 48, 56].map(age => path[age])
}

test "each flame's smoke starts at its own wick, and a dark lantern has none" {
  var night = with_one_stall_lit(), smoke = Smoke(), starts = List<Point>()
  let_pass(edit night, 15)
  for _ in 0..200 {
    smoke.tick(night)
    fresh = smoke.wisps.filter(wisp => wisp.age == 0 and wisp.source != :haze)
    starts.extend(fresh.map(wisp => wisp.position))
  }

  wicks = night.fire.candles.filter(held => held.is_lit()).map(held => held.position)
  expect wicks.size == 3 and night.fire.candles.size == 4
  expect starts.all(start => wicks.has(start)) and wicks.all(wick => starts.has(wick))
}

test "a wick that goes out gives soot for a moment" {
  var night = with_one_stall_lit()
  expect not smoke_after(night, 60).wisps.any(wisp => wisp.source == :soot)
  put_out(edit night, :shrine)
  expect smoke_after(night, 60).wisps.any(wisp => wisp.source == :soot)
  let_pass(edit night, 2)
  expect not smoke_after(night, 60).wisps.any(wisp => wisp.source == :soot)
}

test "smoke doesn't pile up" { expect smoke_after(Night(1, :wide), 500).wisps.size == 340 }
