import ./geometry { distance }
import ./nights { let_pass, with_one_stall_lit }

fn smoke_after(night: Night, ticks: Int) -> Smoke {
  var smoke = Smoke()
  for _ in 0..ticks { smoke.tick(night) }
  smoke
}

test "each wisp moves as fast as the wind that a flame would meet in its place" {
  var night = with_one_stall_lit()
  let_pass(edit night, 20)
  for wisp in smoke_after(night, 100).wisps {
    var alone = Smoke { wisps: [wisp], rng: random.new(0) }
    alone.tick(night)
    speed = distance(alone.wisps[0].position, wisp.position) * 60.0
    expect speed.is_near(F64(night.wind.force_at(wisp.position)) + 0.5, 0.501)
  }
}

test "a wick that goes out gives soot for a moment" {
  var night = with_one_stall_lit()
  expect not smoke_after(night, 60).wisps.any(wisp => wisp.source == :soot)
  night.fire.pinch(night.candle_id(:shrine))
  expect smoke_after(night, 60).wisps.any(wisp => wisp.source == :soot)
  let_pass(edit night, 2)
  expect not smoke_after(night, 60).wisps.any(wisp => wisp.source == :soot)
}

test "smoke doesn't pile up" { expect smoke_after(Night(1, :wide), 500).wisps.size == 340 }
