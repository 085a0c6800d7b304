// The smoke, which has no motion of its own, and so shows the player the wind.
import random { Rng }
import ./candle
import ./geometry { Point, ease, point }
import ./night { Night }
import ./wind { Wind }

const tick_seconds = 1.0 / F64(candle.ticks_a_second)
const haze_a_tick = 2
const life_ticks = 170
const ticks_a_trail_point = 8
const trail_points = 6

// Haze hangs over the whole square. Soot comes from a long wick, or one that has just gone out.
pub type Source = haze | flame | soot

pub data Wisp {
  source: Source,
  position: Point,
  age: Int = 0,
  // Where it has lately been, with the oldest place first.
  trail: List<Point> = [],
  // The wind that it met in the latest tick.
  velocity: Point = point(0.0, 0.0),
}

// How much of its life is over.
pub fn Wisp.progress(self) -> F64 { F64(@age) / F64(life_ticks) }

pub fn Wisp.opacity(self) -> F64 {
  ease(0.0, 0.1, @progress()) * (1.0 - ease(0.5, 1.0, @progress()))
}

// In one tick, the wind at a wisp's own position has carried it along, and nothing else has.
spec fn has_drifted(was: Wisp, wisp: Wisp, air: Wind) -> Bool {
  identical(wisp.velocity, air.at(was.position))
    and identical(wisp.position, was.position + wisp.velocity * (1.0 / 60.0))
    and wisp.age == was.age + 1
    and wisp.source == was.source
}

fn Wisp.drift(edit self, air: Wind) {
  claim has_drifted(old self, self, air)

  if @age % ticks_a_trail_point == 0 { @trail.push(@position) }
  if @trail.size > trail_points { _ = @trail.remove(0) }
  @velocity = air.at(@position)
  @position += @velocity * tick_seconds
  @age += 1
}

pub type Smoke { pub readonly wisps: List<Wisp> = [], rng: Rng }

pub fn Smoke.new() -> Smoke { Smoke { rng: random.new(0) } }

pub fn Smoke.tick(edit self, night: Night) {
  // Every wisp that isn't too old drifts once, on the wind that the night's flames met.
  spec lasting = (old @wisps).filter(wisp => wisp.age + 1 < life_ticks)
  claim @wisps.size > lasting.size
  claim every at, was in lasting { has_drifted(was, @wisps[at], night.wind) }

  // The rest are new, and there always are some.
  claim every at in lasting.size..@wisps.size { @wisps[at].age == 0 }

  @wisps.retain(wisp => wisp.age + 1 < life_ticks)
  for edit wisp in @wisps { wisp.drift(night.wind) }
  @add_haze(night)
  @add_wick_smoke(night)
}

spec fn only_adds(before: [Wisp], after: [Wisp]) -> Bool {
  before.size <= after.size and every at, wisp in after {
    if at < before.size { identical(wisp, before[at]) } else { wisp.age == 0 }
  }
}

fn Smoke.add_haze(edit self, night: Night) {
  claim only_adds(old @wisps, @wisps) and @wisps.size > old @wisps.size

  for _ in 0..haze_a_tick {
    // It starts a little upwind, or the windward edge would have none.
    anywhere = night.shape.extent().times(point(@rng.float(), @rng.float()))
    @wisps.push(Wisp { source: :haze, position: anywhere - night.wind.heading * night.wind.speed })
  }
}

fn Smoke.add_wick_smoke(edit self, night: Night) {
  claim only_adds(old @wisps, @wisps)

  for flame in night.fire.flames {
    holder = night.fire.candles[flame.candle]
    if flame.death is some(death) and night.fire.now - death.tick > candle.ticks_a_second {
      continue
    }

    is_sooty = flame.death is not none or holder.needs_trim()
    if @rng.chance(if is_sooty { 0.2 } else { 0.08 }) {
      @wisps.push(Wisp { source: if is_sooty { :soot } else { :flame }, position: holder.position })
    }
  }
}
