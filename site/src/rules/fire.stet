// Every candle in the square, and every flame that has burned tonight. Other files can read a Fire
// but only change it by the methods here, so its claims hold for the whole page.
import json { Json }
import ./candle { Candle, Kind, full_vigor }
import ./geometry { Point }
import ./wind { Wind }

// Two wicks touch when they're no further apart than this.
pub const reach = 22.0

// Only in a festival does the dawn end a flame.
pub type Cause = blown_out | burned_down | pinched | dawn
pub data Death { tick: Int, cause: Cause }

// A flame lasts from being lit until it goes out. Lighting its candle again makes a new one.
// Candles and flames are known by their positions in a Fire's lists.
pub data Flame { candle: Int, parent: Int?, born: Int, death: Death? = none }

pub Cause is Json
pub Death is Json
pub Flame is Json

pub type Fire {
  pub readonly candles: List<Candle> = [],
  pub readonly flames: List<Flame> = [],
  pub readonly now: Int = 0,
}
  claim is_one_family(@flames)
  claim @now >= 0 and every flame in @flames {
    0 <= flame.born <= (flame.death?.tick else @now) <= @now and 0 <= flame.candle < @candles.size
  }
  // The flames that haven't died are exactly those on the candles, and each has wax to burn.
  claim every id, flame in @flames {
    (flame.death is none) == (@candles[flame.candle].flame == id)
  }
  claim every at, held in @candles {
    if held.flame is some(id) {
      0 <= id < @flames.size and @flames[id].candle == at and held.wax > 0
    }
  }
  claim every held in @candles { held.wax <= held.kind.wax }
  claim every method { no_wax_returns(old @candles, @candles) }
  claim every method except [add_candle, burn] { @wax() == old @wax() }
  claim every method { keeps_history(old @flames, @flames) }
  claim every method { is_dated(old @flames, @flames, @now) }
  claim every method { spreads_by_touch(old @candles, old @flames, @flames) }
  claim every method { lanterns_stay(old @candles, @candles) }
  // A flame touches its parent's candle from its birth until something is carried away.
  claim every method except [strike_match, carry] {
    every id in 0..@flames.size {
      if id >= old @flames.size or (old self).touches_its_parent(id) { @touches_its_parent(id) }
    }
  }

// The first flame has no parent. Every other has an older one, which was alive at its birth.
pub spec fn is_one_family(flames: [Flame]) -> Bool {
  every id, flame in flames {
    match flame.parent {
      none => id == 0
      some(parent) => 0 <= parent < id and was_alive(flames[parent], flame.born)
    }
  }
}

spec fn was_alive(flame: Flame, tick: Int) -> Bool {
  flame.born <= tick and (if flame.death is some(death) { tick <= death.tick } else { true })
}

pub spec fn no_wax_returns(before: [Candle], after: [Candle]) -> Bool {
  before.size <= after.size and every id in 0..before.size { after[id].wax <= before[id].wax }
}

// Only a taper can move, and a lantern never turns into one.
pub spec fn lanterns_stay(before: [Candle], after: [Candle]) -> Bool {
  before.size <= after.size and every id, was in before {
    after[id].kind == was.kind
      and (was.kind == :taper or identical(after[id].position, was.position))
  }
}

// No flame is forgotten or given another parent, and none that has died comes back.
pub spec fn keeps_history(before: [Flame], after: [Flame]) -> Bool {
  before.size <= after.size and every id, was in before {
    after[id] == Flame { ..was, death: after[id].death } and (was.death is none or after[id] == was)
  }
}

// Each new birth and death is recorded at the time when it happens.
spec fn is_dated(before: [Flame], after: [Flame], now: Int) -> Bool {
  every id, flame in after {
    was_dead = id < before.size and before[id].death is not none
    (id < before.size or flame.born == now)
      and (was_dead or flame.death is none or flame.death?.tick == now)
  }
}

// Each new flame but the match's has a parent that was burning, on a candle that touched its own.
spec fn spreads_by_touch(candles: [Candle], before: [Flame], after: [Flame]) -> Bool {
  every id in max(1, before.size)..after.size {
    any source in candles {
      source.flame is not none
        and source.flame == after[id].parent
        and 0 <= after[id].candle < candles.size
        and are_touching(source.position, candles[after[id].candle].position)
    }
  }
}

pub fn are_touching(a: Point, b: Point) -> Bool { geometry.distance(a, b) <= reach }

// Sets out dark candles, which may have burned on an earlier night. With `has_kept_flame`, the
// first is still burning, and its flame stands in the match's place, as the parent of all that
// follow.
pub fn Fire.new(take candles: List<Candle> = [], has_kept_flame: Bool = false) -> Fire {
  proved require every held in candles { not held.is_lit() and held.wax <= held.kind.wax }
  proved require if has_kept_flame { candles.size > 0 and candles[0].wax > 0 }

  var flames = List<Flame>()
  if has_kept_flame {
    kindle(edit candles[0], edit flames, Flame { candle: 0, parent: none, born: 0 })
  }

  Fire { candles, flames }
}

pub fn Fire.living_count(self) -> Int { @candles.count(held => held.is_lit()) }

pub spec fn Fire.touches_its_parent(self, id: Int) -> Bool {
  opaque
  0 <= id < @flames.size
    and @flames[id].parent is some(parent)
    and are_touching(
      @candles[@flames[parent].candle].position,
      @candles[@flames[id].candle].position,
    )
}

// This is about the flames that have been lit since there were `from` of them.
pub spec fn Fire.all_touch_their_parents(self, from: Size) -> Bool {
  every id in from..@flames.size { @touches_its_parent(id) }
}

pub spec fn Fire.wax(self) -> Int { @candles.sum(held => Int(held.wax)) }

// Sets out an unlit candle, which is whole unless its wax is given, and returns its number.
pub fn Fire.add_candle(edit self, kind: Kind, position: Point, wax: Size? = none) -> Int {
  proved require (wax else 0) <= kind.wax
  claim @wax() == old @wax() + (wax else kind.wax)

  @candles.push(Candle { kind, position, wax: wax else kind.wax })
  @candles.size - 1
}

// Lights a candle with the match, and returns whether it caught.
pub fn Fire.strike_match(edit self, id: Int) -> Bool {
  require 0 <= id < @candles.size
  claim result == (old @flames.is_empty() and old @candles[id].wax > 0)
  claim if result { @candles[id].flame == 0 } else { identical(self, old self) }

  if not @flames.is_empty() or @candles[id].wax == 0 { return false }
  kindle(edit @candles[id], edit @flames, Flame { candle: id, parent: none, born: @now })
  true
}

// Lights one candle from another, and returns whether it caught.
pub fn Fire.pass_flame(edit self, from: Int, to: Int) -> Bool {
  require 0 <= from < @candles.size, 0 <= to < @candles.size
  spec giver = old @candles[from]
  spec taker = old @candles[to]
  claim result
    == (giver.is_lit()
      and not taker.is_lit()
      and taker.wax > 0
      and are_touching(giver.position, taker.position))
  claim if result {
    @candles[to].flame is some(child) and @flames[child].parent == giver.flame
  }

  claim if not result { identical(self, old self) }

  parent = @candles[from].flame else return false
  if @candles[to].is_lit() or @candles[to].wax == 0 { return false }
  if not are_touching(@candles[from].position, @candles[to].position) { return false }
  kindle(edit @candles[to], edit @flames, Flame { candle: to, parent, born: @now })
  true
}

// Moves a taper, with any flame that's on it.
pub fn Fire.carry(edit self, id: Int, position: Point) {
  proved require 0 <= id < @candles.size and @candles[id].kind == :taper

  @candles[id].position = position
}

pub fn Fire.trim(edit self, id: Int) { @candles[id].wick = 0 }

// Puts out a candle on purpose, which saves the rest of its wax.
pub fn Fire.pinch(edit self, id: Int) {
  claim if old @candles[id].flame is some(pinched) { @flames[pinched].death?.cause == :pinched }

  flame = @candles[id].flame else return
  @flames[flame].death = Death { tick: @now, cause: :pinched }
  @candles[id].flame = none
}

// Lets one tick pass.
pub fn Fire.burn(edit self, air: Wind) {
  // What becomes of a candle depends on the wind at its own position, and nowhere else.
  claim @candles.size == old @candles.size
  claim every id, was in old @candles {
    identical(@candles[id], was.after_tick(air.force_at(was.position)))
  }

  claim @flames.size == old @flames.size and @now == old @now + 1
  claim @wax() <= old @wax() - old @living_count()

  // A flame that dies with wax left was blown out, and any other burned down.
  claim every id, flame in @flames {
    if flame.death is some(death) and old @flames[id].death is none {
      death.cause == if @candles[flame.candle].wax > 0 { :blown_out } else { :burned_down }
    }
  }

  @now += 1
  for id in 0..@candles.size {
    flame = @candles[id].flame else continue
    burned = @candles[id].after_tick(air.force_at(@candles[id].position))
    if not burned.is_lit() {
      cause: Cause = if burned.wax == 0 { :burned_down } else { :blown_out }
      @flames[flame].death = Death { tick: @now, cause }
    }

    @candles[id] = burned
  }
}

fn kindle(edit holder: Candle, edit flames: List<Flame>, flame: Flame) {
  holder.flame = flames.size
  holder.vigor = full_vigor
  flames.push(flame)
}

pub fn Fire.lineage(self, id: Int) -> List<Int> { lineage(@flames, id) }

// A flame, its parent, and so on back to the match.
pub fn lineage(flames: [Flame], id: Int) -> List<Int> {
  proved require is_one_family(flames)
  require 0 <= id < flames.size
  claim result.first() == id and result.last() == 0
  claim every member in result { 0 <= member < flames.size }
  claim every at in 1..result.size { flames[result[at - 1]].parent == result[at] }

  var line: List<Int> = [id], eldest = id
  while flames[eldest].parent is some(parent) {
    eldest = parent
    line.push(parent)
  }

  line
}
