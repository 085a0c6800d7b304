// One piece of wax with a wick, and what a tick of burning does to it.
import ./geometry { Point }

pub const ticks_a_second = 60
pub const full_vigor = 2000

// After this many ticks of burning, a lantern's wick is long enough to need trimming.
pub const long_wick = 50 * ticks_a_second

const recovery_a_tick = 14

// No wind takes more than this in a tick, so a healthy flame gutters for a second before it dies.
const worst_loss_a_tick = 30

// Wax is measured in the ticks that it lasts under a trimmed wick.
pub table Kind | wax: Size            | bears: Int {
  lantern      | 190 * ticks_a_second | 100
  taper        | 45 * ticks_a_second  | 85
}

// A candle with less than this much of its wax is a stub.
const stub_percent = 15

pub fn Kind.is_stub(self, wax: Size) -> Bool { wax < @wax * stub_percent / 100 }

// A long wick gutters in this much wind.
const long_wick_bears = 75

pub type Vigor = Int where 0 <= it <= full_vigor

pub data Candle {
  kind: Kind,
  position: Point,
  wax: Size,
  // The ticks that it has burned since it was last trimmed.
  wick: Int = 0,
  // How far its flame is from being blown out.
  vigor: Vigor = 0,
  // The number of the flame that's on it now.
  flame: Int? = none,
}

pub fn Candle.is_lit(self) -> Bool { @flame is not none }

pub fn Candle.needs_trim(self) -> Bool { @kind == :lantern and @wick >= long_wick }

// The strongest wind in which it burns steadily.
pub fn Candle.bears(self) -> Int {
  if @needs_trim() { long_wick_bears } else { @kind.bears }
}

// The share of its wax that's left.
pub fn Candle.fullness(self) -> F64 { F64(@wax) / F64(@kind.wax) }

// The claims state these figures for themselves, so that a slip in the code's own would show.
spec fn has_long_wick(held: Candle) -> Bool { held.kind == :lantern and held.wick >= 50 * 60 }

spec fn most_wind_borne(held: Candle) -> Int {
  if held.kind == :taper { 85 } else if has_long_wick(held) { 75 } else { 100 }
}

// The candle after a tick in a wind of this force.
pub fn Candle.after_tick(self, force: Int) -> Candle {
  claim result.kind == @kind and identical(result.position, @position)
  claim result.flame == @flame or result.flame is none
  claim if @flame is none { identical(result, self) }

  // A flame loses as much vigor as the wind is too strong for it, up to 30, and otherwise recovers.
  spec excess = force - most_wind_borne(self)
  claim if @flame is not none {
    result.vigor
      == if excess > 0 { max(0, @vigor - min(excess, 30)) } else { min(2000, @vigor + 14) }
  }

  // It goes out just when it has no vigor or no wax left.
  claim if @flame is not none {
    (result.flame is none) == (result.vigor == 0 or result.wax == 0)
  }

  // Its wick grows until it's long, and then uses wax twice as fast.
  claim if @flame is not none {
    result.wick == min(@wick + 1, 50 * 60)
      and result.wax == max(0, @wax - (if has_long_wick(self) { 2 } else { 1 }))
  }

  if not @is_lit() { return self }

  wax = max(0, @wax - (if @needs_trim() { 2 } else { 1 }))
  vigor = if force > @bears() {
    max(0, @vigor - min(force - @bears(), worst_loss_a_tick))
  } else {
    min(full_vigor, @vigor + recovery_a_tick)
  }

  flame = if wax > 0 and vigor > 0 { @flame } else { none }
  Candle { ..self, wax, vigor, flame, wick: min(@wick, long_wick - 1) + 1 }
}

spec fn is_no_worse(held: Candle, other: Candle) -> Bool {
  held.vigor >= other.vigor and held.wax >= other.wax and (held.is_lit() or not other.is_lit())
}

// The player is never punished for sheltering a flame, or for trimming it.
pub proof fn care_never_harms(held: Candle, sheltered: Int, force: Int) {
  require sheltered <= force
  claim is_no_worse(held.after_tick(sheltered), held.after_tick(force))
  claim is_no_worse(Candle { ..held, wick: 0 }.after_tick(force), held.after_tick(force))
}
