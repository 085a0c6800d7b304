// One piece of wax with a wick, and what a tick of burning does to it.
import ./geometry { Point }

pub const ticks_a_second = 60
pub const full_vigor = 2000

// After this many ticks of burning, a lantern's wick is long enough to need trimming.
pub const long_wick = 50 * ticks_a_second

const recovery_a_tick = 14

// No wind takes more than this in a tick, so a healthy flame gutters for a second before it dies.
const worst_loss_a_tick = 30

// Wax is measured in the ticks that it lasts under a trimmed wick.
pub table Kind | wax: Size            | bears: Int {
  lantern      | 190 * ticks_a_second | 100
  taper        | 45 * ticks_a_second  | 85
}

// A long wick gutters in this much wind.
const long_wick_bears = 75

pub type Vigor = Int where 0 <= it <= full_vigor

pub data Candle {
  kind: Kind,
  position: Point,
  wax: Size,
  // The ticks that it has burned since it was last trimmed.
  wick: Int = 0,
  // How far its flame is from being blown out.
  vigor: Vigor = 0,
  // The number of the flame that's on it now.
  flame: Int? = none,
}

pub fn Candle.is_lit(self) -> Bool { @flame is not none }

pub fn Candle.needs_trim(self) -> Bool { @kind == :lantern and @wick >= long_wick }

// The strongest wind in which it burns steadily.
pub fn Candle.bears(self) -> Int {
  if @needs_trim() { long_wick_bears } else { @kind.bears }
}

// The share of its wax that's left.
pub fn Candle.fullness(self) -> F64 { F64(@wax) / F64(@kind.wax) }

// The candle after a tick in a wind of this force.
pub fn Candle.after_tick(self, force: Int) -> Candle {
  claim result.kind == @kind and identical(result.position, @position)
  claim result.flame == @flame or result.flame is none

  // Only a flame uses wax, and it always does.
  claim if @flame is none { identical(result, self) }
  claim result.wax <= @wax
  claim if @flame is not none and @wax > 0 { result.wax < @wax }
  claim if result.flame is not none { result.wax > 0 }

  // A breeze never harms a flame that has wax, and a gale never spares one.
  claim if force <= 75 and @wax > 2 { result.flame == @flame and result.vigor >= @vigor }
  claim if force > 100 { result.flame is none or result.vigor < @vigor }

  // No flame dies without guttering first.
  claim if @vigor > 30 and @wax > 2 { result.flame == @flame }

  if not @is_lit() { return self }

  wax = max(0, @wax - (if @needs_trim() { 2 } else { 1 }))
  vigor = if force > @bears() {
    max(0, @vigor - min(force - @bears(), worst_loss_a_tick))
  } else {
    min(full_vigor, @vigor + recovery_a_tick)
  }

  flame = if wax > 0 and vigor > 0 { @flame } else { none }
  Candle { ..self, wax, vigor, flame, wick: min(@wick, long_wick - 1) + 1 }
}
