// The tapers and candles that haven't been set out. A night begins with some, and uses them up.
import ./candle { Kind }

pub type CandleWax = Int where 0 < it <= Kind.lantern.wax

pub data Spares {
  tapers: Size,
  whole_candles: Size,
  // The wax in each of the other candles, which have been in the shrine.
  part_burned: List<CandleWax> = [],
}

pub fn Spares.candles(self) -> Int { @whole_candles + @part_burned.size }

pub spec fn Spares.wax(self) -> Int {
  @tapers * Kind.taper.wax + @whole_candles * Kind.lantern.wax + @part_burned.sum(wax => Int(wax))
}

// Takes the fullest candle, and returns its wax.
pub fn Spares.take_fullest(edit self) -> CandleWax {
  proved require @candles() > 0
  claim @tapers == old @tapers and @candles() == old @candles() - 1
  claim @wax() == old @wax() - result
  claim if old @whole_candles > 0 {
    result == Kind.lantern.wax and @part_burned == old @part_burned
  } else {
    (old @part_burned).has(result) and every wax in old @part_burned { wax <= result }
  }

  if @whole_candles > 0 {
    @whole_candles -= 1
    return Kind.lantern.wax
  }

  @part_burned.sort()
  @part_burned.pop() else panic("every candle is part burned, and there is one")
}
