// What a night begins with, which in a festival is what the last one left and the morning added.
import json { Json }
import ./candle { Kind }

pub type ScreenCount = Int where 4 <= it <= 6

pub type CandleWax = Int where 0 < it <= Kind.lantern.wax

pub data Supplies {
  shrine_wax: Size,
  shrine_wick: Int,
  taper_wax: Size,
  spare_tapers: Size,
  spare_candles: Size,
  // The wax in each of those spare candles that has been in the shrine. The rest are whole.
  part_burned: List<CandleWax> = [],
  screens: ScreenCount,
}
  where shrine_wax <= Kind.lantern.wax
    and taper_wax <= Kind.taper.wax
    and part_burned.size <= spare_candles

pub Supplies is Json

// These go with the match.
pub const fresh = Supplies {
  shrine_wax: Kind.lantern.wax,
  shrine_wick: 0,
  taper_wax: Kind.taper.wax,
  spare_tapers: 4,
  spare_candles: 6,
  screens: 4,
}

pub spec fn Supplies.wax(self) -> Int {
  @shrine_wax
    + @taper_wax
    + @spare_tapers * Kind.taper.wax
    + spare_wax(@spare_candles, @part_burned)
}

pub spec fn spare_wax(spare_candles: Size, part_burned: [CandleWax]) -> Int {
  (spare_candles - part_burned.size) * Kind.lantern.wax + part_burned.sum(wax => Int(wax))
}

// Takes the fullest of some spare candles, and returns its wax.
pub fn take_fullest(edit spare_candles: Size, edit part_burned: List<CandleWax>) -> CandleWax {
  proved require spare_candles > 0 and part_burned.size <= spare_candles
  claim spare_candles == old spare_candles - 1 and part_burned.size <= spare_candles
  claim spare_wax(spare_candles, part_burned) == old spare_wax(spare_candles, part_burned) - result
  claim if old spare_candles > old part_burned.size {
    result == Kind.lantern.wax and part_burned == old part_burned
  } else {
    (old part_burned).has(result) and every wax in old part_burned { wax <= result }
  }

  spare_candles -= 1
  if spare_candles >= part_burned.size { return Kind.lantern.wax }
  part_burned.sort()
  part_burned.pop() else panic("every spare is part burned, and there is one")
}

// A spare will do for the shrine unless it has less wax than the candle that's there.
pub fn Supplies.has_spare_for_shrine(self) -> Bool {
  @spare_candles > @part_burned.size or @part_burned.any(wax => wax >= @shrine_wax)
}

// Puts the fullest spare in the shrine. The one that comes out is a spare, unless it's a stub.
pub fn Supplies.with_shrine_changed(take self) -> Supplies {
  proved require @has_spare_for_shrine()

  var spare_candles = @spare_candles, part_burned = @part_burned
  shrine_wax = take_fullest(edit spare_candles, edit part_burned)
  if not Kind.lantern.is_stub(@shrine_wax) {
    spare_candles += 1
    part_burned.push(@shrine_wax)
  }

  Supplies { ..self, shrine_wax, shrine_wick: 0, spare_candles, part_burned }
}
