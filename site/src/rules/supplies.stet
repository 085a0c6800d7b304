// What a night begins with, which in a festival is what the last one left and the morning added.
import json { Json }
import ./candle { Kind }

pub type ScreenCount = Int where 4 <= it <= 6

pub data Supplies {
  shrine_wax: Size,
  shrine_wick: Int,
  taper_wax: Size,
  spare_tapers: Size,
  spare_candles: Size,
  screens: ScreenCount,
} where shrine_wax <= Kind.lantern.wax and taper_wax <= Kind.taper.wax

pub Supplies is Json

// These go with the match.
pub const fresh = Supplies {
  shrine_wax: Kind.lantern.wax,
  shrine_wick: 0,
  taper_wax: Kind.taper.wax,
  spare_tapers: 4,
  spare_candles: 6,
  screens: 4,
}

pub spec fn Supplies.wax(self) -> Int {
  @shrine_wax + @taper_wax + @spare_tapers * Kind.taper.wax + @spare_candles * Kind.lantern.wax
}
