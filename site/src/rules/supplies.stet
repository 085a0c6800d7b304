// What a night begins with, which in a festival is what the last one left and the morning added.
import ./candle { Kind }
import ./spares { CandleWax, Spares }

pub type ScreenCount = Int where 4 <= it <= 6

pub data Supplies {
  shrine_wax: Size,
  shrine_wick: Int,
  taper_wax: Size,
  spares: Spares,
  screens: ScreenCount,
} where shrine_wax <= Kind.lantern.wax and taper_wax <= Kind.taper.wax

// These go with the match.
pub const fresh = Supplies {
  shrine_wax: Kind.lantern.wax,
  shrine_wick: 0,
  taper_wax: Kind.taper.wax,
  spares: Spares { tapers: 4, whole_candles: 6 },
  screens: 4,
}

pub spec fn Supplies.wax(self) -> Int { @shrine_wax + @taper_wax + @spares.wax() }

// A spare will do for the shrine unless it has less wax than the candle that's there.
pub fn Supplies.has_spare_for_shrine(self) -> Bool {
  @spares.whole_candles > 0 or @spares.part_burned.any(wax => wax >= @shrine_wax)
}

// Puts the fullest spare in the shrine. The one that comes out is a spare, unless it's a stub.
pub fn Supplies.with_shrine_changed(take self) -> Supplies {
  proved require @has_spare_for_shrine()

  var left = @spares
  shrine_wax = left.take_fullest()
  if not Kind.lantern.is_stub(@shrine_wax) { left.part_burned.push(@shrine_wax) }
  Supplies { ..self, shrine_wax, shrine_wick: 0, spares: left }
}

// Supplies as a save has them. Its count of spare candles includes the part-burned ones, which the
// oldest saves don't list.
pub data SavedSupplies {
  shrine_wax: Size,
  shrine_wick: Int,
  taper_wax: Size,
  spare_tapers: Size,
  spare_candles: Size,
  part_burned: List<CandleWax> = [],
  screens: ScreenCount,
}
  where shrine_wax <= Kind.lantern.wax
    and taper_wax <= Kind.taper.wax
    and part_burned.size <= spare_candles

pub Supplies is StandIn {
  fn stand_in(self) -> SavedSupplies {
    SavedSupplies {
      shrine_wax: @shrine_wax,
      shrine_wick: @shrine_wick,
      taper_wax: @taper_wax,
      spare_tapers: @spares.tapers,
      spare_candles: @spares.candles(),
      part_burned: @spares.part_burned,
      screens: @screens,
    }
  }

  fn from_stand_in(take saved: SavedSupplies) -> Supplies? {
    Supplies {
      shrine_wax: saved.shrine_wax,
      shrine_wick: saved.shrine_wick,
      taper_wax: saved.taper_wax,
      spares: Spares {
        tapers: saved.spare_tapers,
        whole_candles: saved.spare_candles - saved.part_burned.size,
        part_burned: saved.part_burned,
      },
      screens: saved.screens,
    }
  }
}
