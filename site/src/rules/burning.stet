// The words in which the claims say that a tick burns each candle once. None of this runs.
import ./candle { Candle, full_vigor }
import ./chores { Errand, is_stub }
import ./night { Owner }
import ./spares { CandleWax }
import ./wind { Wind }

// A candle as it was when the tick began, but where it is now. One that's new was dark, and was
// whole unless it's one of the part-burned spares.
spec fn at_first(before: [Candle], id: Int, held: Candle, part_burned: [CandleWax]) -> Candle {
  if 0 <= id < before.size {
    Candle { ..before[id], position: held.position }
  } else {
    is_part_burned = held.kind == :lantern and any wax in part_burned { wax == held.wax }
    Candle {
      kind: held.kind,
      position: held.position,
      wax: if is_part_burned { held.wax } else { held.kind.wax },
    }
  }
}

// Tending can trim a wick, light a dark candle, or put out a lantern's stub.
spec fn is_tended(was: Candle, held: Candle) -> Bool {
  is_retired = was.kind == :lantern and is_stub(was) and held.flame is none
  has_fair_flame = if was.flame is none {
    held.flame is none or held.vigor == full_vigor
  } else {
    held.vigor == was.vigor and (held.flame == was.flame or is_retired)
  }

  held.kind == was.kind
    and held.wax == was.wax
    and (held.wick == was.wick or held.wick == 0)
    and has_fair_flame
}

// A candle meets the wind just as it was, unless the errand is to tend it, or to tend with it.
spec fn is_ready(was: Candle, held: Candle, owner: Owner, errand: Errand) -> Bool {
  identical(held, was)
    or (errand is :tend(lantern)
      and (owner == lantern or owner == :lamplighter)
      and is_tended(was, held))
}

// The errand is all that has happened to the candles.
pub spec fn none_burned(
  before: [Candle],
  after: [Candle],
  owners: [Owner],
  errand: Errand,
  part_burned: [CandleWax],
) -> Bool {
  before.size <= after.size and after.size == owners.size and every id, held in after {
    is_ready(at_first(before, id, held, part_burned), held, owners[id], errand)
  }
}

// After the errand, each candle has burned for one tick, in the wind at its own position.
pub spec fn each_burned_once(
  before: [Candle],
  after: [Candle],
  owners: [Owner],
  errand: Errand,
  part_burned: [CandleWax],
  air: Wind,
) -> Bool {
  before.size <= after.size and after.size == owners.size and every id, held in after {
    any ready: Candle {
      is_ready(at_first(before, id, ready, part_burned), ready, owners[id], errand)
        and identical(held, ready.after_tick(air.force_at(held.position)))
    }
  }
}
