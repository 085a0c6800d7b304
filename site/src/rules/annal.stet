// What's remembered of a night. Its flames keep the numbers and the times that they had in it.
import json { Json }
import ./fire { Death, Flame, is_one_family }
import ./night { Night, Owner, dawn }

pub type Tick = Int where 0 <= it <= dawn

pub type Annal {
  pub readonly flames: List<Flame>,
  // Whose each of the night's candles was.
  pub readonly owners: List<Owner>,
  pub readonly ticks: Tick,
  pub readonly saw_dawn: Bool,
  // The flame that was on the shrine at the end.
  pub readonly shrine_flame: Int?,
  pub readonly coins: Size,
  pub readonly walkouts: Size,
}
  claim @flames.size > 0 and is_one_family(@flames)
  claim every flame in @flames {
    0 <= flame.candle < @owners.size
      and 0 <= flame.born <= (flame.death?.tick else @ticks) <= @ticks
  }
  claim if @shrine_flame is some(id) { 0 <= id < @flames.size and @flames[id].death is none }

pub Annal is Json

pub fn Annal.new(night: Night) -> Annal {
  require night.phase() != :dusk
  claim result.flames == night.fire.flames and result.owners == night.owners
  claim result.ticks == night.fire.now and result.coins == night.market.coins
  claim result.saw_dawn == (night.phase() == :dawn)
  claim result.shrine_flame == night.candle_of(:shrine).flame

  Annal {
    flames: night.fire.flames,
    owners: night.owners,
    ticks: night.fire.now,
    saw_dawn: night.phase() == :dawn,
    shrine_flame: night.candle_of(:shrine).flame,
    coins: night.market.coins,
    walkouts: night.market.walkouts,
  }
}

pub fn Annal.owner_of_flame(self, id: Int) -> Owner { @owners[@flames[id].candle] }

pub spec fn Annal.has_only_the_shrine_lit(self) -> Bool {
  every id, flame in @flames { (flame.death is none) == (@shrine_flame == id) }
}

// In a festival, every flame but the shrine's ends at dawn.
pub fn Annal.end_all_but_the_shrine(edit self) {
  claim @has_only_the_shrine_lit()
  claim identical(self, Annal { ..old self, flames: @flames }) and @flames.size == old @flames.size
  claim every id, was in old @flames {
    @flames[id] == was
      or (was.death is none
        and @flames[id] == Flame { ..was, death: Death { tick: @ticks, cause: :dawn } })
  }

  for id, edit flame in @flames {
    if flame.death is none and @shrine_flame != id {
      flame.death = Death { tick: @ticks, cause: :dawn }
    }
  }
}
