// The stallholders, who arrive, pay for light, and leave if they're kept in the dark.
import json { Json }
import random { Rng }
import ./candle { ticks_a_second }
import ./square { Pitch }

const full_patience = 35 * ticks_a_second
const ticks_a_coin = 3 * ticks_a_second
const first_arrival = 1 * ticks_a_second
const ticks_between_arrivals = 13 * ticks_a_second

pub table Trade | title: Str  | call: Str                   | hue: Int {
  noodles       | "Noodles"   | "A light for my noodles!"   | 8
  tea           | "Tea"       | "I can't see to pour!"      | 140
  silk          | "Silk"      | "Silk needs a light!"       | 320
  dumplings     | "Dumplings" | "Dumplings in the dark?"    | 42
  fortunes      | "Fortunes"  | "I foresee… nothing."       | 272
  fish          | "Fish"      | "Light, before they spoil!" | 198
  spices        | "Spices"    | "Is this salt or sugar?"    | 24
  books         | "Books"     | "Too dark to read!"         | 222
  plums         | "Plums"     | "A light for the plums!"    | 296
  kites         | "Kites"     | "Lamplighter, over here!"   | 180
  honey         | "Honey"     | "Spare a flame, dear?"      | 50
  masks         | "Masks"     | "Who's there? A light!"     | 348
  herbs         | "Herbs"     | "Mint or nettle? Light!"    | 100
  bells         | "Bells"     | "Ringing for a light!"      | 60
  ink           | "Ink"       | "It's all black here!"      | 245
  chestnuts     | "Chestnuts" | "A light for chestnuts!"    | 16
  jade          | "Jade"      | "Let my jade shine!"        | 160
}

pub Trade is Json

pub data Stall {
  trade: Trade,
  pitch: Pitch,
  // How many more ticks its holder will wait in the dark. Light restores it.
  patience: Int = full_patience,
  lit_ticks: Int = 0,
}

pub fn Stall.patience_share(self) -> F64 { F64(@patience) / F64(full_patience) }

pub type Market {
  pub readonly stalls: List<Stall> = [],
  pub readonly coins: Int = 0,
  pub readonly walkouts: Int = 0,
  // Each trade comes once in a night.
  still_to_come: List<Trade>,
  free_pitches: List<Pitch>,
  next_arrival: Int = first_arrival,
}
  claim @stalls.size + @walkouts + @still_to_come.size == Trade.all.size
  // No trade comes twice.
  claim every trade: Trade { @still_to_come.count(other => other == trade) <= 1 }
  claim every stall in @stalls { not @still_to_come.has(stall.trade) }
  claim every stall in @stalls { stall.patience > 0 }

// Everyone who has come is either still here or has walked out.
pub spec fn Market.arrivals(self) -> Int { @stalls.size + @walkouts }

pub spec fn Market.has_come(self, trade: Trade) -> Bool { not @still_to_come.has(trade) }

pub spec fn Market.is_here(self, trade: Trade) -> Bool {
  any stall in @stalls { stall.trade == trade }
}

pub fn Market.new(take pitches: List<Pitch>, edit rng: Rng) -> Market {
  var trades = Trade.all.map(trade => trade)
  rng.shuffle(edit trades)
  Market { still_to_come: trades, free_pitches: pitches }
}

// Sets up the next stall, if it's due and there's a pitch for it.
pub fn Market.admit(edit self, now: Int) -> Stall? {
  claim @arrivals() == old @arrivals() + (if result is none { 0 } else { 1 })
  claim every trade: Trade {
    if old @has_come(trade) { @has_come(trade) }
  }

  claim match result {
    none => identical(@stalls, old @stalls)
    some(stall) => identical(@stalls, old @stalls + [stall])
      and @has_come(stall.trade)
      and not (old self).has_come(stall.trade)
  }

  if now < @next_arrival or @free_pitches.is_empty() { return none }
  stall = Stall { trade: try @still_to_come.pop(), pitch: @free_pitches.remove(0) }
  @next_arrival = now + ticks_between_arrivals
  @stalls.push(stall)
  stall
}

// Lets a tick pass in which just these trades have light, and returns the stalls that packed up.
pub fn Market.do_business(edit self, lit: [Trade]) -> List<Stall> {
  claim @arrivals() == old @arrivals() and @still_to_come == old @still_to_come
  claim every stall in @stalls {
    any was in old @stalls {
      was.trade == stall.trade and identical(was.pitch, stall.pitch)
    }
  }

  // Nobody who has light packs up.
  claim every trade in lit {
    if (old self).is_here(trade) { @is_here(trade) }
  }

  // Only a lit stall pays, and it pays a coin as it finishes each three seconds of light.
  claim @coins
    == old @coins
      + (old @stalls).count(stall => lit.has(stall.trade) and (stall.lit_ticks + 1) % (3 * 60) == 0)

  for edit stall in @stalls {
    if lit.has(stall.trade) {
      stall.patience = min(full_patience, stall.patience + 2)
      stall.lit_ticks += 1
      if stall.lit_ticks % ticks_a_coin == 0 { @coins += 1 }
    } else {
      stall.patience -= 1
    }
  }

  // Each stall either leaves or stays.
  prove @stalls.count(stall => stall.patience <= 0) + @stalls.count(stall => stall.patience > 0)
    == old @stalls.size

  leaving = @stalls.filter(stall => stall.patience <= 0)
  @stalls.retain(stall => stall.patience > 0)
  @walkouts += leaving.size
  for stall in leaving { @free_pitches.push(stall.pitch) }
  leaving
}
