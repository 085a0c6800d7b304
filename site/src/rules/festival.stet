// Five nights on one match, and the mornings between them. A Festival doesn't change while a night
// is being played, so a night that's never finished leaves no trace in it.
import json { Json }
import ./annal { Annal }
import ./candle { Kind }
import ./fire
import ./night { Night }
import ./square { Shape }
import ./supplies { Supplies }

pub const night_count = 5
const added_speed_a_night = 8
const most_screens = 6

pub table Ware | title: Str | price: Int {
  taper        | "Taper"    | 20
  candle       | "Candle"   | 30
  screen       | "Screen"   | 80
}

pub Ware is Json

pub type Refusal = short_of(coins: Int) | has_all_screens

pub type Outcome = won | square_dark | shrine_dark

pub type Festival {
  pub readonly number: Int,
  pub readonly shape: Shape,
  // The nights that have been finished.
  pub readonly nights: List<Annal> = [],
  pub readonly purse: Int = 0,
  // What the latest night left.
  left: Supplies = supplies.fresh,
  // What was bought on earlier mornings, and what has been on this one.
  bought: List<Ware> = [],
  basket: List<Ware> = [],
}
  claim @purse == @nights.sum(night => Int(night.coins)) - cost(@bought) - cost(@basket)
  claim @purse >= 0 and @purse + cost(@basket) >= 0
  // Nothing is restocked free.
  claim @left.spare_tapers <= 4 + count_of(@bought, :taper)
  claim @left.spare_candles <= 6 + count_of(@bought, :candle)
  claim @left.screens == 4 + count_of(@bought, :screen)
  claim @left.screens + count_of(@basket, :screen) <= 6
  // Only the shrine's flame outlasts a night, and there's no next night without it.
  claim @nights.size <= 5 and every night in @nights { night.has_only_the_shrine_lit() }
  claim every at in 0..@nights.size - 1 { @nights[at].shrine_flame is not none }
  claim if @nights.last()?.shrine_flame is not none { @left.shrine_wax > 0 }
  claim every method { @number == old @number and @shape == old @shape }

// What's saved is read back only if it keeps the claims above.
pub Festival is Json

// The claims state the prices for themselves, so that a slip in the table would show.
spec fn cost(wares: [Ware]) -> Int {
  20 * count_of(wares, :taper) + 30 * count_of(wares, :candle) + 80 * count_of(wares, :screen)
}

spec fn count_of(wares: [Ware], ware: Ware) -> Int { wares.count(other => other == ware) }

pub fn Festival.new(number: Int, shape: Shape) -> Festival { Festival { number, shape } }

// It's none for as long as there's another night to play.
pub fn Festival.outcome(self) -> Outcome? {
  last = try @nights.last()
  if not last.saw_dawn { return :square_dark }
  if last.shrine_flame is none { return :shrine_dark }
  if @nights.size == night_count { :won } else { none }
}

pub fn Festival.is_morning(self) -> Bool { not @nights.is_empty() and @outcome() is none }

// How many flames came before the coming night's first, on its line from the match.
pub fn Festival.kept_ancestors(self) -> Int {
  @nights.sum(night => night.shrine_flame.map(id => fire.lineage(night.flames, id).size - 1) else 0)
}

// How many of a ware have been bought this morning.
pub fn Festival.in_basket(self, ware: Ware) -> Size { @basket.count(other => other == ware) }

// What the coming night will begin with.
pub fn Festival.stock(self) -> Supplies {
  Supplies {
    ..@left,
    spare_tapers: @left.spare_tapers + @in_basket(:taper),
    spare_candles: @left.spare_candles + @in_basket(:candle),
    screens: @left.screens + @in_basket(:screen),
  }
}

// Why a ware can't be bought, or none if it can.
pub fn Festival.refusal(self, ware: Ware) -> Refusal? {
  if ware == :screen and @stock().screens == most_screens { return :has_all_screens }
  if @purse < ware.price { :short_of(ware.price - @purse) } else { none }
}

// Does nothing if the ware is refused.
pub fn Festival.buy(edit self, ware: Ware) {
  require @is_morning()

  if @refusal(ware) is not none { return }
  @basket.push(ware)
  @purse -= ware.price
}

// Does nothing unless the ware was bought this morning.
pub fn Festival.take_back(edit self, ware: Ware) {
  at = @basket.find(ware) else return
  _ = @basket.remove(at)
  @purse += ware.price
}

// The coming night, with its first flame burning.
pub fn Festival.dusk(self) -> Night {
  require @outcome() is none

  if @nights.is_empty() {
    var first = Night(@number, @shape)
    first.strike_match()
    return first
  }

  added_speed = added_speed_a_night * @nights.size
  Night(i128(@number) + @nights.size, @shape, kept: @stock(), added_speed: added_speed)
}

// Takes in the night that `dusk` gave, once it's over.
pub fn Festival.finish(edit self, night: Night) {
  require @outcome() is none, night.phase() is :dark | :dawn
  require night.stock == @stock() and night.has_kept_flame == @is_morning()

  var remembered = Annal(night)
  remembered.end_all_but_the_shrine()
  @nights.push(remembered)
  @purse += night.market.coins
  @left = night.leftovers()
  @bought.extend(@basket)
  @basket.clear()
}
