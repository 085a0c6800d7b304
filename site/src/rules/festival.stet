// Five nights on one match, and the mornings between them. A Festival doesn't change while a night
// is being played, so a night that's never finished leaves no trace in it.
import json { Json }
import ./annal { Annal }
import ./candle { Kind }
import ./fire { keeps_history }
import ./night { Night }
import ./spares { Spares }
import ./square { Shape }
import ./supplies { Supplies }

pub const night_count = 5
const added_speed_a_night = 8
const most_screens = 6

pub table Ware | title: Str | price: Int {
  taper        | "Taper"    | 20
  candle       | "Candle"   | 30
  screen       | "Screen"   | 80
}

pub Ware is Json

pub type Refusal = short_of(coins: Int) | has_all_screens

// Why the shrine's candle can't be changed.
pub type ChangeRefusal = already_changed | no_spare | spares_too_short

pub type Outcome = won | square_dark | shrine_dark

pub type Festival {
  pub readonly number: Int,
  pub readonly shape: Shape,
  // The nights that have been finished.
  pub readonly nights: List<Annal> = [],
  pub readonly purse: Int = 0,
  // What the latest night left, as it is after any change of the shrine's candle.
  left: Supplies = supplies.fresh,
  // What has been bought for good, and what was bought this morning and can still be taken back.
  bought: List<Ware> = [],
  basket: List<Ware> = [],
  // Whether the shrine's candle has been changed this morning.
  has_changed_candle: Bool = false,
}
  claim @purse == @nights.sum(night => Int(night.coins)) - cost(@bought) - cost(@basket)
  claim @purse >= 0 and @purse + cost(@basket) >= 0
  // Nothing is restocked free.
  claim @left.spares.tapers <= 4 + count_of(@bought, :taper)
  claim @left.spares.candles() <= 6 + count_of(@bought, :candle)
  claim @left.screens == 4 + count_of(@bought, :screen)
  claim @left.screens + count_of(@basket, :screen) <= 6
  // Only the shrine's flame outlasts a night, and there's no next night without it.
  claim @nights.size <= 5 and every night in @nights { night.has_only_the_shrine_lit() }
  claim every at in 0..@nights.size - 1 { @nights[at].shrine_flame is not none }
  claim if @nights.last()?.shrine_flame is not none { @left.shrine_wax > 0 }
  claim if @nights.is_empty() { @left == supplies.fresh and @basket.is_empty() }
  claim every method { @number == old @number and @shape == old @shape }
  claim every method except [finish] { makes_no_wax(old self, self) }
  // A change of candle lasts until the next night has been played.
  claim every method except [finish] {
    if old @has_changed_candle { @has_changed_candle and @left == old @left }
  }

// What's saved is read back only if it keeps the claims above.
pub Festival is Json

// The claims state the prices for themselves, so that a slip in the table would show.
spec fn cost(wares: [Ware]) -> Int {
  20 * count_of(wares, :taper) + 30 * count_of(wares, :candle) + 80 * count_of(wares, :screen)
}

spec fn count_of(wares: [Ware], ware: Ware) -> Int { wares.count(other => other == ware) }

spec fn wax_of(wares: [Ware]) -> Int {
  count_of(wares, :taper) * Kind.taper.wax + count_of(wares, :candle) * Kind.lantern.wax
}

// Any wax that it has gained was paid for.
spec fn makes_no_wax(before: Festival, after: Festival) -> Bool {
  after.left.wax() - before.left.wax() <= wax_of(after.bought) - wax_of(before.bought)
}

pub fn Festival.new(number: Int, shape: Shape) -> Festival { Festival { number, shape } }

// It's none for as long as there's another night to play.
pub fn Festival.outcome(self) -> Outcome? {
  // It's won just when the shrine has been lit at five dawns, and lost if it was dark at any.
  spec was_always_lit = every night in @nights { night.shrine_flame is not none }
  claim (result == :won) == (was_always_lit and @nights.size == 5 and @nights[4].saw_dawn)
  claim if result is none { was_always_lit and @nights.size < 5 }

  last = try @nights.last()
  if not last.saw_dawn { return :square_dark }
  if last.shrine_flame is none { return :shrine_dark }
  if @nights.size == night_count { :won } else { none }
}

pub fn Festival.is_morning(self) -> Bool { not @nights.is_empty() and @outcome() is none }

// How many flames came before the coming night's first, on its line from the match.
pub fn Festival.kept_ancestors(self) -> Int {
  @nights.sum(night => night.shrine_flame.map(id => fire.lineage(night.flames, id).size - 1) else 0)
}

// How many of a ware were bought this morning, and can still be taken back.
pub fn Festival.in_basket(self, ware: Ware) -> Size { @basket.count(other => other == ware) }

// What the coming night will begin with.
pub fn Festival.stock(self) -> Supplies {
  Supplies {
    ..@left,
    spares: Spares {
      ..@left.spares,
      tapers: @left.spares.tapers + @in_basket(:taper),
      whole_candles: @left.spares.whole_candles + @in_basket(:candle),
    },
    screens: @left.screens + @in_basket(:screen),
  }
}

// Why a ware can't be bought, or none if it can.
pub fn Festival.refusal(self, ware: Ware) -> Refusal? {
  claim (result is none) == (@purse >= cost([ware]) and (ware != :screen or @stock().screens < 6))

  if ware == :screen and @stock().screens == most_screens { return :has_all_screens }
  if @purse < ware.price { :short_of(ware.price - @purse) } else { none }
}

// The two differ by one of a ware, and by its price.
spec fn has_one_more(more: Festival, fewer: Festival, ware: Ware) -> Bool {
  (larger, smaller) = (more.stock(), fewer.stock())
  more.purse == fewer.purse - cost([ware])
    and more.nights == fewer.nights
    and more.left == fewer.left
    and larger.spares.tapers == smaller.spares.tapers + count_of([ware], :taper)
    and larger.spares.candles() == smaller.spares.candles() + count_of([ware], :candle)
    and larger.screens == smaller.screens + count_of([ware], :screen)
}

// Does nothing if the ware is refused.
pub fn Festival.buy(edit self, ware: Ware) {
  require @is_morning()
  spec is_sold = (old self).refusal(ware) is none
  claim if is_sold { has_one_more(self, old self, ware) } else { identical(self, old self) }

  if @refusal(ware) is not none { return }
  @basket.push(ware)
  @purse -= ware.price
}

// Does nothing unless the ware is in the basket.
pub fn Festival.take_back(edit self, ware: Ware) {
  claim if (old @basket).has(ware) {
    has_one_more(old self, self, ware)
  } else {
    identical(self, old self)
  }

  at = @basket.find(ware) else return
  _ = @basket.remove(at)
  @purse += ware.price
}

// One of the spares has at least as much wax as the shrine's candle.
spec fn has_one_as_full(stock: Supplies) -> Bool {
  stock.spares.whole_candles > 0 or any wax in stock.spares.part_burned { wax >= stock.shrine_wax }
}

// Why the shrine's candle can't be changed, or none if it can.
pub fn Festival.change_refusal(self) -> ChangeRefusal? {
  claim (result is none) == (not @has_changed_candle and has_one_as_full(@stock()))
  claim (result == :already_changed) == @has_changed_candle
  claim if not @has_changed_candle { (result == :no_spare) == (@stock().spares.candles() == 0) }

  if @has_changed_candle { return :already_changed }
  if @stock().spares.candles() == 0 { return :no_spare }
  if @stock().has_spare_for_shrine() { none } else { :spares_too_short }
}

// Gives the shrine a spare candle, unless that's refused.
pub fn Festival.change_candle(edit self) {
  require @is_morning()
  spec is_done = (old self).change_refusal() is none
  claim if is_done { @has_changed_candle } else { identical(self, old self) }
  claim costs_nothing(old self, self)
  claim if is_done { has_the_fullest_spare_trimmed(old self, self) }
  claim if is_done { keeps_all_wax_but_a_stub(old @stock(), @stock()) }
  claim if is_done { uses_a_bought_candle_only_if_it_must(old self, self) }

  if @change_refusal() is not none { return }
  if not @left.has_spare_for_shrine() {
    at = @basket.find(:candle) else panic("the only spare that will do was bought this morning")
    @bought.push(@basket.remove(at))
    @left.spares.whole_candles += 1
  }

  @left = @left.with_shrine_changed()
  @has_changed_candle = true
}

// The purse, the tree and the other wares are as they were, and the shrine has no less wax.
spec fn costs_nothing(before: Festival, after: Festival) -> Bool {
  (was, stock) = (before.stock(), after.stock())
  after.purse == before.purse
    and after.nights == before.nights
    and stock.shrine_wax >= was.shrine_wax
    and stock.taper_wax == was.taper_wax
    and stock.spares.tapers == was.spares.tapers
    and stock.screens == was.screens
    and after.in_basket(:taper) == before.in_basket(:taper)
    and after.in_basket(:screen) == before.in_basket(:screen)
}

// The claims state these figures for themselves. A whole candle has 190 seconds of wax, and a stub
// has under 28.5.
const whole_candle_wax = 190 * 60
const least_wax_kept = 1710

// It's the fullest of those that the night left, unless it's a bought one, which is whole.
spec fn has_the_fullest_spare_trimmed(before: Festival, after: Festival) -> Bool {
  is_whole = before.left.spares.whole_candles > 0 or not has_one_as_full(before.left)
  after.stock().shrine_wick == 0
    and if is_whole {
      after.stock().shrine_wax == whole_candle_wax
    } else {
      before.left.spares.part_burned.max() == after.stock().shrine_wax
    }
}

// The candle that comes out takes the spare's place with the wax that it had, unless it's a stub.
spec fn keeps_all_wax_but_a_stub(before: Supplies, after: Supplies) -> Bool {
  if before.shrine_wax < least_wax_kept {
    after.spares.candles() == before.spares.candles() - 1
      and after.wax() == before.wax() - before.shrine_wax
  } else {
    after.spares.candles() == before.spares.candles()
      and after.wax() == before.wax()
      and after.spares.part_burned.last() == before.shrine_wax
  }
}

// A candle leaves the basket just when no other will do.
spec fn uses_a_bought_candle_only_if_it_must(before: Festival, after: Festival) -> Bool {
  used = if has_one_as_full(before.left) { 0 } else { 1 }
  after.in_basket(:candle) == before.in_basket(:candle) - used
}

// The coming night, with its first flame burning.
pub fn Festival.dusk(self) -> Night {
  require @outcome() is none
  claim result.shape == @shape and result.weather.added_speed == 8 * @nights.size
  claim result.weather.starts_gently == (@nights.size > 0)
  claim result.stock == @stock() and result.leftovers() == @stock() and result.wax_gone() == 0
  claim result.market.coins == 0 and result.screens.size == @stock().screens
  claim wax_in(result) == @stock().wax()

  // Only the first night has a match, and each begins with one flame, which is the shrine's.
  claim result.has_kept_flame == (@nights.size > 0) and result.has_just_the_shrine_lit()

  if @nights.is_empty() {
    var first = Night(@number, @shape)
    first.strike_match()
    return first
  }

  added_speed = added_speed_a_night * @nights.size
  Night(i128(@number) + @nights.size, @shape, kept: @stock(), added_speed: added_speed)
}

// Takes in the night that `dusk` gave, once it's over.
pub fn Festival.finish(edit self, night: Night) {
  require @outcome() is none, night.phase() is :dark | :dawn
  require night.stock == @stock() and night.has_kept_flame == @is_morning()
  claim @purse == old @purse + night.market.coins and @basket.is_empty()
  claim @stock() == night.leftovers() and not @has_changed_candle
  claim @nights.size == old @nights.size + 1 and @nights[..old @nights.size] == old @nights

  // The night is remembered with every flame's parent, and with the shrine's flame kept.
  claim @nights.last() is some(last)
    and last.shrine_flame == night.candle_of(:shrine).flame
    and last.flames.size == night.fire.flames.size
    and keeps_history(night.fire.flames, last.flames)
  claim (@outcome() is none | some(:won)) == night.candle_of(:shrine).is_lit()

  var remembered = Annal(night)
  remembered.end_all_but_the_shrine()
  @nights.push(remembered)
  @purse += night.market.coins
  @left = night.leftovers()
  @bought.extend(@basket)
  @basket.clear()
  @has_changed_candle = false
}

// All the wax in the square's candles and the lamplighter's spares.
spec fn wax_in(night: Night) -> Int { night.fire.wax() + night.lamplighter.spares.wax() }

// Whatever a dawn leaves, the next dusk has no more wax than that and what the morning bought.
// `woken` is the festival as `finish` left it, and `morning` is what any other methods made of
// that.
pub proof fn no_wax_returns_overnight(dawn: Night, woken: Festival, morning: Festival) {
  require woken.left == dawn.leftovers() and morning.is_morning() and makes_no_wax(woken, morning)

  spec bought = wax_of(morning.basket) + wax_of(morning.bought) - wax_of(woken.bought)
  claim if morning.dusk() returns next { wax_in(next) <= wax_in(dawn) + bought }
}
