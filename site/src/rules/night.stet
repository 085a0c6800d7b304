// One night in the square, from the match to the last flame or the dawn. Other files may move
// its screens, but change the rest only by the methods here. chores.stet decides when to call them.
import json { Json }
import random
import ./burning { each_burned_once, none_burned }
import ./candle { Candle, Kind, ticks_a_second }
import ./chores { Errand, Grip, Lamplighter }
import ./fire { Fire, are_touching, keeps_history, lanterns_stay, no_wax_returns }
import ./geometry { Point }
import ./market { Market, Trade }
import ./screens { Screen }
import ./square { Cart, Shape, cart_radius, stall_radius }
import ./supplies { Supplies }
import ./walking
import ./weather { Weather, night_seconds }
import ./wind { Obstacle, Wind }

pub const dawn = night_seconds * ticks_a_second

const dusk_hour = 22
const night_hours = 8
pub const ticks_an_hour = dawn / night_hours

pub type Phase = dusk | burning | dark | dawn

pub type Owner = shrine | lamplighter | stall(Trade)
pub Owner is Json

pub fn Owner.title(self) -> Str {
  match self {
    :shrine => "Shrine"
    :lamplighter => "Taper"
    :stall(trade) => trade.title
  }
}

pub type Night {
  pub readonly shape: Shape,
  // What it began with, and whether that included the shrine's flame from the night before.
  pub readonly stock: Supplies,
  pub readonly has_kept_flame: Bool,
  pub readonly weather: Weather,
  pub readonly market: Market,
  pub screens: List<Screen>,
  pub readonly lamplighter: Lamplighter,
  // The wind that the flames met in the latest tick.
  pub readonly wind: Wind,
  pub readonly fire: Fire,
  // Whose each of the fire's candles is. An owner's latest candle is the one that's in use.
  pub readonly owners: List<Owner>,
}
  // The lamplighter has all the tapers, and nothing else.
  claim @owners.size == @fire.candles.size
    and every id, held in @fire.candles { (held.kind == :taper) == (@owners[id] == :lamplighter) }
  // One taper is in the lamplighter's hand, and any others are spent.
  claim every id, held in @fire.candles {
    if held.kind == :taper {
      if is_in_use(@owners, id) {
        identical(held.position, @lamplighter.position)
      } else {
        held.wax == 0
      }
    }
  }
  // Each lantern stands at its owner's place, so one can't be moved by changing its candle either.
  claim every id, held in @fire.candles { is_in_place(held.position, @owners[id], @shape, @market) }
  // No flame burns out of sight, on a candle that has been replaced or whose owner has left.
  claim every id, held in @fire.candles {
    if held.is_lit() { is_in_use(@owners, id) and is_present(@owners[id], @market) }
  }
  // There's the first taper, the shrine's candle, their spares, and a candle from each stallholder.
  claim set_out(@fire.candles, :taper) + @lamplighter.spares.tapers <= 1 + @stock.spares.tapers
  claim set_out(@fire.candles, :lantern) + @lamplighter.spares.candles()
    <= 1 + @stock.spares.candles() + @market.arrivals()
  claim @lamplighter.spares.tapers <= @stock.spares.tapers
    and @lamplighter.spares.candles() <= @stock.spares.candles()
  claim every method {
    @stock == old @stock and @has_kept_flame == old @has_kept_flame
  }
  claim every method { lanterns_stay(old @fire.candles, @fire.candles) }
  claim every method { no_wax_returns(old @fire.candles, @fire.candles) }
  claim every method { keeps_history(old @fire.flames, @fire.flames) }
  // Only burning changes how much wax has gone, so no new candle or spare can make up for it.
  claim every method except [tick, blow] {
    wax_gone(@stock, @fire, @lamplighter, @market)
      == old wax_gone(@stock, @fire, @lamplighter, @market)
  }
  // No other method can light, burn, trim or put out a candle.
  claim every method except [strike_match, tend, pinch_taper, tick, blow] {
    none_burned(old @fire.candles, @fire.candles, @owners, :rest, [])
      and @fire.flames == old @fire.flames
      and @fire.now == old @fire.now
  }

spec fn is_in_place(position: Point, owner: Owner, shape: Shape, market: Market) -> Bool {
  opaque
  match owner {
    :shrine => identical(position, shape.shrine())
    :lamplighter => true
    :stall(trade) => market.has_come(trade) and every stall in market.stalls {
      if stall.trade == trade { identical(position, stall.pitch.lantern) }
    }
  }
}

spec fn is_present(owner: Owner, market: Market) -> Bool {
  if owner is :stall(trade) { market.is_here(trade) } else { true }
}

spec fn set_out(candles: [Candle], kind: Kind) -> Int { candles.count(held => held.kind == kind) }

// All the wax that has been brought to the square, less what's left in its candles and the spares.
spec fn wax_gone(stock: Supplies, fire: Fire, lamplighter: Lamplighter, market: Market) -> Int {
  brought = stock.wax() + market.arrivals() * Kind.lantern.wax
  brought - lamplighter.spares.wax() - fire.wax()
}

pub spec fn Night.wax_gone(self) -> Int { wax_gone(@stock, @fire, @lamplighter, @market) }

spec fn is_in_use(owners: [Owner], id: Int) -> Bool {
  0 <= id < owners.size and every later in id + 1..owners.size { owners[later] != owners[id] }
}

// There has been one flame, which is burning on the shrine at full vigor.
pub spec fn Night.has_just_the_shrine_lit(self) -> Bool {
  @fire.flames.size == 1 and @candle_of(:shrine).flame == 0 and @candle_of(:shrine).vigor == 2000
}

// A night waits for the match, unless it's given what was `kept` from the night before. Then the
// shrine is burning already, and the wind starts gently to leave time to shelter it.
pub fn Night.new(seed: i128, shape: Shape, kept: Supplies? = none, added_speed: Int = 0) -> Night {
  require if kept is some(stock) { stock.shrine_wax > 0 }
  claim result.wax_gone() == 0
  claim result.stock == (kept else supplies.fresh) and result.leftovers() == result.stock

  claim result.fire.flames.size == (if kept is none { 0 } else { 1 })
  claim if kept is not none { result.has_just_the_shrine_lit() }
  claim result.weather.starts_gently == (kept is not none)

  // The match comes with five whole tapers, the shrine's candle and six spares.
  claim if kept is none {
    result.stock.spares.tapers == 4
      and result.stock.spares.candles() == 6
      and result.stock.wax() == 5 * Kind.taper.wax + 7 * Kind.lantern.wax
  }

  var rng = random.new(seed)
  stock = kept else supplies.fresh
  has_kept_flame = kept is not none
  weather = Weather(edit rng, added_speed: added_speed, starts_gently: has_kept_flame)
  lamplighter = Lamplighter(shape.shrine(), stock.spares)
  candles: List<Candle> = [
    Candle {
      kind: :lantern,
      position: shape.shrine(),
      wax: stock.shrine_wax,
      wick: stock.shrine_wick,
    },
    Candle { kind: :taper, position: lamplighter.position, wax: stock.taper_wax },
  ]

  var night = Night {
    shape,
    stock,
    has_kept_flame,
    wind: weather.open_wind(0.0),
    weather,
    market: Market(shape.pitches(), edit rng),
    screens: screens.at_dusk(shape, stock.screens),
    lamplighter,
    fire: Fire(candles, has_kept_flame),
    owners: [:shrine, :lamplighter],
  }

  night.wind = night.present_wind()
  night
}

pub fn Night.phase(self) -> Phase {
  if @fire.flames.is_empty() { return :dusk }
  if @fire.living_count() == 0 { return :dark }
  if @fire.now >= dawn { :dawn } else { :burning }
}

pub fn Night.seconds(self) -> F64 { F64(@fire.now) / F64(ticks_a_second) }

pub fn Night.carts(self) -> List<Cart> { @shape.carts(@seconds()) }

// The time that the square's clock shows at a tick, such as "1:05 am".
pub fn clock(tick: Int) -> Text {
  minutes = dusk_hour * 60 + tick * night_hours * 60 / dawn
  hour = minutes / 60 % 24
  "{(hour + 11) % 12 + 1}:{(minutes % 60).zero_pad(2)} {if hour < 12 { "am" } else { "pm" }}"
}

fn give_candle(
  edit fire: Fire,
  edit owners: List<Owner>,
  owner: Owner,
  position: Point,
  wax: Size? = none,
) {
  proved require if wax is some(left) { owner != :lamplighter and left <= Kind.lantern.wax }

  _ = fire.add_candle(if owner == :lamplighter { :taper } else { :lantern }, position, wax: wax)
  owners.push(owner)
}

pub fn Night.candle_id(self, owner: Owner) -> Int {
  claim is_in_use(@owners, result) and @owners[result] == owner

  @owners.find_last_where(other => other == owner) else panic("every owner is given a candle")
}

pub fn Night.candle_of(self, owner: Owner) -> Candle { @fire.candles[@candle_id(owner)] }

pub fn Night.owner_of_flame(self, id: Int) -> Owner { @owners[@fire.flames[id].candle] }

// Whether a flame was already burning at dusk.
pub fn Night.is_kept(self, id: Int) -> Bool { @has_kept_flame and id == 0 }

// What's left of the stock. The stallholders' candles are their own.
pub fn Night.leftovers(self) -> Supplies {
  claim result.shrine_wax + result.taper_wax <= @fire.wax()

  Supplies {
    shrine_wax: @candle_of(:shrine).wax,
    shrine_wick: @candle_of(:shrine).wick,
    taper_wax: @candle_of(:lamplighter).wax,
    spares: @lamplighter.spares,
    screens: @stock.screens,
  }
}

// Those who have a lantern in the square now.
pub fn Night.lantern_owners(self) -> List<Owner> {
  [Owner.shrine] + @market.stalls.map(stall => Owner.stall(stall.trade))
}

pub fn Night.lit_trades(self) -> List<Trade> {
  @market.stalls.map(stall => stall.trade).filter(trade => @candle_of(:stall(trade)).is_lit())
}

pub fn Night.set_errand(edit self, errand: Errand) { @lamplighter.errand = errand }

pub fn Night.steer(edit self, way: Point) { @lamplighter.steering = way }

pub fn Night.set_grip(edit self, grip: Grip) { @lamplighter.grip = grip }

pub fn Night.strike_match(edit self) {
  claim if old @phase() != :dusk { identical(self, old self) }
  claim if old @phase() == :dusk and old @candle_of(:shrine).wax > 0 { @has_just_the_shrine_lit() }

  _ = @fire.strike_match(@candle_id(:shrine))
}

// Takes one stride toward a goal, taper in hand.
pub fn Night.walk(edit self, goal: Point) {
  here = @lamplighter.position
  next = @shape.confine(walking.step(here, goal, chores.stride, @wind.obstacles))
  if (goal.x - here.x).abs() > 1.0 { @lamplighter.faces_east = goal.x > here.x }
  @fire.carry(@candle_id(:lamplighter), next)
  @lamplighter.position = next
}

// Does all that a lantern needs. The taper takes a light first, so that a stub's flame lives on in
// the candle that replaces it.
pub fn Night.tend(edit self, owner: Owner) {
  proved require owner != :lamplighter and is_present(owner, @market)
  proved require are_touching(@lamplighter.position, @candle_of(owner).position)
  claim none_burned(
    old @fire.candles,
    @fire.candles,
    @owners,
    :tend(owner),
    old @lamplighter.spares.part_burned,
  )
  claim @fire.now == old @fire.now
  claim if old @fire.living_count() > 0 { @fire.living_count() > 0 }
  claim @fire.all_touch_their_parents(old @fire.flames.size)

  // Within reach, whichever of the two is alight lights the other, if that has any wax.
  spec in_hand = old @candle_of(:lamplighter)
  spec tended = old @candle_of(owner)
  spec in_reach = are_touching(in_hand.position, tended.position)
    and are_touching(tended.position, in_hand.position)
  claim if in_reach
      and (in_hand.is_lit() or tended.is_lit())
      and in_hand.wax > 0
      and tended.wax > 0 {
    @candle_of(:lamplighter).is_lit() and @candle_of(owner).is_lit()
  }

  taper = @candle_id(:lamplighter)
  lantern = @candle_id(owner)
  _ = @fire.pass_flame(lantern, taper)

  has_light = @fire.candles[taper].is_lit()
  if has_light and chores.is_stub(@candle_of(owner)) and @lamplighter.spares.candles() > 0 {
    wax = @lamplighter.spares.take_fullest()
    @fire.pinch(lantern)
    give_candle(edit @fire, edit @owners, owner, @candle_of(owner).position, wax: wax)
  }

  _ = @fire.pass_flame(taper, @candle_id(owner))
  @fire.trim(@candle_id(owner))
}

pub fn Night.replace_spent_taper(edit self) {
  if @candle_of(:lamplighter).wax > 0 or @lamplighter.spares.tapers == 0 { return }
  @lamplighter.spares.tapers -= 1
  give_candle(edit @fire, edit @owners, :lamplighter, @lamplighter.position)
}

// The last flame can't be pinched out, since that would end the night by a slip of the hand.
pub fn Night.can_pinch(self) -> Bool {
  @candle_of(:lamplighter).is_lit() and @fire.living_count() > 1
}

pub fn Night.pinch_taper(edit self) {
  claim every id, was in old @fire.candles {
    identical(@fire.candles[id], was)
      or (was.kind == :taper and identical(@fire.candles[id], Candle { ..was, flame: none }))
  }

  claim if old @fire.living_count() > 0 { @fire.living_count() > 0 }
  claim if old @fire.living_count() > 1 { not @candle_of(:lamplighter).is_lit() }

  if @can_pinch() { @fire.pinch(@candle_id(:lamplighter)) }
}

// Lets one tick pass. Time stands still before the match, and after the end.
pub fn Night.tick(edit self) {
  spec is_burning = old @phase() == :burning
  claim if not is_burning { identical(self, old self) }
  claim if is_burning {
    @fire.now == old @fire.now + 1 and @wax_gone() > old @wax_gone()
  }

  claim if is_burning {
    each_burned_once(
      old @fire.candles,
      @fire.candles,
      @owners,
      old @lamplighter.errand,
      old @lamplighter.spares.part_burned,
      @wind,
    )
  }

  claim if is_burning { @is_wind_at(@wind, old @seconds()) }

  // The touch that lit a flame is still there to be seen when the tick ends.
  claim @fire.all_touch_their_parents(old @fire.flames.size)

  if @phase() != :burning { return }

  @run_market()
  chores.work(edit self)
  @blow()
}

fn Night.run_market(edit self) {
  claim @fire.living_count() == old @fire.living_count()
  claim identical(@lamplighter, old @lamplighter)

  if @market.admit(@fire.now) is some(stall) {
    give_candle(edit @fire, edit @owners, :stall(stall.trade), stall.pitch.lantern)
  }

  _ = @market.do_business(@lit_trades())
}

fn Night.blow(edit self) {
  // The wind that's kept for the smoke to follow is the one that the flames met.
  claim every id, was in old @fire.candles {
    identical(@fire.candles[id], was.after_tick(@wind.force_at(was.position)))
  }

  claim @is_wind_at(@wind, old @seconds())
  claim @owners == old @owners and @fire.now == old @fire.now + 1
  claim @wax_gone() >= old @wax_gone() + old @fire.living_count()

  @wind = @present_wind()
  @fire.burn(@wind)
}

spec fn is_in_the_way(air: Wind, obstacle: Obstacle) -> Bool {
  any other in air.obstacles { identical(other, obstacle) }
}

// It's the weather's wind at that time, among just the stalls, carts and screens that are here.
spec fn Night.is_wind_at(self, air: Wind, seconds: F64) -> Bool {
  carts = @shape.carts(seconds)
  identical(air, Wind {
    ..@weather.open_wind(seconds),
    gust_origin: @shape.shrine(),
    obstacles: air.obstacles,
  })
    and air.obstacles.size == @market.stalls.size + carts.size + @screens.size
    and (every stall in @market.stalls {
      is_in_the_way(air, :round(stall.pitch.center, stall_radius))
    })
    and (every cart in carts { is_in_the_way(air, :round(cart.position, cart_radius)) })
    and (every screen in @screens { is_in_the_way(air, :flat(screen.center, screen.arm)) })
}

fn Night.present_wind(self) -> Wind {
  claim @is_wind_at(result, @seconds())

  var air = @weather.open_wind(@seconds())
  air.gust_origin = @shape.shrine()
  for stall in @market.stalls { air.obstacles.push(:round(stall.pitch.center, stall_radius)) }
  for cart in @carts() { air.obstacles.push(:round(cart.position, cart_radius)) }
  for screen in @screens { air.obstacles.push(:flat(screen.center, screen.arm)) }
  air
}
