import ./advice
import ./annal { made_up }
import ./balance { play, play_out }
import ./candle { Candle }
import ./chronicle { Chronicle }
import ./fire { Death }
import ./geometry { point }
import ./night { blow, burn_down_to, clock, put_out, skip_to, stand_at }
import ./helpers { first_stall, let_pass, visit }
import ./spares { CandleWax }
import ./weather { quarter }
import ./wind { Wind }

// These four set a scene for other files' tests too.

// What a night might leave.
pub const well_used = Supplies {
  shrine_wax: 40 * 60,
  shrine_wick: 20 * 60,
  taper_wax: 12 * 60,
  spares: Spares { tapers: 1, whole_candles: 2 },
  screens: 4,
}

// The morning after these nights of festival 1.
pub fn morning_after(
  nights: [Annal],
  shape: Shape = :wide,
  left: Supplies = well_used,
) -> Festival {
  Festival { number: 1, shape, nights, purse: nights.sum(night => Int(night.coins)), left }
}

// The shrine's flame is of generation 7, and ten flames have been lit.
pub fn morning_with(coins: Size, shape: Shape = :wide) -> Festival {
  morning_after([made_up(9, handed_on: 6, coins: coins)], shape: shape)
}

// The same, with a long wick in the shrine, and these spare candles.
pub fn morning_with_candles(
  coins: Size,
  shrine_wax: Size,
  whole: Size,
  part_burned: List<CandleWax> = [],
) -> Festival {
  spares = Spares { ..well_used.spares, whole_candles: whole, part_burned }
  left = Supplies { ..well_used, shrine_wax, shrine_wick: 50 * 60, spares }
  Festival { ..morning_with(coins), left }
}

// Plays the coming night as if nothing had burned until its last tick.
fn skip_night(edit festival: Festival) {
  var night = festival.dusk()
  skip_to(edit night, 14_399)
  night.tick()
  festival.finish(night)
}

fn buy_all(edit festival: Festival, wares: [Ware]) {
  for ware in wares { festival.buy(ware) }
}

test "a festival's first night is just like the single night of its number" {
  set_time_limit(120s)
  var first = Festival(1, :wide).dusk()
  expect quarter(first.wind.heading) == "south"
  play_out(edit first, true)
  single = play(1, true)
  expect first.fire == single.fire and first.market.coins == single.market.coins
  expect first.owners[2] == :stall(:plums) and first.market.coins > 0
}

test "each later night has the next number's weather and stallholders, in a wind that's 8 faster" {
  var festival = Festival(1, :wide), seen = List<Text>()
  for at in 0..5 {
    var night = festival.dusk(), single = Night(1 + at, :wide)
    single.strike_match()
    for second in 0..=240 {
      (air, usual) = (night.weather.open_wind(F64(second)), single.weather.open_wind(F64(second)))
      share = if at == 0 or second >= 15 { 1.0 } else { 0.5 + F64(max(0, second - 10)) / 10.0 }
      expect air == Wind { ..usual, speed: (usual.speed + 8.0 * F64(at)) * share }
    }

    expect night.market == single.market
    (dusk, daybreak) = (night.wind, night.weather.open_wind(240.0))
    let_pass(edit night, 2)
    seen.push("{quarter(dusk.heading)} {first_stall(night).title()} {dusk.speed} {daybreak.speed}")
    skip_night(edit festival)
  }

  expect [seen[0], seen[1], seen[4]]
    == ["south Plums 48 94", "northwest Herbs 28 102", "north Ink 40 126"]
}

test "the fifth night's wind has half its speed for 10 seconds, and rises evenly to all of it at 15" {
  weather = morning_after(List.filled(4, made_up(0))).dusk().weather
  expect [0.0, 10.0, 12.0, 12.5, 15.0, 240.0].map(at => weather.open_wind(at).speed.to_fixed(3))
    == ["40.000", "40.958", "57.610", "61.797", "82.875", "126.000"]
}

test "a shrine with a long wick that's left alone is still burning at 10:20 pm" {
  set_time_limit(120s)
  left = Supplies { ..well_used, shrine_wax: 100 * 60, shrine_wick: 50 * 60 }
  nights = List.filled(each(1..5), made_up(0))
  morning = morning_after(nights, shape: each(:wide, :tall), left: left)
  for number in 1..=100 {
    var night = Festival { ..morning, number }.dusk()
    let_pass(edit night, 10)
    expect clock(night.fire.now) == "10:20 pm" and night.candle_of(:shrine).is_lit()
  }
}

test "a festival with the largest number has five nights too, and is won only at the fifth dawn" {
  var festival = Festival(Int.max_value(), :tall)
  for _ in 0..5 {
    expect festival.outcome() is none and festival.dusk().shape == :tall
    skip_night(edit festival)
  }

  expect festival.outcome() == :won and not festival.is_morning()
}

test "a morning's purchases open the night, and can be taken back only until then" {
  var festival = morning_with(500)
  buy_all(edit festival, [:taper, :taper, :taper, :candle, :candle, :candle, :candle, :screen])
  expect festival.purse == 240
  festival.take_back(:candle)
  night = festival.dusk()
  expect festival.purse == 270 and night.screens.size == 5
  expect (night.lamplighter.spares.tapers, night.lamplighter.spares.candles()) == (4, 5)

  skip_night(edit festival)
  for ware in Ware.all { festival.take_back(ware) }
  stock = festival.stock()
  expect (festival.purse, stock.spares.tapers, stock.spares.candles(), stock.screens)
    == (270, 4, 5, 5)
}

test "the chandler gives no credit, but takes the last coin" {
  var poor = morning_with(29), exact = morning_with(30)
  expect poor.refusal(:candle) == :short_of(1)
  buy_all(edit poor, [:candle, :taper])
  expect poor.purse == 9
    and poor.stock() == Supplies { ..well_used, spares: Spares { tapers: 2, whole_candles: 2 } }
  exact.buy(:candle)
  expect exact.purse == 0 and exact.dusk().phase() == :burning
}

test "there are six screens at most, whichever morning they were bought on" {
  var festival = morning_with(1000)
  buy_all(edit festival, [:screen, :screen, :screen])
  expect festival.purse == 840 and festival.refusal(:screen) == :has_all_screens
  festival.take_back(:screen)
  expect festival.purse == 920 and festival.refusal(:screen) is none
  skip_night(edit festival)
  buy_all(edit festival, [:screen, :screen])
  expect festival.purse == 840 and festival.dusk().screens.size == 6
}

test "the shrine's flame is kept as it was at dawn, and the taper's wax without its flame" {
  var festival = morning_with(0), night = festival.dusk()
  visit(edit night, :shrine)
  blow(edit night, speed: 110.0, ticks: 60)
  skip_to(edit night, 14_400)
  night.screens[0].center = point(100.0, 100.0)
  (shrine, taper) = (night.candle_of(:shrine), night.candle_of(:lamplighter))
  expect shrine.vigor < 2000 and taper.is_lit()
  festival.finish(night)

  next = festival.dusk()
  expect next.candle_of(:shrine) == Candle { ..shrine, vigor: 2000 }
  expect next.fire.living_count() == 1 and next.candle_of(:lamplighter).wax == taper.wax
  expect next.screens == Night(2, :wide).screens
  expect next.lamplighter.position == Night(2, :wide).lamplighter.position
}

test "a kept flame of generation 7 lights a taper of generation 8" {
  var festival = morning_with(0), night = festival.dusk()
  expect night.candle_of(:shrine).wax == 40 * 60 and night.candle_of(:lamplighter).wax == 12 * 60
  visit(edit night, :shrine)
  skip_to(edit night, 14_400)
  festival.finish(night)

  branches = Chronicle(festival.nights).family().branches
  expect branches.size == 11 and branches[6].generation == 7
  expect festival.kept_ancestors() == 6
  expect branches[10].generation == 8 and branches[10].parent == 6
}

test "40 seconds of wax last 35, under a wick that was trimmed 20 seconds before dawn" {
  var festival = morning_with(0), night = festival.dusk()
  blow(edit night, ticks: 35 * 60 - 1)
  expect night.phase() == :burning
  blow(edit night)
  expect night.fire.flames[0].death == Death { tick: 35 * 60, cause: :burned_down }
  festival.finish(night)
  expect festival.outcome() == :square_dark
}

test "a shrine that's dark at any dawn loses the festival, whatever else is burning" {
  var festival = Festival(1, :wide)
  for _ in 0..each(0..5) { skip_night(edit festival) }
  var night = festival.dusk()
  visit(edit night, :shrine)
  put_out(edit night, :shrine)
  skip_to(edit night, 14_400)
  festival.finish(night)
  expect festival.outcome() == :shrine_dark
}

test "six stalls and a taper can't save a second night whose shrine is dark from 5:10 am" {
  var festival = morning_with(0), night = festival.dusk()
  visit(edit night, :shrine)
  for stall in 1..=6 {
    skip_to(edit night, stall * 2000)
    night.tick()
    owner = night.lantern_owners()[stall]
    stand_at(edit night, night.candle_of(owner).position)
    visit(edit night, owner)
  }

  put_out(edit night, :shrine)
  skip_to(edit night, 12_900)
  expect clock(night.fire.now) == "5:10 am" and night.lit_trades().size == 6
  expect night.fire.living_count() == 7 and advice.advise(night, is_festival: true) == :dark_shrine

  skip_to(edit night, 14_400)
  festival.finish(night)
  chronicle = Chronicle(festival.nights)
  expect festival.outcome() == :shrine_dark and chronicle.chapters.size == 2
  expect chronicle.flames.count(flame => flame.death?.cause == :dawn) == 7
}

// The purse, the shrine's seconds of wax and the spare candles.
fn figures(festival: Festival) -> (Int, Int, Int) {
  (festival.purse, festival.stock().shrine_wax / 60, festival.stock().spares.candles())
}

test "the shrine's flame moves to a whole, trimmed candle, which lasts 120 seconds untended" {
  var festival = morning_with_candles(500, 2 * 60, 2)
  festival.change_candle()
  expect figures(festival) == (500, 190, 1) and festival.change_refusal() == :already_changed
  expect festival.nights == morning_with(500).nights and festival.kept_ancestors() == 6

  var night = festival.dusk()
  expect night.fire.living_count() == 1 and night.candle_of(:shrine).vigor == 2000
  blow(edit night, ticks: 50 * 60)
  expect night.candle_of(:shrine).wax == 140 * 60 and night.candle_of(:shrine).needs_trim()
  blow(edit night, ticks: 70 * 60)
  expect night.fire.flames[0].death == Death { tick: 120 * 60, cause: :burned_down }

  festival.finish(night)
  branches = Chronicle(festival.nights).family().branches
  expect branches.size == 10 and branches[6].generation == 7
}

test "a bought candle that goes in the shrine can't be taken back" {
  var festival = morning_with_candles(100, 20 * 60, 0)
  expect festival.change_refusal() == :no_spare
  buy_all(edit festival, [:candle, :candle])
  festival.change_candle()
  expect figures(festival) == (40, 190, 1)
  for _ in 0..2 {
    festival.take_back(:candle)
    expect figures(festival) == (70, 190, 0)
  }
}

test "the shrine gets an older spare before a bought one, even if it's part burned" {
  (whole, part_burned, seconds) = each((1, List<CandleWax>(), 190), (0, [60 * 60], 60))
  var festival = morning_with_candles(100, 20 * 60, whole, part_burned: part_burned)
  festival.buy(:candle)
  festival.change_candle()
  festival.take_back(:candle)
  expect figures(festival) == (100, seconds, 0)
}

test "a spare with less wax than the shrine's candle won't do, so a bought one is used" {
  var festival = morning_with_candles(100, 6000, 0, part_burned: [5999])
  expect festival.change_refusal() == :spares_too_short
  festival.buy(:candle)
  festival.change_candle()
  festival.take_back(:candle)
  expect figures(festival) == (70, 190, 2) and festival.stock().spares.part_burned == [5999, 6000]
  expect morning_with_candles(0, 6000, 0, part_burned: [6000]).change_refusal() is none
}

test "the candle that comes out is kept unless it's a stub" {
  (wax, spares) = each((1, 0), (1709, 0), (1710, 1), (11_400, 1))
  var festival = morning_with_candles(0, wax, 1)
  festival.change_candle()
  expect figures(festival) == (0, 190, spares)
  expect festival.stock().spares.part_burned.map(left => Int(left)) == List.filled(spares, wax)
}

test "a stub can be changed each morning, but only once" {
  var festival = morning_with_candles(0, 2 * 60, 3)
  for spares in [2, 1] {
    for _ in 0..2 { festival.change_candle() }
    expect figures(festival) == (0, 190, spares)
    var night = festival.dusk()
    blow(edit night, ticks: 110 * 60)
    skip_to(edit night, 14_400)
    festival.finish(night)
  }
}

test "the candle that came out can go back in on a later morning, with no more wax than it had" {
  var festival = morning_with_candles(0, 100 * 60, 1)
  festival.change_candle()
  var night = festival.dusk()
  blow(edit night, ticks: 110 * 60)
  skip_to(edit night, 14_400)
  festival.finish(night)
  expect figures(festival) == (0, 20, 1)
  festival.change_candle()
  expect figures(festival) == (0, 100, 0)
}

type Chore = buy | take_back | change | burn(u8)

test "the candles agree with a plain list of them" (
  first_wax: u8,
  spares: u8,
  chores: List<Chore>,
) {
  var shrine = 1 + 44 * Int(first_wax), older = List.filled(spares % 3, 11_400)
  var purse = 90, today = 0, is_changed = false
  var festival = morning_with_candles(purse, shrine, older.size)
  for chore in chores {
    match chore {
      :buy => {
        festival.buy(:candle)
        if purse >= 30 { (purse, today) = (purse - 30, today + 1) }
      }
      :take_back => {
        festival.take_back(:candle)
        if today > 0 { (purse, today) = (purse + 30, today - 1) }
      }
      :change => {
        festival.change_candle()
        has_older = older.any(wax => wax >= shrine)
        if not is_changed and (has_older or today > 0) {
          was = shrine
          older.sort()
          shrine = if has_older { older.remove(older.size - 1) } else { 11_400 }
          if not has_older { today -= 1 }
          if was >= 1710 { older.push(was) }
          is_changed = true
        }
      }
      :burn(share) => if festival.nights.size < 4 {
        shrine = 1 + (shrine - 1) * share / 255
        var night = festival.dusk()
        burn_down_to(edit night, :shrine, shrine)
        skip_to(edit night, 14_400)
        festival.finish(night)
        older.grow_by(today, 11_400)
        (today, is_changed) = (0, false)
      }
    }

    stock = festival.stock()
    whole = List.filled(stock.spares.whole_candles, 11_400)
    expect (festival.purse, Int(stock.shrine_wax)) == (purse, shrine)
    expect (stock.spares.part_burned.map(wax => Int(wax)) + whole).sorted()
      == older.sorted() + List.filled(today, 11_400)
  }
}

type Deal = buy(Ware) | take_back(Ware) | sleep

test "the purse and the stock agree with a plain count" (coins: u8, deals: List<Deal>) {
  var festival = morning_with(2 * Int(coins))
  var purse = 2 * Int(coins), owned = [1, 2, 4], today = [0, 0, 0]
  prices = [20, 30, 80]
  for deal in deals {
    match deal {
      :buy(ware) => {
        festival.buy(ware)
        if purse < prices[Int(ware)] or (ware == :screen and owned[2] == 6) { continue }
        purse -= prices[Int(ware)]
        owned[Int(ware)] += 1
        today[Int(ware)] += 1
      }
      :take_back(ware) => {
        festival.take_back(ware)
        if today[Int(ware)] == 0 { continue }
        purse += prices[Int(ware)]
        owned[Int(ware)] -= 1
        today[Int(ware)] -= 1
      }
      :sleep => if festival.nights.size < 4 {
        skip_night(edit festival)
        today = [0, 0, 0]
      }
    }
  }

  stock = festival.stock()
  expect festival.purse == purse
  expect [Int(stock.spares.tapers), Int(stock.spares.candles()), Int(stock.screens)] == owned
}
