// Whole nights, played by a simple player, to show that the game can be won but isn't given away.
import ./chores
import ./festival { Festival }
import ./geometry { distance, point }
import ./night { Night, Owner }
import ./helpers { let_pass, struck }
import ./square { Shape }

pub fn play(seed: Int, uses_screens: Bool) -> Night {
  var night = struck(seed: seed)
  play_out(edit night, uses_screens)
  night
}

// The player makes one move a second.
pub fn play_out(edit night: Night, uses_screens: Bool) {
  var second = 0
  while night.phase() == :burning {
    if uses_screens and second % 2 == 1 {
      shelter(edit night, second / 2 % night.screens.size)
    } else if next_stop(night) is some(owner) {
      night.set_errand(:tend(owner))
    } else {
      night.pinch_taper()
    }

    let_pass(edit night, 1)
    second += 1
  }
}

fn next_stop(night: Night) -> Owner? {
  lit = night.lantern_owners().filter(owner => night.candle_of(owner).is_lit())
  needy = night.lantern_owners()
    .filter(owner => not lit.has(owner) or night.candle_of(owner).needs_trim())
  if needy.is_empty() { return none }

  choices = if night.candle_of(:lamplighter).is_lit() { needy } else { lit }
  choices.min_by(owner => distance(night.candle_of(owner).position, night.lamplighter.position))
}

fn shelter(edit night: Night, screen: Int) {
  owner = night.lantern_owners().get(screen) else return
  night.set_grip(:dragging(screen, point(0.0, 0.0)))
  chores.drag_to(edit night, night.candle_of(owner).position - night.wind.heading * 30.0)
}

test "a player who moves the screens sees the dawn, and earns more than one who doesn't" {
  set_time_limit(120s)
  seed = each(1..4)
  careful = play(seed, true)
  careless = play(seed, false)
  expect careful.phase() == :dawn and careful.market.coins > careless.market.coins
}

// The figures were taken from the game as it was before a festival's nights started gently.
test "a single night plays as it always has" {
  set_time_limit(120s)
  (seed, figures) = each((1, (427, 71, 109_080)), (2, (452, 67, 83_611)), (3, (453, 70, 104_287)))
  night = play(seed, true)
  wax = night.fire.candles.sum(held => Int(held.wax))
  expect (night.market.coins, night.fire.flames.size, wax) == figures
}

// This player keeps one screen at the shrine, and goes back to it for the last hour or the last
// taper.
fn mind_the_shrine(edit night: Night) {
  var second = 0
  while night.phase() == :burning {
    shrine = night.candle_of(:shrine)
    is_late = second >= 210 or night.lamplighter.spares.tapers == 0
    shelter(edit night, if second % 2 == 0 { 0 } else { second / 2 % night.screens.size })
    if shrine.is_lit() and (shrine.needs_trim() or chores.is_stub(shrine)) {
      night.set_errand(:tend(:shrine))
    } else if not (is_late and shrine.is_lit()) and next_stop(night) is some(owner) {
      night.set_errand(:tend(owner))
    } else {
      night.pinch_taper()
    }

    let_pass(edit night, 1)
    second += 1
  }
}

// Plays up to this many nights, and buys back up to four tapers and four candles each morning.
pub fn play_festival(seed: Int, shape: Shape, nights: Int) -> Festival {
  var festival = Festival(seed, shape)
  while festival.outcome() is none and festival.nights.size < nights {
    var night = festival.dusk()
    mind_the_shrine(edit night)
    festival.finish(night)
    if not festival.is_morning() { break }
    for _ in festival.stock().spares.tapers..4 { festival.buy(:taper) }
    for _ in festival.stock().spares.candles()..4 { festival.buy(:candle) }
    festival.buy(:screen)
  }

  festival
}

test "a player who minds the shrine and goes shopping wins the festival" {
  set_time_limit(120s)
  festival = play_festival(each(1..4), each(Shape.wide, Shape.tall), 5)
  expect festival.outcome() == :won and festival.purse > 0
}
