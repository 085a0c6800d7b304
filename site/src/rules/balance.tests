// Whole nights, played by a simple player, to show that the game can be won but isn't given away.
import ./chores
import ./geometry { distance, point }
import ./night { Night, Owner }
import ./nights { let_pass, struck }

pub fn play(seed: Int, uses_screens: Bool) -> Night {
  var night = struck(seed: seed)
  play_out(edit night, uses_screens)
  night
}

// The player makes one move a second.
pub fn play_out(edit night: Night, uses_screens: Bool) {
  var second = 0
  while night.phase() == :burning {
    if uses_screens and second % 2 == 1 {
      shelter(edit night, second / 2 % night.screens.size)
    } else if next_stop(night) is some(owner) {
      night.set_errand(:tend(owner))
    } else {
      night.pinch_taper()
    }

    let_pass(edit night, 1)
    second += 1
  }
}

fn next_stop(night: Night) -> Owner? {
  lit = night.lantern_owners().filter(owner => night.candle_of(owner).is_lit())
  needy = night.lantern_owners()
    .filter(owner => not lit.has(owner) or night.candle_of(owner).needs_trim())
  if needy.is_empty() { return none }

  choices = if night.candle_of(:lamplighter).is_lit() { needy } else { lit }
  choices.min_by(owner => distance(night.candle_of(owner).position, night.lamplighter.position))
}

fn shelter(edit night: Night, screen: Int) {
  owner = night.lantern_owners().get(screen) else return
  night.set_grip(:dragging(screen, point(0.0, 0.0)))
  chores.drag_to(edit night, night.candle_of(owner).position - night.wind.heading * 30.0)
}

test "a player who moves the screens sees the dawn, and earns more than one who doesn't" {
  set_time_limit(120s)
  seed = each(1..4)
  careful = play(seed, true)
  careless = play(seed, false)
  expect careful.phase() == :dawn and careful.market.coins > careless.market.coins
}
