// What the player does in a night: walking, tending lanterns and moving screens.
import ./burning { none_burned }
import ./candle { Candle }
import ./fire { keeps_history, lanterns_stay, no_wax_returns }
import ./geometry { Point, distance, point }
import ./night { Night, Owner }
import ./screens
import ./spares { Spares }
import ./walking

pub const stride = 2.9

// The lamplighter stops this far from a lantern, which is close enough for the wicks to touch.
const tending_distance = 18.0

// How far off a lantern or a screen can be, for a key to choose it.
const arms_length = 70.0

// A screen that's carried is held this far upwind of the taper.
const carrying_gap = 30.0

pub type Errand = rest | walk_to(Point) | tend(Owner)

// A screen is dragged by the pointer, or carried along by the lamplighter.
pub type Grip = free | dragging(screen: Int, offset: Point) | carrying(screen: Int)

pub data Lamplighter {
  // Where the tip of the taper is.
  position: Point,
  errand: Errand = :rest,
  // The way to walk whenever there's no errand. It's a unit vector, or zero to stand still.
  steering: Point = point(0.0, 0.0),
  grip: Grip = :free,
  faces_east: Bool = true,
  spares: Spares,
}

pub fn Lamplighter.new(shrine: Point, take spares: Spares) -> Lamplighter {
  Lamplighter { position: shrine + point(-56.0, 22.0), spares }
}

pub fn Lamplighter.is_walking(self) -> Bool { @errand != :rest or @steering != point(0.0, 0.0) }

pub fn Lamplighter.held_screen(self) -> Int? {
  match @grip {
    :free => none
    :dragging(screen, _) | :carrying(screen) => screen
  }
}

// A stub is replaced when it's tended.
pub fn is_stub(held: Candle) -> Bool { held.kind.is_stub(held.wax) }

// The owner of the lantern that's closest to a place, if any is within this distance of it.
pub fn lantern_near(night: Night, place: Point, within: F64) -> Owner? {
  gaps =
    night.lantern_owners().map(owner => (owner, distance(night.candle_of(owner).position, place)))
  (owner, gap) = try gaps.min_by(pair => pair.1)
  if gap <= within { owner } else { none }
}

pub fn tend_nearest(edit night: Night) {
  owner = lantern_near(night, night.lamplighter.position, arms_length) else return
  night.set_errand(:tend(owner))
}

// Picks up the screen that's at hand, or puts down the one that's held.
pub fn lift_or_drop(edit night: Night) {
  at_hand = screens.nearest(night.screens, night.lamplighter.position, arms_length)
  match (night.lamplighter.grip, at_hand) {
    (:free, some(screen)) => night.set_grip(:carrying(screen))
    else => night.set_grip(:free)
  }
}

pub fn drag_to(edit night: Night, place: Point) {
  :dragging(screen, offset) = night.lamplighter.grip else return
  night.screens[screen].move_to(place + offset, night.wind, night.shape)
}

// Chores neither burn wax nor make it, and never put out the last flame.
spec fn keeps_the_fire(before: Night, after: Night) -> Bool {
  after.wax_gone() == before.wax_gone()
    and after.fire.now == before.fire.now
    and none_burned(
      before.fire.candles, after.fire.candles, after.owners, before.lamplighter.errand,
      before.lamplighter.spares.part_burned,
    )
    and no_wax_returns(before.fire.candles, after.fire.candles)
    and lanterns_stay(before.fire.candles, after.fire.candles)
    and keeps_history(before.fire.flames, after.fire.flames)
    and after.fire.all_touch_their_parents(before.fire.flames.size)
    and (before.fire.living_count() == 0 or after.fire.living_count() > 0)
}

// Does one tick of the lamplighter's work.
pub fn work(edit night: Night) {
  claim keeps_the_fire(old night, night)

  night.replace_spent_taper()
  run_errand(edit night)
  settle_screens(edit night)
}

fn run_errand(edit night: Night) {
  claim keeps_the_fire(old night, night)

  here = night.lamplighter.position
  match night.lamplighter.errand {
    // Even unsteered, the lamplighter steps out of a cart's way.
    :rest => night.walk(here + night.lamplighter.steering * (2.0 * stride))
    :walk_to(place) => {
      goal = walking.beside(night.wind.obstacles, night.shape.confine(place))
      if distance(here, goal) <= 2.0 * stride { night.set_errand(:rest) }
      night.walk(goal)
    }
    :tend(owner) if not night.lantern_owners().has(owner) => night.set_errand(:rest)
    :tend(owner) => {
      lantern = night.candle_of(owner).position
      if distance(here, lantern) <= tending_distance {
        night.tend(owner)
        night.set_errand(:rest)
      } else {
        night.walk(lantern)
      }
    }
  }
}

// Turns the screen that's held to face the wind, and lets the carts shove the others aside.
fn settle_screens(edit night: Night) {
  claim identical(night.fire, old night.fire) and identical(night.owners, old night.owners)
  claim identical(night.market, old night.market)
    and identical(night.lamplighter, old night.lamplighter)

  upwind = night.lamplighter.position - night.wind.heading * carrying_gap
  for id, edit screen in night.screens {
    place = if night.lamplighter.grip == :carrying(id) { upwind } else { screen.center }
    screen.move_to(place, night.wind, night.shape)
    if night.lamplighter.held_screen() == id { screen.turn_to_face(night.wind) }
  }
}
