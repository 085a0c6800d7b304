// What the player does in a night: walking, tending lanterns and moving screens.
import ./candle { Candle }
import ./geometry { Point, distance, point }
import ./night { Night, Owner }
import ./screens
import ./walking

const stride = 2.9

// The lamplighter stops this far from a lantern, which is close enough for the wicks to touch.
const tending_distance = 18.0

// How far off a lantern or a screen can be, for a key to choose it.
const arms_length = 70.0

// A screen that's carried is held this far upwind of the taper.
const carrying_gap = 30.0

// A candle with less than this share of its wax is a stub, and is replaced when it's tended.
const stub_share = 0.15

pub type Errand = rest | walk_to(Point) | steer(Point) | tend(Owner)

// A screen is dragged by the pointer, or carried along by the lamplighter.
pub type Grip = free | dragging(screen: Int, offset: Point) | carrying(screen: Int)

pub data Lamplighter {
  // Where the tip of the taper is.
  position: Point,
  errand: Errand = :rest,
  grip: Grip = :free,
  faces_east: Bool = true,
  spare_tapers: Size = 4,
  spare_candles: Size = 6,
}

pub fn Lamplighter.new(shrine: Point) -> Lamplighter {
  Lamplighter { position: shrine + point(-56.0, 22.0) }
}

pub fn Lamplighter.held_screen(self) -> Int? {
  match @grip {
    :free => none
    :dragging(screen, _) | :carrying(screen) => screen
  }
}

pub fn is_stub(held: Candle) -> Bool { held.fullness() < stub_share }

// The owner of the lantern that's closest to a place, if any is within this distance of it.
pub fn lantern_near(night: Night, place: Point, within: F64) -> Owner? {
  gaps =
    night.lantern_owners().map(owner => (owner, distance(night.candle_of(owner).position, place)))
  (owner, gap) = try gaps.min_by(pair => pair.1)
  if gap <= within { owner } else { none }
}

pub fn tend_nearest(edit night: Night) {
  owner = lantern_near(night, night.lamplighter.position, arms_length) else return
  night.lamplighter.errand = :tend(owner)
}

// Picks up the screen that's at hand, or puts down the one that's held.
pub fn lift_or_drop(edit night: Night) {
  at_hand = screens.nearest(night.screens, night.lamplighter.position, arms_length)
  night.lamplighter.grip = match (night.lamplighter.grip, at_hand) {
    (:free, some(screen)) => :carrying(screen)
    else => :free
  }
}

pub fn drag_to(edit night: Night, place: Point) {
  :dragging(screen, offset) = night.lamplighter.grip else return
  night.screens[screen].move_to(place + offset, night.wind, night.shape)
}

// The last flame can't be pinched out, since that would end the night by a slip of the hand.
pub fn can_pinch(night: Night) -> Bool {
  night.candle_of(:lamplighter).is_lit() and night.fire.living_count() > 1
}

pub fn pinch_taper(edit night: Night) {
  claim if old night.fire.living_count() > 0 { night.fire.living_count() > 0 }

  if can_pinch(night) { night.fire.pinch(night.candle_id(:lamplighter)) }
}

// Does one tick of the lamplighter's work.
pub fn work(edit night: Night) {
  replace_spent_taper(edit night)
  run_errand(edit night)
  settle_screens(edit night)
}

fn replace_spent_taper(edit night: Night) {
  if night.candle_of(:lamplighter).wax > 0 or night.lamplighter.spare_tapers == 0 { return }
  night.lamplighter.spare_tapers -= 1
  night.give_candle(:lamplighter, :taper, night.lamplighter.position)
}

fn run_errand(edit night: Night) {
  here = night.lamplighter.position
  match night.lamplighter.errand {
    // Even at rest, the lamplighter steps out of a cart's way.
    :rest => walk(edit night, here)
    :steer(heading) => walk(edit night, here + heading * (2.0 * stride))
    :walk_to(place) => {
      goal = walking.beside(night.wind.obstacles, night.shape.confine(place))
      if distance(here, goal) <= 2.0 * stride { night.lamplighter.errand = :rest }
      walk(edit night, goal)
    }
    :tend(owner) if not night.lantern_owners().has(owner) => night.lamplighter.errand = :rest
    :tend(owner) => {
      lantern = night.candle_of(owner).position
      if distance(here, lantern) > tending_distance {
        walk(edit night, lantern)
      } else {
        tend(edit night, owner)
        night.lamplighter.errand = :rest
      }
    }
  }
}

fn walk(edit night: Night, goal: Point) {
  here = night.lamplighter.position
  next = night.shape.confine(walking.step(here, goal, stride, night.wind.obstacles))
  if (goal.x - here.x).abs() > 1.0 { night.lamplighter.faces_east = goal.x > here.x }
  night.lamplighter.position = next
  night.fire.carry(night.candle_id(:lamplighter), next)
}

// Does all that a lantern needs. The taper takes a light first, so that a stub's flame lives on in
// the candle that replaces it.
fn tend(edit night: Night, owner: Owner) {
  taper = night.candle_id(:lamplighter)
  lantern = night.candle_id(owner)
  _ = night.fire.pass_flame(lantern, taper)

  has_light = night.fire.candles[taper].is_lit()
  if has_light and is_stub(night.candle_of(owner)) and night.lamplighter.spare_candles > 0 {
    night.lamplighter.spare_candles -= 1
    night.fire.pinch(lantern)
    night.give_candle(owner, :lantern, night.candle_of(owner).position)
  }

  _ = night.fire.pass_flame(taper, night.candle_id(owner))
  night.fire.trim(night.candle_id(owner))
}

// Turns the screen that's held to face the wind, and lets the carts shove the others aside.
fn settle_screens(edit night: Night) {
  upwind = night.lamplighter.position - night.wind.heading * carrying_gap
  for id, edit screen in night.screens {
    place = if night.lamplighter.grip == :carrying(id) { upwind } else { screen.center }
    screen.move_to(place, night.wind, night.shape)
    if night.lamplighter.held_screen() == id { screen.turn_to_face(night.wind) }
  }
}
