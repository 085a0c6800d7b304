// What a press on the square means.
import ./bubbles { Bubble }
import ./chores
import ./geometry { Point, distance }
import ./night { Night, Owner }
import ./screens
import ./square { stall_radius }

const shade_radius = 19.0
const near_screen = 32.0
const near_lantern = 68.0

pub type Target = lantern(Owner) | screen(Int) | ground

// A screen often stands right beside a lantern, so there the lantern gets only its own shade.
pub fn target_at(night: Night, showing: [Bubble], place: Point) -> Target {
  if chores.lantern_near(night, place, shade_radius) is some(owner) { return :lantern(owner) }
  if screens.nearest(night.screens, place, near_screen) is some(screen) { return :screen(screen) }
  if showing.last_where(bubble => bubble.covers(place)) is some(top) { return :lantern(top.owner) }
  if chores.lantern_near(night, place, near_lantern) is some(owner) { return :lantern(owner) }
  for stall in night.market.stalls {
    if distance(stall.pitch.center, place) <= stall_radius { return :lantern(:stall(stall.trade)) }
  }

  :ground
}

spec fn is_on_top(showing: [Bubble], at: Int, place: Point) -> Bool {
  showing[at].covers(place)
    and every later in at + 1..showing.size { not showing[later].covers(place) }
}

// Returns whether the press took hold of a screen.
pub fn press(edit night: Night, showing: [Bubble], place: Point) -> Bool {
  // A lantern's shade comes first, and then a screen, whatever bubble lies over them.
  spec shade = chores.lantern_near(old night, place, shade_radius)
  spec is_on_screen = screens.nearest(old night.screens, place, near_screen) is not none
  claim if shade is some(owner) { night.lamplighter.errand == :tend(owner) }
  claim result == (shade is none and is_on_screen)
  claim if result {
    identical(night.lamplighter.errand, old night.lamplighter.errand)
  }

  // Anywhere else on a bubble, the one that's on top gets its lantern tended.
  claim every at, bubble in showing {
    if shade is none and not is_on_screen and is_on_top(showing, at, place) {
      night.lamplighter.errand == :tend(bubble.owner)
    }
  }

  target = target_at(night, showing, place)
  match target {
    :lantern(owner) => night.set_errand(:tend(owner))
    :screen(id) => night.set_grip(:dragging(id, night.screens[id].center - place))
    :ground => night.set_errand(:walk_to(place))
  }

  target is :screen(_)
}
