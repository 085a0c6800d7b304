// What a press on the square means.
import ./chores
import ./geometry { Point, distance }
import ./night { Night, Owner }
import ./screens
import ./square { stall_radius }

const shade_radius = 19.0
const near_screen = 32.0

// This takes in most of the speech bubble above a lantern, which people will click too.
const near_lantern = 68.0

pub type Target = lantern(Owner) | screen(Int) | ground

// A screen often stands right beside a lantern, so there the lantern gets only its own shade.
pub fn target_at(night: Night, place: Point) -> Target {
  if chores.lantern_near(night, place, shade_radius) is some(owner) { return :lantern(owner) }
  if screens.nearest(night.screens, place, near_screen) is some(screen) { return :screen(screen) }
  if chores.lantern_near(night, place, near_lantern) is some(owner) { return :lantern(owner) }
  for stall in night.market.stalls {
    if distance(stall.pitch.center, place) <= stall_radius { return :lantern(:stall(stall.trade)) }
  }

  :ground
}

// Returns whether the press took hold of a screen.
pub fn press(edit night: Night, place: Point) -> Bool {
  target = target_at(night, place)
  match target {
    :lantern(owner) => night.set_errand(:tend(owner))
    :screen(id) => night.set_grip(:dragging(id, night.screens[id].center - place))
    :ground => night.set_errand(:walk_to(place))
  }

  target is :screen(_)
}
