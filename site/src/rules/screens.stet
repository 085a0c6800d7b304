// The paper screens, which are the only shelter that the player can move.
import ./geometry { Point, distance }
import ./square { Shape }
import ./supplies { ScreenCount }
import ./walking
import ./wind { Wind }

const half_length = 54.0

// A screen runs from `center - arm` to `center + arm`.
pub data Screen { center: Point, arm: Point }

// Each is how far along and how far across. The last two are for screens that have been bought.
const starting_places = [
  (340.0, 366.0), (430.0, 366.0), (770.0, 366.0), (860.0, 366.0), (120.0, 565.0), (1080.0, 565.0),
]

pub fn at_dusk(shape: Shape, count: ScreenCount) -> List<Screen> {
  starting_places[..count].map(((along, across)) => {
    lean = if along < 600.0 { 0.6 } else { -0.6 }
    Screen { center: shape.place(along, across), arm: shape.place(lean, -0.8) * half_length }
  })
}

fn Screen.distance_to(self, place: Point) -> F64 {
  along = ((place - @center).dot(@arm) / @arm.length_squared()).clamp(-1.0, 1.0)
  distance(place, @center + @arm * along)
}

// Which screen is closest to a place, if any is within this distance of it.
pub fn nearest(screens: [Screen], place: Point, within: F64) -> Int? {
  gaps = screens.map(screen => screen.distance_to(place))
  gaps.find_where(gap => gap <= within and gaps.all(other => gap <= other))
}

// Swings part of the way toward standing square to the wind.
pub fn Screen.turn_to_face(edit self, air: Wind) {
  across = air.heading.perpendicular()
  goal = across * half_length.copysign(across.dot(@arm))
  @arm = @arm.mix(goal, 0.25).normalize_or_zero() * half_length
}

// Moves as close to a place as the stalls, the carts and the square's edges allow.
pub fn Screen.move_to(edit self, place: Point, air: Wind, shape: Shape) {
  @center = walking.beside(air.obstacles, shape.confine(place))
}
