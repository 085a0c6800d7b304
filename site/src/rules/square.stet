// The plan of the market square: its pitches, its shrine, and the carts that cross it.
import json { Json }
import ./geometry { Point, direction, point }

pub const stall_radius = 48.0
pub const cart_radius = 38.0

const length = 1200.0
const breadth = 720.0
const lantern_arm = 82.0

const first_cart_seconds = 14.0
const seconds_between_carts = 21.0
const cart_speed = 55.0

// A cart starts and ends this far outside the square, so that its lee arrives gradually.
const cart_margin = 200.0

// On a phone, the square is laid out with its long side upright.
pub type Shape = wide | tall
pub Shape is Json

// The place for one stall, and for the lantern that stands beside it.
pub data Pitch { center: Point, lantern: Point }

pub data Cart { position: Point, heading: Point }

// Each is how far along, how far across, and the bearing of its lantern in degrees.
const pitch_plan = [
  (420.0, 120.0, 80.0), (735.0, 605.0, -150.0), (800.0, 120.0, 110.0), (470.0, 605.0, -55.0),
  (150.0, 365.0, 5.0), (1050.0, 365.0, 175.0), (225.0, 145.0, 45.0), (935.0, 590.0, -125.0),
  (610.0, 110.0, 125.0), (270.0, 590.0, -35.0), (1000.0, 145.0, 145.0),
]

pub fn Shape.place(self, along: F64, across: F64) -> Point {
  match self {
    :wide => point(along, across)
    :tall => point(across, along)
  }
}

pub fn Shape.extent(self) -> Point { @place(length, breadth) }

pub fn Shape.shrine(self) -> Point { @extent() * 0.5 }

// The pitches in the order that they fill, which begins near the shrine.
pub fn Shape.pitches(self) -> List<Pitch> {
  pitch_plan.map(((along, across, bearing)) => {
    arm = direction(bearing.to_radians()) * lantern_arm
    Pitch { center: @place(along, across), lantern: @place(along + arm.x, across + arm.y) }
  })
}

// The nearest place that's comfortably inside the square.
pub fn Shape.confine(self, place: Point) -> Point {
  margin = point(24.0, 24.0)
  place.max(margin).min(@extent() - margin)
}

// The carts that are on the road, this many seconds into the night. They use two lanes in turn.
pub fn Shape.carts(self, seconds: F64) -> List<Cart> {
  var carts = List<Cart>(), departure = first_cart_seconds, is_outbound = true
  while departure <= seconds {
    along = (seconds - departure) * cart_speed - cart_margin
    if along < length + cart_margin { carts.push(@cart(along, is_outbound)) }
    departure += seconds_between_carts
    is_outbound = not is_outbound
  }

  carts
}

fn Shape.cart(self, along: F64, is_outbound: Bool) -> Cart {
  if is_outbound {
    Cart { position: @place(along, 275.0), heading: @place(1.0, 0.0) }
  } else {
    Cart { position: @place(length - along, 458.0), heading: @place(-1.0, 0.0) }
  }
}
