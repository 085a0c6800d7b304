// The paving, which is painted once.
import browser
import math { tau }
import random { Rng }
import ../rules/geometry { Point, direction, point }
import ../rules/square { Shape }
import ./shapes { Pen, disc, oval, slab }

const course_width = 19.0
const stone_length = 28.0

pub fn draw(pen: Pen, shape: Shape) {
  var rng = random.new(7)
  extent = shape.extent()
  slab(pen, shape.shrine(), extent.x, extent.y, "#524a49")
  for course in 2..39 { lay_course(pen, shape.shrine(), course, edit rng) }
  plant_corners(pen, extent, edit rng)
  draw_plinth(pen, shape.shrine())
}

// The stones are laid in rings round the shrine, and every sixth ring is brick.
fn lay_course(pen: Pen, center: Point, course: Int, edit rng: Rng) {
  radius = F64(course) * course_width
  count = (radius * tau / stone_length).to_int_clamped(1, 1000)
  start = rng.float()
  tint = if course % 6 == 5 { "14 22%" } else { "22 11%" }
  for stone in 0..count {
    pen.save()
    pen.translate(center.x, center.y)
    pen.rotate((F64(stone) + start) / F64(count) * tau)
    color = "hsl({tint} {44 + rng.below(10)}%)"
    slab(pen, point(radius, 0.0), course_width - 2.0, stone_length - 2.0, color, corner: 5.0)
    pen.restore()
  }
}

fn plant_corners(pen: Pen, extent: Point, edit rng: Rng) {
  for corner in [point(0.0, 0.0), point(1.0, 0.0), point(0.0, 1.0), point(1.0, 1.0)] {
    for leaf in 0..420 {
      spot = corner.times(extent) + direction(rng.float() * tau) * (115.0 * rng.float().sqrt())
      if leaf < 240 {
        disc(pen, spot, 9.0 + 12.0 * rng.float(), "hsl(150 26% {14 + leaf / 14}%)")
      } else {
        disc(pen, spot, 1.5 + 2.5 * rng.float(), "hsl(345 90% {76 + rng.below(16)}%)")
      }
    }
  }
}

fn draw_plinth(pen: Pen, shrine: Point) {
  disc(pen, shrine, 27.0, "#766d66")
  for step, radius in [44.0, 32.0, 20.0] {
    top = shrine + point(0.0, 42.0 - 6.0 * F64(step))
    oval(pen, top + point(0.0, 6.0), radius, radius * 0.48, "#5a514d")
    oval(pen, top, radius, radius * 0.48, "#a3988c")
  }
}
