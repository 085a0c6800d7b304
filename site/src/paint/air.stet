// The smoke. Its streaks are long where the wind is fast, and it hangs in puffs where it's calm.
import browser
import ../rules/candle { Kind }
import ../rules/geometry { ease, point }
import ../rules/smoke { Smoke, Wisp }
import ./shapes { Pen, glow, line }

// One soft puff is painted ahead and stamped for each wisp, which is cheaper than a gradient each.
pub fn new_puff() -> Pen {
  puff = shapes.new_layer(point(64.0, 64.0), 1.0)
  glow(puff, point(32.0, 32.0), 32.0, "205 212 240", 1.0)
  puff
}

pub fn draw(pen: Pen, drifting: Smoke, puff: Pen) {
  // A puff is soft already, and smoothing hundreds of them is slow without a GPU.
  pen.image_smoothing_enabled = false
  for wisp in drifting.wisps {
    draw_wisp(pen, wisp, puff)
    if wisp.source == :haze { draw_thread(pen, wisp) }
  }

  pen.image_smoothing_enabled = true
  pen.global_alpha = 1
}

fn draw_wisp(pen: Pen, wisp: Wisp, puff: Pen) {
  speed = wisp.velocity.length()
  (radius, thickness) = match wisp.source {
    :haze => (24.0 - 13.0 * ease(10.0, 70.0, speed), 0.13)
    :flame => (4.0 + 16.0 * wisp.progress(), 0.12)
    :soot => (6.0 + 22.0 * wisp.progress(), 0.17)
  }

  half_length = radius + 0.7 * speed * ease(0.0, 0.5, wisp.progress())
  pen.save()
  pen.global_alpha = thickness * wisp.opacity()
  pen.translate(wisp.position.x, wisp.position.y)
  pen.rotate(wisp.velocity.y.atan2(wisp.velocity.x))
  pen.draw_image(puff.canvas, -half_length, -radius, 2.0 * half_length, 2.0 * radius)
  pen.restore()
}

// The smoke is drawn out into bright threads where the wind is near what a lantern can bear.
fn draw_thread(pen: Pen, wisp: Wisp) {
  danger = ease(0.75, 1.15, wisp.velocity.length() / F64(Kind.lantern.bears))
  if danger == 0.0 { return }
  pen.global_alpha = 0.4 * danger * wisp.opacity()
  line(pen, wisp.trail + [wisp.position], 1.2, "#c4d6ff")
}
