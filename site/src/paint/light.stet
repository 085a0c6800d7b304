// The dark, and the flames that push it back.
import browser
import ../rules/candle { Candle, full_vigor }
import ../rules/geometry { Point, ease, point }
import ../rules/night { Night, Owner, dawn }
import ./shapes { Pen, glow, line, oval, slab }

pub fn hue_of(owner: Owner) -> Int {
  if owner is :stall(trade) { trade.hue } else { 40 }
}

// Paints how much light falls on each place. The scene is then multiplied by it.
pub fn draw_illumination(pen: Pen, night: Night, time: F64) {
  daybreak = ease(0.86, 1.05, F64(night.fire.now) / F64(dawn))
  pen.global_composite_operation = :source_over
  pen.fill_style =
    "rgb({62.0 + 150.0 * daybreak} {74.0 + 85.0 * daybreak} {132.0 + 45.0 * daybreak})"
  pen.fill_rect(0, 0, night.shape.extent().x, night.shape.extent().y)

  // What the player can move is never quite lost in the dark.
  pen.global_composite_operation = :screen
  glow(pen, night.lamplighter.position + point(0.0, 14.0), 70.0, "150 140 130", 0.5)
  for screen in night.screens { glow(pen, screen.center, 100.0, "150 140 120", 0.4) }

  for stall in night.market.stalls {
    if night.candle_of(:stall(stall.trade)).is_lit() {
      glow(pen, stall.pitch.center, 140.0, "255 205 120", 0.9)
    }
  }

  for held in night.fire.candles {
    flame = held.flame else continue
    age = F64(night.fire.now - night.fire.flames[flame].born)
    growth = if night.is_kept(flame) { 1.0 } else { ease(0.0, 25.0, age) }
    radius = if held.kind == :taper { 150.0 } else { 270.0 }
    glow(pen, held.position, radius * growth * brightness(held, time), "255 168 52", 1.0)
  }
}

// A flame dims and flickers harder as it gutters.
fn brightness(held: Candle, time: F64) -> F64 {
  health = F64(held.vigor) / F64(full_vigor)
  flicker = (time * 11.0 + held.position.x).sin() * (time * 6.3 + held.position.y).sin()
  0.4 + 0.6 * health + flicker * (0.1 - 0.08 * health)
}

pub fn draw_candles(pen: Pen, night: Night, time: F64) {
  for owner in night.lantern_owners() { draw_lantern(pen, night.candle_of(owner), hue_of(owner)) }
  draw_taper(pen, night.candle_of(:lamplighter))
  for held in night.fire.candles {
    if held.is_lit() {
      draw_flame(pen, held.position, brightness(held, time), night.wind.at(held.position))
    }
  }
}

// The candle under the paper shade shortens as its wax burns.
fn draw_lantern(pen: Pen, held: Candle, hue: Int) {
  at = held.position
  line(pen, [at + point(0.0, 14.0), at + point(0.0, 36.0)], 2.0, "#17121c")
  oval(pen, at + point(0.0, 36.0), 9.0, 3.0, "#17121c")
  height = 20.0 * held.fullness()
  wax_color = if held.is_lit() { "#fff3d6" } else { "#a9a8bd" }
  slab(pen, at + point(0.0, 35.0 - height / 2.0), 7.0, height, wax_color, corner: 1.0)

  if held.is_lit() {
    oval(pen, at, 15.0, 16.0, "hsl({hue} 70% 42%)")
    oval(pen, at, 10.0, 15.0, "#f08a2cb0")
  } else {
    oval(pen, at, 15.0, 16.0, "hsl({hue} 24% 42%)")
    oval(pen, at, 10.0, 15.0, "#1b1c36b0")
    line(pen, [at + point(0.0, 12.0), at + point(0.0, 6.0), at + point(1.5, 4.0)], 1.5, "#a9a8bd")
  }

  for y in [-15.5, 15.0] { slab(pen, at + point(0.0, y), 14.0, 3.5, "#2b1712") }
}

fn draw_taper(pen: Pen, taper: Candle) {
  tip = taper.position + point(0.0, 4.0)
  line(pen, [tip, tip + point(0.0, 17.0)], 1.5, "#8a6a30")
  if taper.wax > 0 {
    line(pen, [tip, tip + point(0.0, 15.0 * taper.fullness())], 3.5, "#f3e6c8")
  }
}

// A teardrop that leans with the wind at its own position.
pub fn draw_flame(pen: Pen, at: Point, size: F64, wind: Point) {
  pen.global_composite_operation = :lighter
  glow(pen, at, 52.0 * size, "255 150 50", 0.42)
  pen.global_composite_operation = :source_over

  lean = point(wind.x * 0.085, wind.y * 0.035 - 15.0)
  teardrop(pen, at + point(0.0, 3.0), lean * size, 6.0 * size, "#ffd460")
  teardrop(pen, at + point(0.0, 3.0), lean * (0.65 * size), 3.8 * size, "#fffdf2")
}

fn teardrop(pen: Pen, base: Point, lean: Point, width: F64, color: Str) {
  tip = base + lean
  pen.fill_style = color
  pen.begin_path()
  pen.move_to(tip.x, tip.y)
  pen.quadratic_curve_to(base.x + 1.9 * width, base.y + 0.6 * width, base.x, base.y + width)
  pen.quadratic_curve_to(base.x - 1.9 * width, base.y + 0.6 * width, tip.x, tip.y)
  pen.fill()
}
