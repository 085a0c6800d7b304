// The solid things in the square, in their daylight colors. The dark is laid over them afterward.
import browser
import math { pi }
import ../rules/chores { Lamplighter }
import ../rules/geometry { Point, direction, ease, point }
import ../rules/market { Stall }
import ../rules/night { Night }
import ../rules/screens { Screen }
import ../rules/square { Cart }
import ./shapes { Pen, disc, line, oval, polygon, ring, slab }

const shadow = "#0000004d"
const wood = "#9a6238"
const dark_wood = "#4d2c1a"
const straw = "#e9c877"

pub fn draw(pen: Pen, night: Night, time: F64) {
  for stall in night.market.stalls {
    at(pen, stall.pitch.center, () => draw_stall(pen, stall.trade.hue, time))
    draw_customers(pen, night, stall, time)
  }

  for cart in night.carts() { at(pen, cart.position, () => draw_cart(pen, cart, time)) }
  for screen in night.screens { draw_screen(pen, screen) }
  at(pen, night.lamplighter.position, () => draw_lamplighter(pen, night.lamplighter, time))
}

// Draws something with the pen's origin at a place.
fn at(pen: Pen, place: Point, drawing: fn()) {
  pen.save()
  pen.translate(place.x, place.y)
  drawing()
  pen.restore()
}

fn draw_person(pen: Pen, head: Point, coat: Str) {
  slab(pen, head + point(0.0, 16.0), 17.0, 24.0, coat, corner: 7.0)
  disc(pen, head + point(0.0, -1.5), 7.0, "#2a1c1a")
  disc(pen, head + point(0.0, 1.0), 5.6, "#eec39a")
}

fn draw_stall(pen: Pen, hue: Int, time: F64) {
  oval(pen, point(0.0, 34.0), 54.0, 22.0, shadow)
  draw_person(pen, point(5.0 * (time * 0.9 + F64(hue)).sin(), -3.0), "hsl({hue + 150} 35% 62%)")
  oval(pen, point(0.0, 36.0), 45.0, 13.0, "hsl({hue} 45% 34%)")
  slab(pen, point(0.0, 29.0), 90.0, 15.0, "hsl({hue} 45% 34%)")
  oval(pen, point(0.0, 22.0), 46.0, 12.0, "#c08a55")
  for i, spot in [(-29.0, 20.0), (-15.0, 24.0), (0.0, 25.0), (15.0, 24.0), (29.0, 20.0)] {
    oval(pen, point(spot.0, spot.1 + 2.0), 7.0, 3.5, "#f6ecd8")
    disc(pen, point(spot.0, spot.1 - 1.0), 4.5, "hsl({hue + i % 3 * 28} 75% 55%)")
  }

  for x in [-42.0, 42.0] { line(pen, [point(x, -24.0), point(x, 22.0)], 3.0, dark_wood) }
  draw_canopy(pen, hue)
}

// A striped cone, with a scallop at the foot of each stripe.
fn draw_canopy(pen: Pen, hue: Int) {
  peak = point(0.0, -62.0)
  for stripe in 0..9 {
    color = if stripe % 2 == 0 { "hsl({hue} 68% 52%)" } else { "#f7ead0" }
    (from, to) = (canopy_rim(stripe), canopy_rim(stripe + 1))
    oval(pen, from.mix(to, 0.5), (from.x - to.x) / 2.0, 6.0, color)
    polygon(pen, [peak, from, to], color)
  }

  disc(pen, peak, 3.5, straw)
}

fn canopy_rim(stripe: Int) -> Point {
  direction((F64(stripe) + 1.0) / 11.0 * pi).times(point(57.0, 15.0)) + point(0.0, -34.0)
}

// Customers gather, one by one, for as long as a stall's flame lasts.
fn draw_customers(pen: Pen, night: Night, stall: Stall, time: F64) {
  flame = night.candle_of(:stall(stall.trade)).flame else return
  age = F64(night.fire.now - night.fire.flames[flame].born)
  for i, spot in [point(-26.0, 37.0), point(36.0, 33.0), point(-52.0, 22.0)] {
    arrival = ease(0.0, 60.0, age - 300.0 * F64(i))
    sway = point((time * 1.3 + F64(stall.trade.hue + i)).sin(), 0.0)
    head = stall.pitch.center + spot * (1.6 - 0.6 * arrival) + sway
    pen.global_alpha = arrival
    oval(pen, head + point(0.0, 28.0), 11.0, 4.0, shadow)
    draw_person(pen, head, "hsl({stall.trade.hue + 95 * (i + 1)} 32% 48%)")
  }

  pen.global_alpha = 1
}

fn draw_cart(pen: Pen, cart: Cart, time: F64) {
  carter = cart.heading * 56.0 + point(0.0, (time * 7.0).sin() - 4.0)
  oval(pen, point(0.0, 32.0), 46.0, 12.0, shadow)
  line(pen, [point(0.0, 12.0), carter + point(0.0, 14.0)], 3.0, dark_wood)
  draw_person(pen, carter, "#6f8f72")
  for bale in [point(-20.0, -12.0), point(20.0, -12.0), point(0.0, -22.0), point(0.0, -6.0)] {
    disc(pen, bale, 17.0, straw)
    ring(pen, bale, 16.0, 1.5, "#a88338")
    ring(pen, bale, 8.0, 1.5, "#c7a252")
  }

  slab(pen, point(0.0, 8.0), 76.0, 24.0, wood)
  for y in [4.0, 12.0] { line(pen, [point(-37.0, y), point(37.0, y)], 1.0, dark_wood) }
  for side in [-1.0, 1.0] {
    if cart.heading.x == 0.0 {
      slab(pen, point(38.0 * side, 20.0), 7.0, 30.0, dark_wood)
    } else {
      draw_wheel(pen, point(21.0 * side, 23.0), cart.position.x / 12.0)
    }
  }
}

fn draw_wheel(pen: Pen, hub: Point, turn: F64) {
  ring(pen, hub, 12.0, 3.5, dark_wood)
  for i in 0..3 {
    spoke = direction(turn + F64(i) * pi / 3.0) * 11.0
    line(pen, [hub - spoke, hub + spoke], 1.6, straw)
  }
}

// Four paper panels, folded in a zigzag.
fn draw_screen(pen: Pen, screen: Screen) {
  rise = point(0.0, 17.0)
  arm = screen.arm * 1.0.copysign(screen.arm.y)
  hinges = [0, 1, 2, 3, 4].map(i => {
    fold = if i % 2 == 0 { 0.13 } else { -0.13 }
    screen.center + arm * (F64(i) / 2.0 - 1.0) + point(arm.y, -0.4 * arm.x) * fold
  })

  line(pen, hinges.map(hinge => hinge + rise), 10.0, shadow)
  for i in 0..4 {
    (from, to) = (hinges[i], hinges[i + 1])
    panel = [from - rise, to - rise, to + rise, from + rise, from - rise]
    polygon(pen, panel, if i % 2 == 0 { "#fffaf0" } else { "#eadbbd" })
    disc(pen, from.mix(to, 0.5), min(4.5, (to.x - from.x).abs() / 4.0), "#d8442e")
    line(pen, panel, 2.0, "#8c2f22")
  }
}

// The origin is the tip of the taper, which is held out in front.
fn draw_lamplighter(pen: Pen, lamplighter: Lamplighter, time: F64) {
  if not lamplighter.faces_east { pen.scale(-1, 1) }
  pace = if lamplighter.is_walking() { (time * 15.0).sin() } else { 0.0 }
  head = point(-23.0, -pace.abs() * 1.5)
  oval(pen, point(-23.0, 39.0), 15.0, 5.0, shadow)
  for side in [-1.0, 1.0] {
    line(
      pen,
      [point(-23.0 + 3.0 * side, 28.0), point(-23.0 + side * (3.0 + 6.0 * pace), 38.0)],
      4.0,
      "#2a1c1a",
    )
  }

  polygon(
    pen,
    [point(-29.0, 7.0), point(-17.0, 7.0), point(-11.0, 31.0), point(-35.0, 31.0)],
    "#e2452f",
  )
  draw_person(pen, head, "#e2452f")
  line(pen, [point(-20.0, 12.0), point(-10.0, 19.0), point(-2.0, 18.0)], 5.0, "#f05c42")
  polygon(
    pen,
    [head + point(-17.0, -2.0), head + point(0.0, -15.0), head + point(17.0, -2.0)],
    "#ffe9a8",
  )
}
