// What's drawn over the scene to tell the player something.
import browser
import math { tau }
import ../rules/advice { Need }
import ../rules/bubbles { Bubble }
import ../rules/candle { full_vigor }
import ../rules/geometry { Point, direction, ease, point }
import ../rules/night { Night }
import ../rules/screens { Screen }
import ./shapes { Pen, disc, oval, polygon, ring, slab, write }

const paper = "#f6e8cd"
const ember = "#ffc46b"
const alarm = "#ff8266"
const calm = "#9fe8dc"

const spark_ticks = 36

pub fn draw(pen: Pen, night: Night) {
  if night.lamplighter.held_screen() is some(id) { draw_lee(pen, night, night.screens[id]) }
  draw_errand(pen, night)
  draw_sparks(pen, night)
  draw_gauges(pen, night)
  for bubble in bubbles_of(pen, night) { draw_bubble(pen, bubble) }
}

// The bubbles that are showing, as wide as this pen writes their words.
pub fn bubbles_of(pen: Pen, night: Night) -> List<Bubble> {
  bubbles.showing(night, (words, size) => shapes.width_of(pen, words, size))
}

// Dots show how calm it is behind the screen that's held. Each is a sample of the real wind.
fn draw_lee(pen: Pen, night: Night, screen: Screen) {
  for behind in 1..14 {
    for across in -5..=5 {
      spot = screen.center + point(F64(behind), F64(across)).rotate(night.wind.heading) * 15.0
      exposure = night.wind.at(spot).length() / night.wind.open_speed_at(spot)
      pen.global_alpha = 0.6 * (1.0 - ease(0.2, 0.8, exposure))
      disc(pen, spot, 1.8, calm)
    }
  }

  pen.global_alpha = 1
}

fn draw_errand(pen: Pen, night: Night) {
  match night.lamplighter.errand {
    :walk_to(place) => oval(pen, place, 8.0, 4.0, "{paper}70")
    :tend(owner) => ring(pen, night.candle_of(owner).position, 29.0, 1.5, "{paper}a0")
    :rest => return
  }
}

fn draw_sparks(pen: Pen, night: Night) {
  for id, flame in night.fire.flames {
    flight = F64(night.fire.now - flame.born) / F64(spark_ticks)
    if flight >= 1.0 or night.is_kept(id) { continue }
    for i in 0..11 {
      throw = direction(F64(i) * tau / 11.0 + F64(flame.born)) * F64(34 + i % 3 * 11)
      disc(
        pen,
        night.fire.candles[flame.candle].position + throw * flight.sqrt(),
        2.6 * (1.0 - flight),
        ember,
      )
    }
  }
}

// A ring runs down round a flame that's guttering, and round a stallholder's patience.
fn draw_gauges(pen: Pen, night: Night) {
  for held in night.fire.candles {
    if held.is_lit() and held.vigor < full_vigor {
      ring(pen, held.position, 23.0, 3.0, alarm, share: F64(held.vigor) / F64(full_vigor))
    }
  }

  for stall in night.market.stalls {
    if night.candle_of(:stall(stall.trade)).is_lit() { continue }
    color = if stall.patience_share() < 0.3 { alarm } else { "#9db4ff" }
    ring(pen, stall.pitch.lantern, 23.0, 2.5, color, share: stall.patience_share())
  }
}

table color_of(need: Need) -> Str {
  :light               => paper
  :shelter             => alarm
  :new_candle or :trim => ember
}

fn draw_bubble(pen: Pen, bubble: Bubble) {
  color = color_of(bubble.need)
  slab(pen, bubble.middle(), bubble.width, bubble.height(), color, corner: bubble.corner())
  polygon(pen, bubble.tail(), color)
  write(pen, bubble.words, bubble.middle() + point(0.0, 1.0), bubble.letter_size, "#2a1503")
}
