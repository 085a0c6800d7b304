// Small shapes, from which the pictures are made.
import browser
import math { tau }
import ../rules/geometry { Point }

pub type Pen = CanvasRenderingContext2D

const serif = "'Iowan Old Style', 'Palatino Linotype', Palatino, Georgia, serif"

pub fn disc(pen: Pen, center: Point, radius: F64, color: Str) {
  oval(pen, center, radius, radius, color)
}

pub fn oval(pen: Pen, center: Point, across: F64, down: F64, color: Str) {
  pen.fill_style = color
  pen.begin_path()
  pen.ellipse(center.x, center.y, across, down, 0, 0, tau)
  pen.fill()
}

pub fn slab(pen: Pen, center: Point, width: F64, height: F64, color: Str, corner: F64 = 2.0) {
  pen.fill_style = color
  pen.begin_path()
  pen.round_rect(center.x - width / 2.0, center.y - height / 2.0, width, height, corner)
  pen.fill()
}

pub fn polygon(pen: Pen, corners: [Point], color: Str) {
  pen.fill_style = color
  pen.begin_path()
  for corner in corners { pen.line_to(corner.x, corner.y) }
  pen.fill()
}

pub fn line(pen: Pen, points: [Point], width: F64, color: Str) {
  pen.begin_path()
  for next in points { pen.line_to(next.x, next.y) }
  stroke(pen, width, color)
}

// Draws a share of a circle, clockwise from the top.
pub fn ring(pen: Pen, center: Point, radius: F64, width: F64, color: Str, share: F64 = 1.0) {
  pen.begin_path()
  pen.arc(center.x, center.y, radius, -0.25 * tau, (share - 0.25) * tau)
  stroke(pen, width, color)
}

pub fn stroke(pen: Pen, width: F64, color: Str) {
  pen.line_cap = :round
  pen.line_join = :round
  pen.line_width = width
  pen.stroke_style = color
  pen.stroke()
}

// A soft round patch. `rgb` is three numbers, such as "255 200 120".
pub fn glow(pen: Pen, center: Point, radius: F64, rgb: Str, strength: F64) {
  fade = pen.create_radial_gradient(center.x, center.y, 0, center.x, center.y, radius)
  fade.add_color_stop(0, "rgb({rgb} / {strength})")
  fade.add_color_stop(0.35, "rgb({rgb} / {strength * 0.55})")
  fade.add_color_stop(0.7, "rgb({rgb} / {strength * 0.14})")
  fade.add_color_stop(1, "rgb({rgb} / 0)")
  pen.fill_style = fade
  pen.fill_rect(center.x - radius, center.y - radius, 2.0 * radius, 2.0 * radius)
}

pub fn write(
  pen: Pen,
  words: Str,
  at: Point,
  size: F64,
  color: Str,
  align: CanvasTextAlign = :center,
  max_width: F64? = none,
) {
  pen.font = "{size}px {serif}"
  pen.text_align = align
  pen.text_baseline = :middle
  pen.fill_style = color
  pen.fill_text(words, at.x, at.y, max_width: max_width)
}

pub fn width_of(pen: Pen, words: Str, size: F64) -> F64 {
  pen.font = "{size}px {serif}"
  pen.measure_text(words).width
}

// Gives the pen's canvas this many pixels for each unit of a picture, which also wipes it.
pub fn fit(pen: Pen, extent: Point, density: F64) {
  pen.canvas.width = (extent.x * density).round()
  pen.canvas.height = (extent.y * density).round()
  pen.scale(density, density)
}

// The pen of a new canvas that isn't on the page.
pub fn new_layer(extent: Point, density: F64) -> Pen {
  pen = document.create_element("canvas").get_context("2d") else panic("a new canvas has a pen")
  fit(pen, extent, density)
  pen
}
