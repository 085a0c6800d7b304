// Paints the square, a layer at a time.
import browser
import ../rules/night { Night }
import ../rules/square { Shape }
import ../rules/smoke { Smoke }
import ./air
import ./ground
import ./light
import ./props
import ./shapes { Pen }
import ./signs

// Beyond this many pixels a unit, more sharpness isn't worth its cost.
const finest_density = 1.75

// Light has no sharp edges, so a coarse layer does for it.
const light_density = 0.25

pub type Painter { pen: Pen, shape: Shape, paving: Pen, illumination: Pen, puff: Pen }

pub fn Painter.new(pen: Pen, shape: Shape) -> Painter {
  shapes.fit(pen, shape.extent(), 1.0)
  paving = shapes.new_layer(shape.extent(), 1.0)
  ground.draw(paving, shape)
  illumination = shapes.new_layer(shape.extent(), light_density)
  Painter { pen, shape, paving, illumination, puff: air.new_puff() }
}

// `time` is in seconds, and moves only what doesn't matter to the game, such as a flicker.
pub fn Painter.draw(self, night: Night, smoke: Smoke, time: F64) {
  @match_screen()
  @lay(@paving)
  props.draw(@pen, night, time)

  light.draw_illumination(@illumination, night, time)
  @pen.global_composite_operation = :multiply
  @lay(@illumination)
  @pen.global_composite_operation = :source_over

  air.draw(@pen, smoke, @puff)
  light.draw_candles(@pen, night, time)
  if night.phase() == :burning { signs.draw(@pen, night) }
}

fn Painter.match_screen(self) {
  extent = @shape.extent()
  pixels = max(100.0, F64(@pen.canvas.client_width) * window.device_pixel_ratio)
  density = min(pixels / extent.x, finest_density)
  if @pen.get_transform().a.is_near(density, 1e-4) { return }

  shapes.fit(@pen, extent, density)
  shapes.fit(@paving, extent, density)
  ground.draw(@paving, @shape)
}

// This works in whole pixels, so that a layer of the same size is copied without being resampled.
fn Painter.lay(self, layer: Pen) {
  @pen.save()
  @pen.reset_transform()
  @pen.draw_image(layer.canvas, 0, 0, @pen.canvas.width, @pen.canvas.height)
  @pen.restore()
}
