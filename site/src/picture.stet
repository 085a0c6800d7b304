// The family tree as a picture, to point at, zoom and save.
import browser
import extra/zoomable { Zoom, Zoomable }
import ./paint/shapes
import ./paint/tree
import ./rules/geometry { ease, point }
import ./tree/layout { Tree, night_size }
import ./tree/tracing

const growing_ms = 2500.0

// The picture has pixels to spare, for zooming in and for saving.
const picture_density = 2.5

pub view Picture(drawing: Tree, lineage: [Int], edit chosen: Int) {
  live night_count = drawing.night_count()
  live frame = night_size(drawing.shape)
  var zoom = Zoom()

  // A festival that's seen whole needs far fewer pixels, and the browser would shrink more crudely.
  live nearness = [1.0, 2.0, 4.0].first_where(step => @zoom.scale <= step) else F64.infinity()
  live density = picture_density * min(1.0, @nearness / F64(@night_count))
  var growth = if Window.matches_media("(prefers-reduced-motion: reduce)") { 1.0 } else { 0.0 }

  task grow {
    start = await Window.next_frame()
    while @growth < 1.0 {
      now = await Window.next_frame()
      @growth = ease(0.0, growing_ms, now - start)
    }
  }

  task paint {
    restart on @chosen, @growth, @density

    await next_draw()
    pen = document.element("canvas#tree").get_context("2d") else return
    shapes.fit(pen, drawing.extent, @density)
    tree.draw(pen, drawing, lineage, @growth)
  }

  fn choose(event: PointerEvent) {
    place = point(event.x, event.y) * (drawing.extent.x / event.width)
    @chosen = tracing.flame_at(drawing, place) else return
  }

  // Several nights share a single night's frame, so they zoom that many times as far.
  <Zoomable
    class="picture picture-{drawing.shape.name}"
    class.several-nights={@night_count > 1}
    style.--night-proportions="{@frame.x} / {@frame.y}"
    label="The family tree"
    zoom={edit @zoom}
    fills={@night_count > 1}
    most={4.0 * F64(@night_count)}
  >
    <canvas
      id="tree"
      role="img"
      aria-label="Every flame of the {if @night_count > 1 { "festival" } else { "night" }}, branching from the match"
      on.pointermove={choose(event)}
      on.pointerdown={choose(event)}
    ></canvas>
  </Zoomable>
}

// The tree on the page may still be growing, so this paints its own. Another night may begin while
// the picture is being encoded, so it takes its name first.
pub fn save_picture(drawing: Tree, lineage: [Int], take name: Text) {
  pen = shapes.new_layer(drawing.extent, picture_density)
  tree.draw(pen, drawing, lineage, 1.0)
  picture = await pen.canvas.blob("image/png") else panic("the tree has pixels")
  Files.download(File([picture], name))
}
