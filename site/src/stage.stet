// The canvas that shows the square, and the pointer on it.
import browser
import ./paint/scene { Painter }
import ./paint/signs
import ./play
import ./rules/bubbles { Bubble }
import ./rules/geometry { Point, point }
import ./rules/pointing { Target }

var hovered = Target.ground

// Only the finger that took a screen moves it, so another can send the lamplighter meanwhile.
var dragging_pointer: Int? = none

fn animate(canvas: HTMLCanvasElement) {
  pen = canvas.get_context("2d") else return
  painter = Painter(pen, play.night.shape)
  loop {
    painter.draw(play.night, play.smoke, play.time)
    _ = await Window.next_frame()
  }
}

fn place_of(event: PointerEvent) -> Point {
  point(event.x, event.y) * (play.night.shape.extent().x / event.width)
}

fn bubbles_showing() -> List<Bubble> {
  pen = document.element("canvas#square").get_context("2d") else return []
  signs.bubbles_of(pen, play.night)
}

fn press(event: PointerEvent) {
  if event.button == 0 and play.press(bubbles_showing(), place_of(event)) {
    @dragging_pointer = event.id
  }
}

fn follow(event: PointerEvent) {
  if @dragging_pointer == event.id { play.drag_to(place_of(event)) }
  if not event.touch {
    @hovered = pointing.target_at(play.night, bubbles_showing(), place_of(event))
  }
}

fn release(event: PointerEvent) {
  if @dragging_pointer != event.id { return }
  @dragging_pointer = none
  play.stop_dragging()
}

pub view Square() {
  <canvas
    id="square"
    key={play.night.shape}
    class="square-{play.night.shape.name}"
    class.over-lantern={@hovered is :lantern(_)}
    class.over-screen={@hovered is :screen(_)}
    role="img"
    aria-label="The market square"
    on.mount={await animate(element)}
    on.pointerdown={press(event)}
    on.pointermove={follow(event)}
    on.pointerup={release(event)}
    on.pointercancel={release(event)}
    on.pointerleave={@hovered = :ground}
  ></canvas>
}
