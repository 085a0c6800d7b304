// The canvas that shows the square, and the pointer on it.
import browser
import ./game
import ./paint/scene { Painter }
import ./paint/signs
import ./rules/bubbles { Bubble }
import ./rules/geometry { Point, point }
import ./rules/pointing { Target }

var hovered = Target.ground

// Only the finger that took a screen moves it, so another can send the lamplighter meanwhile.
var dragging_pointer: Int? = none

fn animate(canvas: HTMLCanvasElement) {
  pen = canvas.get_context("2d") else return
  painter = Painter(pen, game.night.shape)
  loop {
    painter.draw(game.night, game.smoke, game.time)
    _ = await Window.next_frame()
  }
}

fn place_of(event: PointerEvent) -> Point {
  point(event.x, event.y) * (game.night.shape.extent().x / event.width)
}

fn bubbles_showing() -> List<Bubble> {
  pen = document.element("canvas#square").get_context("2d") else return []
  signs.bubbles_of(pen, game.night)
}

fn press(event: PointerEvent) {
  if event.button == 0 and game.press(bubbles_showing(), place_of(event)) {
    @dragging_pointer = event.id
  }
}

fn follow(event: PointerEvent) {
  if @dragging_pointer == event.id { game.drag_to(place_of(event)) }
  if not event.touch {
    @hovered = pointing.target_at(game.night, bubbles_showing(), place_of(event))
  }
}

fn release(event: PointerEvent) {
  if @dragging_pointer != event.id { return }
  @dragging_pointer = none
  game.stop_dragging()
}

pub view Square() {
  <canvas
    id="square"
    key={game.night.shape}
    class="square-{game.night.shape.name}"
    class.over-lantern={@hovered is :lantern(_)}
    class.over-screen={@hovered is :screen(_)}
    role="img"
    aria-label="The market square"
    on.mount={await animate(element)}
    on.pointerdown={press(event)}
    on.pointermove={follow(event)}
    on.pointerup={release(event)}
    on.pointercancel={release(event)}
    on.pointerleave={@hovered = :ground}
  ></canvas>
}
