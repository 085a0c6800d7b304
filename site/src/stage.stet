// The canvas that shows the square.
import browser
import ./game
import ./paint/scene { Painter }

fn animate(canvas: HTMLCanvasElement) {
  pen = canvas.get_context("2d") else return
  painter = Painter(pen, game.night.shape)
  loop {
    painter.draw(game.night, game.smoke, game.time)
    _ = await Window.next_frame()
  }
}

pub view Square() {
  <canvas
    id="square"
    class="square-{game.night.shape.name}"
    role="img"
    aria-label="The market square"
    on.mount={await animate(element)}
  ></canvas>
}
