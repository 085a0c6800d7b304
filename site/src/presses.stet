// A press that was meant for the square mustn't land on the ending or the morning that replaces it.
import browser
import ./game

// It's as long as an ending takes to fade in, though it's kept with reduced motion too.
const settling_time = 1s

var has_settled = false
var began_too_soon = false

task settle {
  restart on game.shows_square

  @has_settled = false
  if game.shows_square { return }

  // A morning that's continued follows no night, and works at once.
  if game.follows_night {
    await next_draw()
    await sleep(settling_time)
  }

  @has_settled = true
}

// It hears every press before any button does. A click that a key makes has no count.
pub fn screen_out_early(page: Element) {
  page.on_pointerdown(_ => @began_too_soon = not @has_settled, capture: true)
  page.on_click(click => {
    if not game.shows_square and @began_too_soon and click.detail > 0 {
      click.prevent_default()
      click.stop_propagation()
    }
  }, capture: true)
}
