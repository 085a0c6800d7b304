// The frame clock, which turns the browser's frames into ticks.
import ./game
import ./play { tick_ms }

// A longer gap between frames counts as this much, so that a hiccup can't cost the player a flame.
const longest_frame_ms = 250.0

task keep_time {
  run while game.shows_square and not play.is_paused

  // Starting half a tick in keeps a 60 Hz screen's jitter from skipping or doubling ticks.
  var last_frame = await Window.next_frame(), owed_ms = tick_ms / 2.0
  loop {
    now = await Window.next_frame()
    owed_ms += min(now - last_frame, longest_frame_ms)
    last_frame = now
    while owed_ms >= tick_ms {
      owed_ms -= tick_ms
      play.tick()
    }
  }
}
