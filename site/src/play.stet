// The night that's in the square, and the player's moves in it.
import ./choosing
import ./rules/bubbles { Bubble }
import ./rules/candle { ticks_a_second }
import ./rules/chores
import ./rules/geometry { Point }
import ./rules/night { Night }
import ./rules/pointing
import ./rules/smoke { Smoke }

pub const tick_ms = 1000.0 / F64(ticks_a_second)

pub var night = choosing.single_night()
pub var smoke = Smoke()
pub var is_paused = false

// The seconds for which things have been moving, which unlike the night's clock include dusk.
pub var time = 0.0

pub live phase = @night.phase()
pub live is_playing = @phase == :burning and not @is_paused

pub fn lay_out(take next: Night) {
  @night = next
  @smoke = Smoke()
}

pub fn tick() {
  // The smoke keeps step with the flames, and follows the wind that they have just met.
  claim Night.tick.calls.size == 1 and Smoke.tick.calls.size == 1
  claim before Smoke.tick { Night.tick called }

  @night.tick()
  @smoke.tick(@night)
  @time += tick_ms / 1000.0
}

pub fn strike_match() { @night.strike_match() }

// Returns whether the press took hold of a screen.
pub fn press(showing: [Bubble], place: Point) -> Bool {
  @is_playing and pointing.press(edit @night, showing, place)
}

pub fn drag_to(place: Point) { chores.drag_to(edit @night, place) }

pub fn stop_dragging() {
  if @night.lamplighter.grip is :dragging(_, _) { @night.set_grip(:free) }
}

pub fn steer(way: Point) { @night.steer(way) }
pub fn call_off_errand() { @night.set_errand(:rest) }
pub fn tend_nearest() { chores.tend_nearest(edit @night) }
pub fn lift_or_drop() { chores.lift_or_drop(edit @night) }
pub fn pinch_taper() { @night.pinch_taper() }

// The page won't hear a button being let go during a pause, so it counts as let go now.
pub fn pause() {
  @is_paused = true
  stop_dragging()
}

pub fn resume() { @is_paused = false }

task pause_when_away {
  run while @is_playing

  await Window.wait_for(["blur"])
  pause()
}
