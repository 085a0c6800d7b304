// The night that's being played, and the ways in which the page can change it.
import router
import ./rules/candle { ticks_a_second }
import ./rules/night { Night }
import ./rules/smoke { Smoke }
import ./rules/square { Shape }

const tick_ms = 1000.0 / F64(ticks_a_second)

// A longer gap between frames counts as this much, so that a stall can't cost the player a flame.
const longest_frame_ms = 250.0

// The same number gives the same weather and stallholders.
pub var number = router.query("night")?.to_int() else random_number()
pub var night = Night(@number, fitting_shape())
pub var smoke = Smoke()

// The seconds for which things have been moving, which unlike the night's clock include dusk.
pub var time = 0.0

pub live phase = @night.phase()
pub live is_over = @phase is :dark | :dawn

fn random_number() -> Int { 1 + Random.below(9999) }

fn fitting_shape() -> Shape {
  (width, height) = Window.size()
  if width < height { :tall } else { :wide }
}

task keep_time {
  run while not @is_over

  // Starting half a tick in keeps a 60 Hz screen's jitter from skipping or doubling ticks.
  var last_frame = await Window.next_frame(), owed_ms = tick_ms / 2.0
  loop {
    now = await Window.next_frame()
    owed_ms += min(now - last_frame, longest_frame_ms)
    last_frame = now
    while owed_ms >= tick_ms {
      owed_ms -= tick_ms
      tick()
    }
  }
}

fn tick() {
  @night.tick()
  @smoke.tick(@night)
  @time += tick_ms / 1000.0
}

pub fn strike_match() { @night.strike_match() }
