// The night that's being played, and the ways in which the page can change it.
import router
import widgets/dialog
import ./record
import ./rules/bubbles { Bubble }
import ./rules/candle { ticks_a_second }
import ./rules/chores
import ./rules/festival { Festival, Ware }
import ./rules/geometry { Point }
import ./rules/night { Night }
import ./rules/pointing
import ./rules/smoke { Smoke }
import ./rules/square { Shape }
import ./saved

const tick_ms = 1000.0 / F64(ticks_a_second)

// A longer gap between frames counts as this much, so that a hiccup can't cost the player a flame.
const longest_frame_ms = 250.0

// The same number gives the same weather and stallholders.
pub var number = router.query("night")?.to_int() else random_number()
pub var night = Night(@number, fitting_shape())

// The festival that the night belongs to, as it stood when the night began.
pub var festival: Festival? = none
pub var smoke = Smoke()
pub var is_paused = false

// The square has given way to its tree, at the end or on a festival's morning.
pub var shows_ending = false

// The seconds for which things have been moving, which unlike the night's clock include dusk.
pub var time = 0.0

pub live phase = @night.phase()
pub live is_over = @phase is :dark | :dawn
pub live is_playing = @phase == :burning and not @is_paused
pub live coins = (@festival?.purse else 0) + @night.market.coins

fn random_number() -> Int { 1 + Random.below(9999) }

fn fitting_shape() -> Shape {
  (width, height) = Window.size()
  if width < height { :tall } else { :wide }
}

task keep_time {
  run while not @shows_ending and not @is_paused

  // Starting half a tick in keeps a 60 Hz screen's jitter from skipping or doubling ticks.
  var last_frame = await Window.next_frame(), owed_ms = tick_ms / 2.0
  loop {
    now = await Window.next_frame()
    owed_ms += min(now - last_frame, longest_frame_ms)
    last_frame = now
    while owed_ms >= tick_ms {
      owed_ms -= tick_ms
      tick()
    }
  }
}

fn tick() {
  // The smoke keeps step with the flames, and follows the wind that they have just met.
  claim Night.tick.calls.size == 1 and Smoke.tick.calls.size == 1
  claim before Smoke.tick { Night.tick called }

  @night.tick()
  @smoke.tick(@night)
  @time += tick_ms / 1000.0
}

pub fn strike_match() { @night.strike_match() }

// Returns whether the press took hold of a screen.
pub fn press(showing: [Bubble], place: Point) -> Bool {
  @is_playing and pointing.press(edit @night, showing, place)
}

pub fn drag_to(place: Point) { chores.drag_to(edit @night, place) }

pub fn stop_dragging() {
  if @night.lamplighter.grip is :dragging(_, _) { @night.set_grip(:free) }
}

pub fn steer(way: Point) { @night.steer(way) }
pub fn call_off_errand() { @night.set_errand(:rest) }
pub fn tend_nearest() { chores.tend_nearest(edit @night) }
pub fn lift_or_drop() { chores.lift_or_drop(edit @night) }
pub fn pinch_taper() { @night.pinch_taper() }

// The page won't hear a button being let go during a pause, so it counts as let go now.
pub fn pause() {
  @is_paused = true
  stop_dragging()
}

pub fn resume() { @is_paused = false }

task pause_when_away {
  run while @is_playing

  await Window.wait_for(["blur"])
  pause()
}

pub fn begin(seed: Int) {
  @number = seed
  @festival = none
  show(Night(seed, fitting_shape()))
}

pub fn begin_another() { begin(random_number()) }

fn show(take next: Night) {
  @night = next
  @smoke = Smoke()
  @shows_ending = false
}

pub fn chosen_festival() -> Int { router.query("festival")?.to_int() else random_number() }

pub action begin_festival(seed: Int) {
  skip if running

  if saved.morning is some(morning) {
    is_sure = await dialog.confirm(
      "Discard your saved festival?",
      detail: "Festival {morning.number} is waiting for night {morning.nights.size + 1}. Only one can be saved.",
      accept: "Discard it and begin",
      decline: "Keep it",
      is_destructive: true,
    )
    if not is_sure { return }
    saved.discard()
  }

  @festival = Festival(seed, fitting_shape())
  open_market()
}

pub fn continue_festival() {
  @festival = saved.morning else return
  @shows_ending = true
}

pub fn buy(ware: Ware) { trade(it => it.buy(ware)) }

pub fn take_back(ware: Ware) { trade(it => it.take_back(ware)) }

pub fn change_candle() { trade(it => it.change_candle()) }

fn trade(deal: fn(edit Festival)) {
  var morning = @festival else return
  deal(edit morning)
  saved.keep(morning)
  @festival = morning
}

pub fn open_market() { show(@festival?.dusk() else return) }

// Until the match is struck, the square is laid out afresh if a phone is turned.
task follow_window {
  run while @phase == :dusk and @festival is none

  loop {
    await Window.wait_for(["resize"])
    if fitting_shape() != @night.shape { begin(@number) }
  }
}

// The result is saved at once, but the square stays in view while the last smoke drifts off.
task linger {
  run while @is_over

  var at_dawn = @festival
  if edit at_dawn is some(played) {
    played.finish(@night)
    if played.is_morning() { saved.keep(played) } else { saved.forget(played) }
    if played.outcome() == :won { record.offer_score(played.purse) }
  } else {
    record.offer(@night.market.coins)
  }

  await sleep(2s)
  @festival = at_dawn
  @shows_ending = true
}
