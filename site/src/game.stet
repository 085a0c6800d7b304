// What the page is showing, and each step that moves it on.
import widgets/dialog
import ./choosing { fitting_shape }
import ./play
import ./record
import ./rules/festival { Festival, Ware }
import ./saved

// These are all the ways from one of these to another.
//
// single_night     -> night_ending, by finish_night
//                  -> festival_night, by begin_festival, from the welcome
//                  -> morning, by continue_festival, from the welcome
// night_ending     -> single_night, by welcome or welcome_to_another
// festival_night   -> morning or festival_ending, by finish_night
// morning          -> festival_night, by open_market
// festival_ending  -> festival_night, by begin_festival
//                  -> single_night, by welcome
pub type Showing =
  // The square, with the welcome over it until the match is struck.
  | single_night
  | night_ending
  // The square, in a festival that's as it stood when the night began.
  | festival_night(Festival)
  // It's continued if it came from the save, and not from a night that has just ended.
  | morning(festival: Festival, is_continued: Bool)
  | festival_ending(Festival)

pub var showing = Showing.single_night

pub live shows_square = @showing is :single_night | :festival_night(_)

// What's showing took the square's place when a night ended.
pub live follows_night = @showing is :night_ending | :morning(_, false) | :festival_ending(_)

pub live coins =
  play.night.market.coins + (if @showing is :festival_night(festival) { festival.purse } else { 0 })

// The result is saved at once, but the square stays in view while the last smoke drifts off.
task finish_night {
  run while play.phase is :dark | :dawn

  next = if @showing is :festival_night(festival) {
    finish_festival_night(festival)
  } else {
    record.offer(play.night.market.coins)
    Showing.night_ending
  }

  await sleep(2s)
  @showing = next
}

// A morning is saved, and a festival that's over is cleared from the save. Returns what to show.
fn finish_festival_night(take festival: Festival) -> Showing {
  festival.finish(play.night)
  if festival.is_morning() {
    saved.keep(festival)
    return :morning(festival, false)
  }

  saved.forget(festival)
  if festival.outcome() == :won { record.offer_score(festival.purse) }
  :festival_ending(festival)
}

// A single night's steps.

pub fn welcome() {
  play.lay_out(choosing.single_night())
  @showing = :single_night
}

pub fn welcome_to_another() {
  choosing.another_night()
  welcome()
}

// Until the match is struck, the square is laid out afresh if a phone is turned.
task follow_window {
  run while @showing is :single_night and play.phase == :dusk

  loop {
    await Window.wait_for(["resize"])
    if fitting_shape() != play.night.shape { welcome() }
  }
}

// A festival's steps.

pub action begin_festival(number: Int) {
  skip if running

  if saved.morning is some(morning) {
    is_sure = await dialog.confirm(
      "Discard your saved festival?",
      detail: "Festival {morning.number} is waiting for night {morning.nights.size + 1}. Only one can be saved.",
      accept: "Discard it and begin",
      decline: "Keep it",
      is_destructive: true,
    )
    if not is_sure { return }
    saved.discard()
  }

  begin_night_of(Festival(number, fitting_shape()))
}

pub fn continue_festival() { @showing = :morning(saved.morning else return, true) }

pub fn buy(ware: Ware) { trade(it => it.buy(ware)) }

pub fn take_back(ware: Ware) { trade(it => it.take_back(ware)) }

pub fn change_candle() { trade(it => it.change_candle()) }

fn trade(deal: fn(edit Festival)) {
  :morning(festival, is_continued) = @showing else return
  var traded = festival
  deal(edit traded)
  saved.keep(traded)
  @showing = :morning(traded, is_continued)
}

pub fn open_market() {
  if @showing is :morning(festival, _) { begin_night_of(festival) }
}

fn begin_night_of(take festival: Festival) {
  play.lay_out(festival.dusk())
  @showing = :festival_night(festival)
}
