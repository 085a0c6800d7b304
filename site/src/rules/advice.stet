// What most needs the player's attention. Early in the night, this is also the tutorial.
import ./candle { full_vigor }
import ./chores
import ./night { Night, Owner, dawn, ticks_an_hour }

// The night's last hour begins at 5 am.
const last_hour = dawn - ticks_an_hour

pub type Need = light | shelter | new_candle | trim

fn has_taper(night: Night) -> Bool {
  night.candle_of(:lamplighter).wax > 0 or night.lamplighter.spares.tapers > 0
}

// A lantern asks for a new candle only while there's one to give it, and a taper to light that.
pub fn need_of(night: Night, owner: Owner) -> Need? {
  lantern = night.candle_of(owner)
  has_spare = night.lamplighter.spares.candles() > 0
  if not lantern.is_lit() {
    return if lantern.wax > 0 or has_spare { :light } else { none }
  }

  if lantern.vigor < full_vigor { return :shelter }
  if chores.is_stub(lantern) and has_spare and has_taper(night) { return :new_candle }
  if lantern.needs_trim() { :trim } else { none }
}

pub table Advice | words: Str {
  dark_shrine    | "The shrine is dark! Relight it before dawn, or the festival is lost."
  take_light     | "Click a burning lantern to light your taper from it."
  carry_light    | "Click a dark lantern to carry the flame to it."
  shelter        | "A flame is guttering! Drag a screen to its windward side."
  last_flame     | "Your taper is the last flame. Get it to a lantern!"
  veering        | "The wind is turning. Move your screens to meet it."
  new_candle     | "A candle is down to a stub. Click it to put in a spare."
  trim           | "A long wick is wasting wax. Click its lantern to trim it."
  no_tapers      | "Your tapers are spent. Shelter and trim what still burns."
  no_candles     | "A candle has burned down, and you have no spare. Look after the rest."
  all_well       | "All is alight. Drag screens upwind of the lanterns before the next gust."
}

pub fn advise(night: Night, is_festival: Bool = false) -> Advice {
  // From 5 am, which is 210 seconds in, nothing comes before a festival's dark shrine.
  claim (result == :dark_shrine)
    == (is_festival and night.fire.now >= 210 * 60 and not night.candle_of(:shrine).is_lit())

  // What it says about the flames is true.
  claim if result == :all_well {
    every owner in night.lantern_owners() { night.candle_of(owner).is_lit() }
  }

  claim if result == :no_candles {
    night.lamplighter.spares.candles() == 0
      and any owner in night.lantern_owners() { night.candle_of(owner).wax == 0 }
  }

  claim if result == :carry_light {
    night.candle_of(:lamplighter).is_lit()
      and any owner in night.lantern_owners() { not night.candle_of(owner).is_lit() }
  }

  claim if result == :last_flame {
    night.candle_of(:lamplighter).is_lit() and night.fire.living_count() == 1
  }

  if is_festival and night.fire.now >= last_hour and not night.candle_of(:shrine).is_lit() {
    return :dark_shrine
  }

  needs = night.lantern_owners().filter_map(owner => need_of(night, owner))
  taper = night.candle_of(:lamplighter)

  if taper.is_lit() and night.fire.living_count() == 1 { return :last_flame }
  if needs.has(:shelter) { return :shelter }
  if not has_taper(night) { return :no_tapers }

  if needs.has(:light) {
    return if taper.is_lit() { :carry_light } else { :take_light }
  }

  if needs.has(:new_candle) { return :new_candle }
  if needs.has(:trim) { return :trim }
  if night.fire.flames.size <= 1 { return :take_light }
  if night.weather.forecast(night.seconds()) is not none { return :veering }

  is_all_lit = night.lantern_owners().all(owner => night.candle_of(owner).is_lit())
  if is_all_lit { :all_well } else { :no_candles }
}
