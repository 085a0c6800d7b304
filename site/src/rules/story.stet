// A finished night or festival, in words.
import ./chronicle { Chronicle, ticks_a_day }
import ./festival { Festival }
import ./fire { Cause }
import ./night { Night, Owner, clock }

pub const festival_terms = "You lose if the square goes dark, or the shrine is dark at any dawn, and win if it's lit at the fifth."

table fate(cause: Cause) -> Str {
  :blown_out   => "blew out"
  :burned_down => "burned down"
  :pinched     => "was pinched out"
  :dawn        => "ended with the dawn"
}

fn name(owner: Owner) -> Text {
  match owner {
    :shrine => "the shrine"
    :lamplighter => "your taper"
    :stall(trade) => "the {trade.name} stall"
  }
}

// A time is given with its night, once there has been more than one.
pub fn moment(chronicle: Chronicle, tick: Int) -> Text {
  if chronicle.chapters.size == 1 { return clock(tick) }
  "{clock(tick)} on night {tick / ticks_a_day + 1}"
}

pub fn of_flame(chronicle: Chronicle, id: Int) -> Text {
  flame = chronicle.flames[id]
  source = flame.parent.map(parent => name(chronicle.owner_of_flame(parent))) else "the match"
  end = flame.death.map(death => "{fate(death.cause)} at {moment(chronicle, death.tick)}")
    else "saw the dawn"
  "At {moment(chronicle, flame.born)}, {source} lit {name(chronicle.owner_of_flame(id))}. It {end}."
}

pub fn of_night(night: Night) -> Text {
  living = night.fire.living_count()
  if living == 0 { return "The last flame died at {clock(night.fire.now)}." }
  "One match lasted the night, and left {living.with_noun("flame", "flames")} burning."
}

pub fn of_festival(festival: Festival) -> Text {
  count = festival.nights.size
  match festival.outcome() {
    some(:won) => "The shrine was lit at the fifth dawn. One match lasted all five nights."
    some(:shrine_dark) => "The shrine was dark at dawn, after night {count}."
    some(:square_dark) =>
      "The square went dark at {clock(festival.nights[count - 1].ticks)} on night {count}."
    none => "The shrine's flame has seen out night {count} of 5, and is kept through the day."
  }
}
