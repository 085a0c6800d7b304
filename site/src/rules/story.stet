// A finished night, in words.
import ./fire { Cause }
import ./night { Night, Owner, clock }

table fate(cause: Cause) -> Str {
  :blown_out   => "blew out"
  :burned_down => "burned down"
  :pinched     => "was pinched out"
  :dawn        => "ended with the night"
}

fn name(owner: Owner) -> Text {
  match owner {
    :shrine => "the shrine"
    :lamplighter => "your taper"
    :stall(trade) => "the {trade.name} stall"
  }
}

pub fn of_flame(night: Night, id: Int) -> Text {
  flame = night.fire.flames[id]
  source = flame.parent.map(parent => name(night.owner_of_flame(parent))) else "the match"
  end = flame.death.map(death => "{fate(death.cause)} at {clock(death.tick)}") else "saw the dawn"
  "At {clock(flame.born)}, {source} lit {name(night.owner_of_flame(id))}. It {end}."
}

pub fn of_night(night: Night) -> Text {
  living = night.fire.living_count()
  if living == 0 { return "The last flame died at {clock(night.fire.now)}." }
  "One match lasted the night, and left {living.with_noun("flame", "flames")} burning."
}
