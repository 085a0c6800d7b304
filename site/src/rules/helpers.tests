// Nights for other tests to start from, and ways to move them on. There are no tests here.
import ./night { Night, Owner }
import ./square { Shape }

pub fn struck(seed: Int = 1, shape: Shape = :wide) -> Night {
  var night = Night(seed, shape)
  night.strike_match()
  night
}

pub fn let_pass(edit night: Night, seconds: Int) {
  for _ in 0..seconds * 60 { night.tick() }
}

// Sends the lamplighter to a lantern, and waits until it has been tended.
pub fn visit(edit night: Night, owner: Owner) {
  night.set_errand(:tend(owner))
  while night.phase() == :burning and night.lamplighter.errand != :rest { night.tick() }
}

pub fn first_stall(night: Night) -> Owner { :stall(night.market.stalls[0].trade) }

// The shrine has lit the taper, and the taper has lit the first stall.
pub fn with_one_stall_lit() -> Night {
  var night = struck()
  let_pass(edit night, 2)
  visit(edit night, :shrine)
  visit(edit night, first_stall(night))
  night
}
