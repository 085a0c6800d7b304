// Which night or festival is played, and on which square. The same number gives the same weather
// and stallholders.
import router
import ./rules/night { Night }
import ./rules/square { Shape }

// A festival leaves this alone, so the welcome goes back to the same night afterward.
pub var single_night_number = router.query("night")?.to_int() else random_number()

pub fn single_night() -> Night { Night(@single_night_number, fitting_shape()) }

pub fn another_night() { @single_night_number = random_number() }

pub fn festival_number() -> Int { router.query("festival")?.to_int() else random_number() }

fn random_number() -> Int { 1 + Random.below(9999) }

pub fn fitting_shape() -> Shape {
  (width, height) = Window.size()
  if width < height { :tall } else { :wide }
}
