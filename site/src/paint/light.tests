import test_tabs { BrowserTab, wait }
import ../helpers/player { color_at, shows_flame, shrine, start_night }

with test_tabs

// This is the wax's own cream, to which the flame's glow adds a little.
fn shows_wax(tab: BrowserTab, below: F64) -> Bool {
  color = color_at(tab, shrine + point(0.0, below))
  color.r == 255 and color.g >= 243 and color.b >= 214
}

test "a flame leans east in a wind from the southwest" {
  set_time_limit(120s)
  tab = start_night()
  wait(33s)
  expect shows_flame(tab, shrine + point(4.0, -6.0))
  expect not shows_flame(tab, shrine + point(-4.0, -6.0))
}

test "a candle is painted shorter as its wax burns" {
  set_time_limit(120s)
  tab = start_night()
  depths = [18.0, 21.0, 33.0]
  wait(1s)
  expect depths.map(below => shows_wax(tab, below)) == [true, true, true]

  // A whole candle runs from 15 below its flame to 35, and 45 seconds burn 4.7 of that.
  wait(44s)
  expect depths.map(below => shows_wax(tab, below)) == [false, true, true]
}
