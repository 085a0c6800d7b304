import test_tabs { BrowserTab, wait }
import ./helpers/player { go_to, second_screen, shows_flame, shows_screen, start_night }

with test_tabs

const clearing = point(430.0, 440.0)

// The lamplighter covers 174 units in a second.
const a_second_east = point(604.0, 440.0)

fn with_lit_taper() -> BrowserTab {
  tab = start_night()
  tab.press("e")
  wait(1s)
  go_to(tab, clearing)
  tab
}

fn hold(tab: BrowserTab, key: Str) {
  tab.key_down(key)
  wait(1s)
  tab.key_up(key)
  wait(1s)
}

test "E takes a light, a held key walks, and X pinches the taper" {
  set_time_limit(120s)
  tab = with_lit_taper()
  hold(tab, each("right", "d"))
  expect shows_flame(tab, a_second_east)
  tab.press("x")
  wait(500ms)
  expect not shows_flame(tab, a_second_east)
}

test "turning round works when the second key goes down before the first comes up" {
  set_time_limit(120s)
  tab = with_lit_taper()
  tab.key_down("left")
  tab.key_down("right")
  tab.key_up("left")
  wait(1s)
  expect shows_flame(tab, a_second_east)
}

table Way | arrow: Str | letter: Str | east: F64 | south: F64 {
  left    | "left"     | "a"         | -1.0      | 0.0
  right   | "right"    | "d"         | 1.0       | 0.0
  up      | "up"       | "w"         | 0.0       | -1.0
  down    | "down"     | "s"         | 0.0       | 1.0
}

fn Way.key(self, is_letter: Bool) -> Str {
  if is_letter { @letter } else { @arrow }
}

// A key goes down if it's up, and up if it's down. The errand is a walk to the same spot.
type Input = toggle(Way) | errand

test "whichever keys are held, and whatever comes next, the lamplighter then walks their way" {
  set_time_limit(5m)
  input: Input = each(:toggle(:left), :toggle(:right), :toggle(:up), :toggle(:down), :errand)
  tab = with_lit_taper()
  for chord in 0..16 {
    is_letter = chord % 3 == 0
    var down = Set.of(Way.all.filter(way => ((chord >> Int(way)) & 1) == 1))
    for way in down { tab.key_down(way.key(is_letter)) }
    match input {
      :toggle(way) if down.has(way) => {
        _ = down.swap_remove(way)
        tab.key_up(way.key(is_letter))
      }
      :toggle(way) => {
        down.add(way)
        tab.key_down(way.key(is_letter))
      }
      :errand => go_to(tab, clearing, time: 0s)
    }

    var pull = point(0.0, 0.0)
    for way in down { pull += point(way.east, way.south) }
    wait(250ms)
    expect shows_flame(tab, clearing + pull.normalize_or_zero() * (174.0 / 4.0))

    for way in down { tab.key_up(way.key(is_letter)) }
    go_to(tab, clearing, time: 500ms)
  }
}

test "a fresh press calls off an errand, but a key's repeat or release doesn't" {
  set_time_limit(120s)
  tab = with_lit_taper()
  tab.key_down("down")
  go_to(tab, a_second_east, time: 0s)
  tab.key_repeat("down")
  tab.key_up("down")
  wait(2s)
  expect shows_flame(tab, a_second_east)

  go_to(tab, clearing, time: 0s)
  tab.press("down")
  wait(1s)
  expect shows_flame(tab, a_second_east)
}

test "F carries a screen away" {
  set_time_limit(120s)
  tab = with_lit_taper()
  expect shows_screen(tab, second_screen)
  tab.press("f")
  hold(tab, "right")
  expect not shows_screen(tab, second_screen)
}

test "a key that's let go during a pause doesn't stick" {
  set_time_limit(120s)
  tab = with_lit_taper()
  tab.key_down("down")
  tab.press("p")
  tab.key_up("down")
  tab.click("Back to the square")
  wait(1s)
  expect shows_flame(tab, clearing)
  hold(tab, "right")
  expect shows_flame(tab, a_second_east)
}

test "P pauses, and P again carries on" {
  set_time_limit(120s)
  tab = start_night()
  tab.press("p")
  expect tab.is_visible("Back to the square")
  tab.press("p")
  expect not tab.is_visible("Back to the square")
}

test "the browser's own shortcuts on P neither start a pause nor end one" {
  set_time_limit(120s)
  chord = each("ctrl+p", "meta+p", "alt+p")
  tab = start_night()
  tab.press(chord)
  expect not tab.is_visible("Back to the square")
  tab.press("p")
  tab.press(chord)
  expect tab.is_visible("Back to the square")
}
