import test_tabs { TestColor, css, wait }
import ./player {
  color_at, first_lantern, go_to, on_screen, point_at, second_screen, shows_flame, shows_screen,
  shrine, start_night,
}

with test_tabs

const clearing = point(600.0, 520.0)
const elsewhere = point(900.0, 520.0)

// This is on the pale paper of the first stallholder's call for light.
const bubble = point(434.0, 147.0)
const paper = TestColor { r: 246, g: 232, b: 205, a: 255 }

test "clicks carry the flame from the shrine to a stall, and only in that order" {
  set_time_limit(120s)
  tab = start_night()
  wait(2s)
  go_to(tab, first_lantern)
  expect not shows_flame(tab, first_lantern) and color_at(tab, bubble) == paper
  go_to(tab, shrine)
  go_to(tab, first_lantern)
  expect shows_flame(tab, first_lantern) and color_at(tab, bubble) != paper
  go_to(tab, clearing, time: 3s)
  expect shows_flame(tab, clearing)
}

test "a screen follows a drag, and stays where it's let go" {
  set_time_limit(120s)
  tab = start_night()
  expect shows_screen(tab, second_screen) and not shows_screen(tab, clearing)
  point_at(tab, second_screen)
  tab.pointer_down()
  point_at(tab, clearing)
  tab.pointer_up()
  point_at(tab, elsewhere)
  wait(500ms)
  expect shows_screen(tab, clearing) and not shows_screen(tab, second_screen)
}

test "one finger can hold a screen while another sends the lamplighter" {
  set_time_limit(120s)
  tab = start_night()
  (from, to, lantern) =
    (on_screen(tab, second_screen), on_screen(tab, clearing), on_screen(tab, shrine))
  tab.finger_down(css("#square"), from.x, from.y)
  tab.finger_down(css("#square"), lantern.x, lantern.y, finger: 2)
  tab.finger_up(finger: 2)
  tab.finger_move(css("#square"), to.x, to.y)
  tab.cancel_touch()
  wait(1s)
  go_to(tab, elsewhere, time: 3s)
  expect shows_screen(tab, clearing) and shows_flame(tab, elsewhere)
}

test "a pause lets go of the screen" {
  set_time_limit(120s)
  tab = start_night()
  point_at(tab, second_screen)
  tab.pointer_down()
  tab.press("p")
  tab.press("escape")
  point_at(tab, clearing)
  wait(500ms)
  expect shows_screen(tab, second_screen) and not shows_screen(tab, clearing)
}
