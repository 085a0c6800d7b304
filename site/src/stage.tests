import test_tabs { TestColor, css, wait }
import ./player {
  color_at, first_lantern, go_to, on_screen, point_at, second_screen, shows_flame, shows_screen,
  shrine, start_night, tap,
}

with test_tabs

const clearing = point(600.0, 520.0)
const elsewhere = point(900.0, 520.0)

// This is on the pale paper of the first stallholder's call for light.
const bubble = point(434.0, 147.0)
const bubble_end = point(506.0, 157.0)
const paper = TestColor { r: 246, g: 232, b: 205, a: 255 }

test "clicks carry the flame from the shrine to a stall, and only in that order" {
  set_time_limit(120s)
  tab = start_night()
  wait(2s)
  go_to(tab, first_lantern)
  expect not shows_flame(tab, first_lantern) and color_at(tab, bubble) == paper
  go_to(tab, shrine)
  go_to(tab, first_lantern)
  expect shows_flame(tab, first_lantern) and color_at(tab, bubble) != paper
  go_to(tab, clearing, time: 3s)
  expect shows_flame(tab, clearing)
}

test "on a phone, a tap on the end of a call for light lights its stall" {
  set_time_limit(120s)
  tab = start_night(shape: :tall)
  tap(tab, point(360.0, 600.0))
  tap(tab, point(271.0, 386.0), time: 4s)
  expect tab.texts(css("#lit")) == ["1 of 1"]
}

test "a click on the end of a call for light lights its stall, and then it's just ground" {
  set_time_limit(120s)
  tab = start_night()
  go_to(tab, shrine)
  go_to(tab, bubble_end, time: 4s)
  expect tab.texts(css("#lit")) == ["1 of 1"] and not shows_flame(tab, bubble_end)

  // The taper goes to the place itself, and not to the lantern.
  go_to(tab, bubble_end)
  expect shows_flame(tab, bubble_end)
}

test "a screen under a call for light can still be taken, and that gives no errand" {
  set_time_limit(120s)
  tab = start_night()
  go_to(tab, shrine)
  go_to(tab, elsewhere, time: 3s)
  for (from, to) in [(second_screen, bubble_end), (bubble_end, clearing)] {
    expect color_at(tab, bubble) == paper and not shows_screen(tab, clearing)
    point_at(tab, from)
    tab.pointer_down()
    point_at(tab, to)
    tab.pointer_up()
    wait(1s)
  }

  expect shows_screen(tab, clearing) and shows_flame(tab, elsewhere)
}

test "a screen follows a drag, and stays where it's let go" {
  set_time_limit(120s)
  tab = start_night()
  expect shows_screen(tab, second_screen) and not shows_screen(tab, clearing)
  point_at(tab, second_screen)
  tab.pointer_down()
  point_at(tab, clearing)
  tab.pointer_up()
  point_at(tab, elsewhere)
  wait(500ms)
  expect shows_screen(tab, clearing) and not shows_screen(tab, second_screen)
}

test "one finger can hold a screen while another sends the lamplighter" {
  set_time_limit(120s)
  tab = start_night()
  (from, to, lantern) =
    (on_screen(tab, second_screen), on_screen(tab, clearing), on_screen(tab, shrine))
  tab.finger_down(css("#square"), from.x, from.y)
  tab.finger_down(css("#square"), lantern.x, lantern.y, finger: 2)
  tab.finger_up(finger: 2)
  tab.finger_move(css("#square"), to.x, to.y)
  tab.cancel_touch()
  wait(1s)
  go_to(tab, elsewhere, time: 3s)
  expect shows_screen(tab, clearing) and shows_flame(tab, elsewhere)
}

test "a pause lets go of the screen" {
  set_time_limit(120s)
  tab = start_night()
  point_at(tab, second_screen)
  tab.pointer_down()
  tab.press("p")
  tab.press("escape")
  point_at(tab, clearing)
  wait(500ms)
  expect shows_screen(tab, second_screen) and not shows_screen(tab, clearing)
}
