import test_tabs { BrowserTab, TestColor, css, wait }
import ./helpers/player {
  color_at, first_lantern, go_to, on_screen, point_at, second_screen, shows_flame, shows_screen,
  shrine, start_night, take_screen,
}
import ./rules/geometry { Point, direction, point }
import ./rules/square { Shape }

with test_tabs

const clearing = point(600.0, 520.0)
const elsewhere = point(900.0, 520.0)

// This is on the pale paper of the first stallholder's call for light.
const bubble = point(434.0, 147.0)
const bubble_end = point(506.0, 157.0)
const paper = TestColor { r: 246, g: 232, b: 205, a: 255 }

fn drag(tab: BrowserTab, from: Point, to: Point) {
  point_at(tab, from)
  tab.pointer_down()
  point_at(tab, to)
  tab.pointer_up()
}

test "clicks carry the flame from the shrine to a stall, and only in that order" {
  set_time_limit(120s)
  tab = start_night()
  wait(2s)
  go_to(tab, first_lantern)
  expect not shows_flame(tab, first_lantern) and color_at(tab, bubble) == paper
  go_to(tab, shrine)
  go_to(tab, first_lantern)
  expect shows_flame(tab, first_lantern) and color_at(tab, bubble) != paper
  go_to(tab, clearing, time: 3s)
  expect shows_flame(tab, clearing)
}

test "a click with the right button gives no errand" {
  set_time_limit(120s)
  tab = start_night()
  point_at(tab, shrine)
  tab.right_click(css("#square"))
  wait(2s)
  expect tab.is_disabled("Pinch taper")
  go_to(tab, shrine)
  expect tab.is_enabled("Pinch taper")
}

test "on a phone, a tap on the end of a call for light lights its stall" {
  set_time_limit(120s)
  tab = start_night(shape: :tall)
  go_to(tab, point(360.0, 600.0), hand: :finger)
  go_to(tab, point(271.0, 386.0), time: 4s, hand: :finger)
  expect tab.texts(css("#lit")) == ["1 of 1"]
}

test "a click on the end of a call for light lights its stall, and then it's just ground" {
  set_time_limit(120s)
  tab = start_night()
  go_to(tab, shrine)
  go_to(tab, bubble_end, time: 4s)
  expect tab.texts(css("#lit")) == ["1 of 1"] and not shows_flame(tab, bubble_end)

  // The taper goes to the place itself, and not to the lantern.
  go_to(tab, bubble_end)
  expect shows_flame(tab, bubble_end)
}

// The last of a bubble's paper that's painted, going one way from a place on it.
fn edge_of_paper(tab: BrowserTab, start: Point, way: Point) -> Point {
  places = List.filled_by(75, step => start + way * F64(2 * step))
  places.last_where(place => color_at(tab, place) == paper) else panic("there's no bubble")
}

// A pale ring marks the lantern that the lamplighter has been sent to.
fn is_ringed(tab: BrowserTab, lantern: Point) -> Bool {
  [0.0, 0.8, 2.4, 3.1].all(
    angle => [28.0, 29.0, 30.0].any(
      radius => color_at(tab, lantern + direction(angle) * radius).r > 100
    )
  )
}

test "on either square, a press on the very ends of a painted call sends the lamplighter there" {
  set_time_limit(5m)
  shape = each(Shape.wide, Shape.tall)
  tab = start_night(shape: shape)

  // On the tall square, this screen is close enough to the first call to take a press on its end.
  drag(tab, shape.place(340.0, 366.0), shape.place(1000.0, 366.0))
  wait(15s)

  // The ring would be thinner than a pixel, but for a phone's fine screen.
  if shape == :tall { tab.resize(390, 800, pixel_ratio: 2.0) }
  wait(250ms)
  lanterns = shape.pitches()[..2].map(pitch => pitch.lantern)

  // Taking the two calls in turn means that each press has to move the ring.
  for way in [point(1.0, 0.0), point(-1.0, 0.0), point(0.99, -0.1), point(-0.99, 0.1)] {
    for lantern in lanterns {
      middle = lantern - point(0.0, if shape == :tall { 48.5 } else { 44.0 })
      go_to(tab, edge_of_paper(tab, middle, way), time: 250ms, hand: :finger)
      expect lanterns.filter(other => is_ringed(tab, other)) == [lantern]
    }
  }
}

test "a screen under a call for light can still be taken, and that gives no errand" {
  set_time_limit(120s)
  tab = start_night()
  go_to(tab, shrine)
  go_to(tab, elsewhere, time: 3s)
  for (from, to) in [(second_screen, bubble_end), (bubble_end, clearing)] {
    expect color_at(tab, bubble) == paper and not shows_screen(tab, clearing)
    drag(tab, from, to)
    wait(1s)
  }

  expect shows_screen(tab, clearing) and shows_flame(tab, elsewhere)
}

test "a screen follows a drag, and stays where it's let go" {
  set_time_limit(120s)
  tab = start_night()
  expect shows_screen(tab, second_screen) and not shows_screen(tab, clearing)
  take_screen(tab)
  point_at(tab, clearing)
  tab.pointer_up()
  point_at(tab, elsewhere)
  wait(500ms)
  expect shows_screen(tab, clearing) and not shows_screen(tab, second_screen)
}

test "one finger can hold a screen while another sends the lamplighter" {
  set_time_limit(120s)
  tab = start_night()
  (from, to, lantern) =
    (on_screen(tab, second_screen), on_screen(tab, clearing), on_screen(tab, shrine))
  tab.finger_down(css("#square"), from.x, from.y)
  tab.finger_down(css("#square"), lantern.x, lantern.y, finger: 2)
  tab.finger_up(finger: 2)
  tab.finger_move(css("#square"), to.x, to.y)
  tab.cancel_touch()
  wait(1s)
  go_to(tab, elsewhere, time: 3s)
  expect shows_screen(tab, clearing) and shows_flame(tab, elsewhere)
}

test "a pause lets go of the screen" {
  set_time_limit(120s)
  tab = start_night()
  take_screen(tab)
  tab.press("p")
  tab.press("escape")
  point_at(tab, clearing)
  wait(500ms)
  expect shows_screen(tab, second_screen) and not shows_screen(tab, clearing)
}
