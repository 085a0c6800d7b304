// Opening the page, pressing it, and playing in the square. Places are in the square's own units.
import json
import test_tabs { BoundingBox, BrowserTab, TestColor, css, open_blank_tab, wait }
import ../rules/festival { Festival }
import ../rules/geometry { Point, point }
import ../rules/night { Night }
import ../rules/square { Shape }

pub const shrine = point(600.0, 360.0)
pub const first_lantern = point(434.0, 201.0)
pub const second_screen = point(430.0, 366.0)

// The page has been painted once, but no time has passed in it. The tall square is on a phone.
pub fn load_night(shape: Shape = :wide, number: Int = 1) -> BrowserTab {
  load("/?night={number}", shape: shape)
}

pub fn load(address: Str, shape: Shape = :wide) -> BrowserTab {
  tab = open_blank_tab()
  if shape == :tall { tab.resize(390, 800) }
  tab.set_frame_rate(4)
  tab.visit(address)
  tab
}

// The welcome, with a festival saved.
pub fn load_saved(festival: Festival, shape: Shape = :wide) -> BrowserTab {
  tab = load("/?night=1", shape: shape)
  tab.store(:local, "festival", json.encode(festival))
  tab
}

// The saved festival's morning. The window suits its square, unless a width and a height are given.
pub fn continued(festival: Festival, window: (Int, Int)? = none) -> BrowserTab {
  tab = load_saved(festival, shape: festival.shape)
  if window is some((width, height)) { tab.resize(width, height) }
  tab.click("Continue the festival")
  tab
}

pub fn open_night(shape: Shape = :wide) -> BrowserTab {
  tab = load_night(shape: shape)
  wait(500ms)
  tab
}

// Long stretches of a night are played in a small window, where a frame is quick to paint.
pub fn shrink(tab: BrowserTab) { tab.resize(660, 400) }

pub type Hand = mouse | finger

// Presses a part of the page, and lets go after a time. The press is in the middle of it, unless
// `at` gives pixels from its corner.
pub fn press(
  tab: BrowserTab,
  target: Str,
  at: Point? = none,
  hand: Hand = :mouse,
  held: Duration = 0s,
) {
  pixel = at else middle_of(tab.bounding_box(target))
  match hand {
    :mouse => {
      tab.point_at(target, pixel.x, pixel.y)
      tab.pointer_down()
      wait(held)
      tab.pointer_up()
    }
    :finger => {
      tab.finger_down(target, pixel.x, pixel.y)
      wait(held)
      tab.finger_up()
    }
  }
}

fn middle_of(box: BoundingBox) -> Point { point(box.width, box.height) / 2.0 }

// Where a place is on the canvas, in the screen's pixels.
pub fn on_screen(tab: BrowserTab, place: Point) -> Point {
  box = tab.bounding_box(css("#square"))
  place * (max(box.width, box.height) / 1200.0)
}

pub fn color_at(tab: BrowserTab, place: Point) -> TestColor {
  pixel = on_screen(tab, place)
  tab.color_at(css("#square"), pixel.x, pixel.y)
}

pub fn shows_flame(tab: BrowserTab, place: Point) -> Bool {
  color = color_at(tab, place)
  color.r > 245 and color.g > 200
}

pub fn start_night(shape: Shape = :wide) -> BrowserTab {
  tab = open_night(shape: shape)
  tab.click("Strike the match")
  tab
}

pub fn point_at(tab: BrowserTab, place: Point) {
  pixel = on_screen(tab, place)
  tab.point_at(css("#square"), pixel.x, pixel.y)
}

// Presses a place, and waits for the walk there.
pub fn go_to(tab: BrowserTab, place: Point, time: Duration = 2s, hand: Hand = :mouse) {
  press(tab, css("#square"), at: on_screen(tab, place), hand: hand)
  wait(time)
}

// A screen's paper is far bluer than any paving, in any light. Its frame and folds aren't, so this
// looks in several places.
pub fn shows_screen(tab: BrowserTab, place: Point) -> Bool {
  [-13.0, 13.0, -3.0, 3.0].any(
    x => [-10.0, 10.0].any(y => color_at(tab, place + point(x, y)).b > 115)
  )
}

// Holds a screen upwind of the lantern that the lamplighter is at, and tends it every 20 seconds,
// over these seconds of a night with the same weather as `night`.
pub fn guard(tab: BrowserTab, night: Night, lantern: Point, from: Int, to: Int) {
  for second in from..to by 5 {
    point_at(tab, lantern - night.weather.open_wind(F64(second) + 2.5).heading * 30.0)
    if second % 20 == 10 { tab.press("e") }
    if second % 20 == 15 { tab.press("x") }
    wait(5s)
  }
}

// Takes the second screen from its starting place, for `guard` to move.
pub fn take_screen(tab: BrowserTab, shape: Shape = :wide) {
  point_at(tab, shape.place(second_screen.x, second_screen.y))
  tab.pointer_down()
}
