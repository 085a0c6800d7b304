// What a player does and sees, for the page's tests. Places are in the square's own units.
import test_tabs { BrowserTab, TestColor, css, open_blank_tab, wait }
import ./rules/geometry { Point, point }

pub const shrine = point(600.0, 360.0)

pub fn open_night() -> BrowserTab {
  tab = open_blank_tab()
  tab.set_frame_rate(4)
  tab.visit("/?night=1")
  wait(500ms)
  tab
}

// Where a place is on the canvas, in the screen's pixels.
pub fn on_screen(tab: BrowserTab, place: Point) -> Point {
  box = tab.bounding_box(css("#square"))
  place * (max(box.width, box.height) / 1200.0)
}

pub fn color_at(tab: BrowserTab, place: Point) -> TestColor {
  pixel = on_screen(tab, place)
  tab.color_at(css("#square"), pixel.x, pixel.y)
}

pub fn shows_flame(tab: BrowserTab, place: Point) -> Bool {
  color = color_at(tab, place)
  color.r > 245 and color.g > 200
}
