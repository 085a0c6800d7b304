// Waiting for an ending or a morning, and reading what it shows.
import test_tabs { BoundingBox, BrowserTab, TestColor, TestFile, becomes_true, css, wait }
import ../rules/geometry { Point }
import ../rules/square { Shape }
import ./png { Pixels }

// A test's step scrolls its target into view. The page fills the window, so aiming at it doesn't.
pub const page = css("main")

// Returns just as the ending or the morning with this heading replaces the square.
pub fn await_first_sight(tab: BrowserTab, heading: Str, within: Duration = 3s) {
  expect becomes_true(within, () => tab.texts(css("h1")) == ["{heading}"])
}

// The same, but it also waits out the first second, in which no button takes a click.
pub fn await_ending(tab: BrowserTab, heading: Str, within: Duration = 3s) {
  await_first_sight(tab, heading, within: within)
  wait(1s)
}

// The tree takes two and a half seconds to grow.
pub fn let_tree_grow() { wait(3s) }

// The traced flame's generation, and then its story.
pub fn words(tab: BrowserTab) -> List<Text> { tab.texts(css("#story > *")) }

// The purse, the shrine's wax, the taper's, the screens, the spare candles and the spare tapers.
pub fn stock(tab: BrowserTab) -> List<Text> { tab.texts(css(".stock dd")) }

// The browser encodes the picture in real time, which the test's clock doesn't wait for.
pub fn download(tab: BrowserTab, at: Int) -> TestFile {
  while tab.downloads().size <= at { wait(1ms) }
  tab.downloads()[at]
}

pub fn save_tree(tab: BrowserTab) -> TestFile {
  count = tab.downloads().size
  tab.click("Save the tree")
  download(tab, count)
}

// A saved picture has two and a half pixels to each of the tree's units.
pub fn saved_color(picture: Pixels, place: Point) -> TestColor {
  pixel = place * 2.5
  picture.color_at(
    pixel.x.to_int() else panic("x is finite"),
    pixel.y.to_int() else panic("y is finite"),
  )
}

// Even the dawn's sky is duller than this in every color but red, and no redder than this.
pub fn is_sky(color: TestColor) -> Bool { color.r < 180 and max(color.g, color.b) < 150 }

// Where a place in a wide tree is, in pixels from its corner.
pub fn on_tree(tab: BrowserTab, x: F64, y: F64) -> (F64, F64) {
  scale = tab.bounding_box(css("#tree")).width / 920.0
  (x * scale, y * scale)
}

fn is_inside(box: BoundingBox, frame: BoundingBox) -> Bool {
  frame.x - 0.5 <= box.x <= frame.x + frame.width - box.width + 0.5
    and frame.y - 0.5 <= box.y <= frame.y + frame.height - box.height + 0.5
}

pub fn shows_tree_and_words(tab: BrowserTab) -> Bool {
  tab.bounding_boxes(css("#tree, #story > *")).all(box => is_inside(box, tab.bounding_box(page)))
}

// Checks the ending or the morning that's showing in three windows, and leaves it in the last.
pub fn expect_words_beside_tree(tab: BrowserTab, shape: Shape) {
  for (width, height, wide_frame, tall_frame) in [
    (1366, 650, 710.0, 468.0),
    (1280, 800, 883.0, 576.0),
    (390, 800, 358.0, 358.0),
  ] {
    tab.resize(width, height)
    wait(500ms)
    (frame, story) = (tab.bounding_box(css(".picture")), tab.bounding_box(css("#story")))
    expect shows_tree_and_words(tab)
    expect tab.bounding_boxes(css("#story > *")).all(box => is_inside(box, story))
    expect frame.width >= if shape == :wide { wide_frame } else { tall_frame }

    // Buttons scroll only within the panel, or together with the words.
    expect not tab.bounding_boxes(css(".picture, .account, hgroup")).any(box => box.overlaps(story))
    if width == 1280 and tab.is_visible("Open the market") {
      button = tab.bounding_box("Open the market")
      expect is_inside(button, tab.bounding_box(css(".account")))
        and is_inside(button, tab.bounding_box(page))
    }
  }
}
