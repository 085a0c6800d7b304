import test_tabs { BrowserTab, TestColor, TestFile, becomes_true, css, role, wait }
import ./paint/tree { paths_of }
import ./pictures { Pixels, decode_png }
import ./player { first_lantern, go_to, point_at, second_screen, shrine, start_night }
import ./rules/geometry { Point }
import ./rules/night { Night }
import ./rules/nights { let_pass, struck }
import ./rules/square { Shape }

with test_tabs

// Whole nights are played in a small window, where a frame is quick to paint.
fn start_small() -> BrowserTab {
  tab = start_night()
  tab.resize(660, 400)
  tab
}

// Where a place in the tree's picture is on the screen.
fn on_tree(tab: BrowserTab, x: F64, y: F64) -> (F64, F64) {
  scale = tab.bounding_box(css("#tree")).width / 920.0
  (x * scale, y * scale)
}

fn is_gilded(tab: BrowserTab, across: F64, down: F64) -> Bool {
  (x, y) = on_tree(tab, across, down)
  color = tab.color_at(css("#tree"), x, y)
  color.r > 240 and color.g > 220
}

// The browser encodes the picture in real time, which the test's clock doesn't wait for.
fn download(tab: BrowserTab, at: Int) -> TestFile {
  while tab.downloads().size <= at { wait(1ms) }
  tab.downloads()[at]
}

fn save_tree(tab: BrowserTab) -> TestFile {
  count = tab.downloads().size
  tab.click("Save the tree")
  download(tab, count)
}

fn saved_color(picture: Pixels, place: Point) -> TestColor {
  pixel = place * picture_density
  picture.color_at(
    pixel.x.to_int() else panic("x is finite"),
    pixel.y.to_int() else panic("y is finite"),
  )
}

// The tree of three flames has only just begun to grow.
fn just_gone_dark() -> BrowserTab {
  tab = start_small()
  go_to(tab, shrine)
  go_to(tab, first_lantern, time: 73s)
  expect becomes_true(5s, () => tab.is_visible("Save the tree"))
  tab
}

test "a neglected market goes dark, and its three flames are drawn and listed" {
  set_time_limit(10m)
  tab = start_small()
  go_to(tab, shrine)
  go_to(tab, first_lantern, time: 80s)
  tab.resize(1280, 800)
  expect tab.texts(css("hgroup > *"))
    == ["The square goes dark", "The last flame died at 12:29 am."]

  // One stall was lit for 50 seconds. The next two waited 35 seconds each, and left.
  expect tab.texts(css(".totals dd")) == ["16", "3", "3", "2"]

  // From the left stand the plum stall, the taper and the shrine, which lasted longest.
  expect is_gilded(tab, 610.0, 460.0) and not is_gilded(tab, 370.0, 460.0)
  (x, y) = on_tree(tab, 370.0, 460.0)
  tab.point_at(css("#tree"), x, y)
  wait(500ms)
  expect tab.texts(css("#story > *"))
    == ["Generation 3", "At 10:06 pm, your taper lit the plums stall. It blew out at 11:47 pm."]
  expect is_gilded(tab, 370.0, 460.0) and not is_gilded(tab, 610.0, 460.0)

  tab.click("Every flame, as a list")
  expect tab.texts(role(:treeitem)) == ["Shrine 10:00 pm", "Taper 10:00 pm", "Plums 10:06 pm"]
  tab.click(css("[role=treeitem]", text: "Taper 10:00 pm"))
  expect tab.is_visible("At 10:00 pm, the shrine lit your taper. It burned down at 11:30 pm.")

  _ = save_tree(tab)
  expect tab.downloads().map(file => file.name) == ["night-1.png"]
  expect tab.downloads()[0].body[1..].starts_with("PNG")
  expect tab.is_visible("Your best is 16 coins.") and tab.stored(:local, "most-coins") == "16"

  tab.click("Same wind again")
  tab.click("Strike the match")
  wait(1250ms)
  expect tab.texts(css(".figures dd")) == ["10:02 pm", "0 of 1", "0", "south", "4", "6"]
}

test "the saved picture shows the match, and all three branches to their tips" {
  set_time_limit(10m)
  picture = decode_png(save_tree(just_gone_dark()).body)
  expect (picture.width, picture.height) == (2300, 2000)
  for (place, (r, g, b)) in [
    (point(490.0, 770.0), (224, 189, 133)),  // The match's stick.
    (point(490.0, 726.0), (226, 69, 47)),    // Its head.
    (point(490.0, 341.0), (185, 169, 140)),  // The taper, which burned down at 11:30.
    (point(377.0, 271.0), (205, 81, 214)),   // The plum stall, which blew out at 11:47.
    (point(498.0, 100.0), (214, 170, 81)),   // The shrine, which lasted longest.
  ] {
    expect saved_color(picture, place) == TestColor { r, g, b, a: 255 }
  }
}

test "on either square, the saved picture has the whole line of every flame" {
  set_time_limit(10m)
  shape = each(Shape.wide, Shape.tall)
  tab = start_night(shape: shape)
  if shape == :wide { tab.resize(660, 400) }

  // The same night is played on the page and by the rules alone.
  var night = struck(shape: shape)
  for stop in [0, 1, 0, 1, 2] {
    owner = night.lantern_owners()[stop]
    go_to(tab, night.candle_of(owner).position, time: 5s)
    night.set_errand(:tend(owner))
    let_pass(edit night, 5)
    if stop == 1 and night.fire.flames.size == 3 {
      tab.click("Pinch taper")
      night.pinch_taper()
    }
  }

  while night.phase() == :burning {
    wait(1s)
    let_pass(edit night, 1)
  }

  expect becomes_true(5s, () => tab.is_visible("Save the tree"))
  picture = decode_png(save_tree(tab).body)
  paths = paths_of(Tree(Chronicle([Annal(night)]), shape, ""))
  expect paths.size == 5

  // The sky is dark, and every line is bright in one color at least.
  for path in paths {
    colors = path.map(place => saved_color(picture, place))
    expect colors.size > 2
      and colors.filter(color => max(color.r, max(color.g, color.b)) < 170) == []
  }
}

test "a tree that's saved while it's still growing is saved whole" {
  set_time_limit(10m)
  tab = just_gone_dark()
  early = save_tree(tab)
  wait(4s)
  expect early.body.size == save_tree(tab).body.size
}

test "the saved picture depends on the night and the chosen flame, and on nothing else" {
  set_time_limit(10m)
  tab = just_gone_dark()
  var files = List<TestFile>()
  for _ in 0..4 {
    files.push(save_tree(tab))
    wait(750ms)
  }

  grown = save_tree(tab)
  tab.resize(390, 800)
  tab.click("Zoom in")
  files.push(save_tree(tab))
  expect files.map(file => file == grown) == [true; 5]

  tab.click("Every flame, as a list")
  tab.click(css("[role=treeitem]", text: "Shrine 10:00 pm"))
  tab.click(css("[role=treeitem]", text: "Taper 10:00 pm"))
  with_taper = save_tree(tab)
  expect with_taper.body.size != grown.body.size

  // The next night may begin before the picture is ready.
  count = tab.downloads().size
  tab.click("Save the tree")
  tab.click("Another night")
  expect download(tab, count) == with_taper
}

test "a candle that's sheltered, trimmed and replaced sees the dawn" {
  set_time_limit(10m)
  tab = start_small()
  tab.store(:local, "most-coins", "120")
  weather = Night(1, :wide).weather
  point_at(tab, second_screen)
  tab.pointer_down()
  for second in 0..240 by 5 {
    point_at(tab, shrine - weather.open_wind(F64(second) + 2.5).heading * 30.0)
    if second % 20 == 10 { tab.press("e") }
    if second % 20 == 15 { tab.press("x") }
    wait(5s)
  }

  wait(3s)
  expect tab.texts(css("hgroup > *"))
    == ["Dawn", "One match lasted the night, and left 1 flame burning."]

  // The taper was lit twelve times, and once it passed the flame to a second candle.
  expect tab.texts(css(".totals dd")) == ["0", "14", "4", "16"]
  expect tab.is_visible("At 3:40 am, your taper lit the shrine. It saw the dawn.")
  expect tab.is_visible("Your best is 120 coins.")

  // The button that held the screen is let go only now.
  tab.pointer_up()
  tab.click("Another night")
  expect tab.is_visible("Strike the match")
}
