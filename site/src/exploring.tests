// Exploring the tree of a morning or an ending, by mouse, by touch and in its list.
import random
import test_tabs { BoundingBox, BrowserTab, css, wait }
import ./helpers/player { continued, press, shrink, start_night }
import ./helpers/reader {
  await_ending, expect_words_beside_tree, let_tree_grow, page, shows_tree_and_words, stock, words,
}
import ./rules/annal { made_up, with_stall }
import ./rules/balance { play_festival }
import ./rules/chronicle { Chronicle }
import ./rules/festival { morning_after, well_used }
import ./rules/geometry { Point, point }
import ./rules/spares { Spares }
import ./rules/square { Shape }
import ./rules/supplies { Supplies }
import ./tree/layout { Tree, paths_of }

with test_tabs

const list = "Every flame, as a list"

// Opens the list, and then scrolls until the page is this far from its top.
fn open_list(tab: BrowserTab, scrolled: F64 = 0.0) {
  tab.click(list)
  wait(500ms)
  tab.scroll_by(list, 0.0, tab.bounding_box(css(".recap")).y + scrolled)
  wait(500ms)
  expect tab.bounding_box(css(".recap")).y == -scrolled
}

type Gesture = hover | click | tap | pinch

// `at` is a place in the window.
fn explore(tab: BrowserTab, gesture: Gesture, at: Point) {
  match gesture {
    :hover => tab.point_at(page, at.x, at.y)
    :click => press(tab, page, at: at, held: 100ms)
    :tap => press(tab, page, at: at, hand: :finger, held: 100ms)
    :pinch => {
      tab.finger_down(page, at.x, at.y - 10.0)
      tab.finger_down(page, at.x, at.y + 10.0, finger: 2)
      tab.finger_move(page, at.x, at.y + 20.0, finger: 2)
      tab.finger_up(finger: 2)
      tab.finger_up()
    }
  }

  wait(500ms)
}

// The place in the window that's this many pixels from the tree's corner.
fn from_corner(tab: BrowserTab, x: F64, y: F64) -> Point {
  box = tab.bounding_box(css("#tree"))
  point(box.x + x, box.y + y)
}

test "with the list open, a tap beside a fork traces it and doesn't open the market" {
  set_time_limit(5m)
  tab = continued(play_festival(1, :tall, 1), window: (390, 800))
  let_tree_grow()
  open_list(tab)
  (box, saved, before) =
    (tab.bounding_box(css("#tree")), tab.stored(:local, "festival"), words(tab))
  explore(tab, :tap, from_corner(tab, 254.0, 173.0))
  expect tab.texts(css("h1")) == ["Morning"] and tab.stored(:local, "festival") == saved
  expect tab.bounding_box(css("#tree")) == box
  expect words(tab) != before and words(tab)[1].contains("3:14 am")
}

test "with the list open, a tap on the trunk traces it and doesn't change the shrine's candle" {
  set_time_limit(5m)
  tab = continued(play_festival(1, :tall, 1), window: (390, 800))
  let_tree_grow()
  open_list(tab, scrolled: 296.0)
  boxes = tab.bounding_boxes(css("#tree, button"))
  explore(tab, :tap, from_corner(tab, 189.0, 269.0))
  expect stock(tab)[1] == "105 seconds"
  expect tab.is_enabled("Change the shrine's candle")
  expect tab.bounding_boxes(css("#tree, button")) == boxes
  expect words(tab)[1] == "At 10:00 pm, the match lit the shrine. It was pinched out at 3:14 am."
}

test "with the list open, a mouse that passes over a fork leaves the tree where it is" {
  set_time_limit(5m)
  tab = continued(play_festival(1, :tall, 1), window: (800, 1100))
  let_tree_grow()
  open_list(tab)
  (box, before) = (tab.bounding_box(css("#tree")), words(tab))
  tab.point_at(css("#tree"), 386.0, 263.0)
  wait(500ms)
  expect tab.bounding_box(css("#tree")) == box and words(tab) != before
}

// All that exploring has to leave alone. The list may grow longer, to show the chosen flame.
fn surroundings(tab: BrowserTab) -> (List<BoundingBox>, List<Text>, Text?) {
  (
    tab.bounding_boxes(css("h1, .picture, button, summary")),
    tab.texts(css("h1, dd, .shrine-candle small")),
    tab.stored(:local, "festival"),
  )
}

test "no gesture on the tree moves or presses anything, in any window, however it's scrolled" {
  set_time_limit(10m)
  (shape, width, height) = each(
    (Shape.tall, 390, 800),
    (Shape.tall, 800, 1100),
    (Shape.wide, 1280, 800),
    (Shape.wide, 1366, 650),
    (Shape.wide, 800, 390),
  )
  tab = continued(play_festival(2, shape, 2), window: (width, height))
  let_tree_grow()
  var rng = random.new(width), traced = Set<List<Text>>()

  // The list is shut at first. Beside the tree, the last scroll goes well down into its rows.
  for scroll in [none, some(-5000.0), some(if width < height { 300.0 } else { 1500.0 })] {
    if scroll is some(pixels) {
      if pixels < 0.0 { tab.click(list) }
      wait(500ms)
      tab.scroll_by(css(if pixels < 0.0 { "summary" } else { ".totals" }), 0.0, pixels)
      wait(500ms)
    }

    (before, frame) = (surroundings(tab), tab.bounding_box(css(".picture")))
    (top, bottom) = (max(20.0, frame.y + 0.15 * frame.height), frame.y + 0.75 * frame.height)
    for _ in 0..2 {
      for gesture in Gesture.all {
        x = frame.x + frame.width * (0.35 + 0.35 * rng.float())
        explore(tab, gesture, point(x, top + (bottom - top) * rng.float()))
        expect surroundings(tab) == before
        traced.add(words(tab))
      }
    }

    tab.click("Show all")
  }

  expect traced.size > 5
}

const marked = "[role=treeitem][aria-selected=true]"

test "the list marks the flame that's pointed at, and its keys go on from there and stay in view" {
  set_time_limit(5m)
  (width, height) = each((390, 800), (1280, 800))
  tab = continued(play_festival(1, :tall, 1), window: (width, height))
  let_tree_grow()
  open_list(tab)
  scale = tab.bounding_box(css("#tree")).width / 358.0
  tab.point_at(css("#tree"), 156.0 * scale, 284.0 * scale)
  wait(500ms)
  expect words(tab)[1] == "At 11:28 pm, your taper lit the spices stall. It blew out at 12:51 am."
  tab.scroll_by(css(".totals"), 0.0, 800.0)
  wait(500ms)
  expect tab.texts(css(marked)) == ["Spices 11:28 pm"]

  // The keys may be on the list already, while the mouse is on the tree.
  tab.focus(list)
  tab.press("tab")
  if each(false, true) {
    tab.press("home")
    tab.press("enter")
    tab.point_at(css("#tree"), 156.0 * scale, 285.0 * scale)
    wait(500ms)
  }

  tab.press("left")
  tab.press("enter")
  expect words(tab)[0] == "Generation 8" and words(tab)[1].contains("lit your taper")
  for key in ["end", "up", "home", "pagedown", "down"] {
    tab.press(key)
    wait(500ms)
    row = tab.attribute(css("[role=tree]"), "aria-activedescendant") else panic("a row is current")
    box = tab.bounding_box(css("[id='{row}']"))
    expect -1.0 < box.y < F64(height) - box.height + 1.0
  }
}

test "a brief taper's level branch names the taper all along its length" {
  set_time_limit(10m)
  tab = start_night()
  shrink(tab)
  for (dark, lit) in [(0s, 2s), (20s, 250ms)] {
    wait(dark)
    tab.press("e")
    wait(lit)
    tab.press("x")
  }

  await_ending(tab, "The square goes dark", within: 120s)
  tab.resize(1280, 800)
  let_tree_grow()
  for x in [423.0, 435.0, 445.0, 452.0, 460.0, 466.0] {
    tab.point_at(css("#tree"), 471.0, 200.0)
    expect words(tab)[0] == "Generation 1"
    tab.point_at(css("#tree"), x, 510.0)
    expect words(tab)[1]
      == "At 10:44 pm, the shrine lit your taper. It was pinched out at 10:44 pm."
  }
}

const brief_taper: List<Text> = [
  "Generation 6",
  "At 5:41 am on night 2, the shrine lit your taper. It was pinched out at 5:42 am on night 2.",
]

test "the middle of a level branch names its own flame on a morning" {
  set_time_limit(5m)
  tab = continued(play_festival(2, :wide, 2), window: (1280, 800))
  let_tree_grow()
  tab.point_at(page, 668.0, 134.0)
  expect words(tab) == brief_taper
}

test "neither a click on empty sky nor a trade changes which flame is traced" {
  set_time_limit(5m)
  tab = continued(play_festival(2, :wide, 2), window: (1280, 800))
  let_tree_grow()
  explore(tab, :hover, point(668.0, 134.0))
  expect words(tab) == brief_taper
  explore(tab, :click, point(820.0, 600.0))
  expect words(tab) == brief_taper and stock(tab)[0] == "491"
  tab.click("Take back a screen")
  expect words(tab) == brief_taper and stock(tab)[0] == "571"
}

test "a level branch names its own flame when the tree is zoomed in" {
  set_time_limit(5m)
  tab = continued(play_festival(2, :wide, 2), window: (1280, 800))
  let_tree_grow()
  whole = tab.bounding_box(css("#tree"))
  for zoom in [2.0, 4.0] {
    tab.click("Zoom in")
    wait(1s)

    // The branch is at (652, 118) from the corner of the whole tree, and is dragged into view.
    from = tab.bounding_box(css("#tree"))
    tab.point_at(page, 458.0, 400.0)
    tab.pointer_down()
    tab.point_at(
      page,
      2.0 * 458.0 - from.x - 652.0 * zoom,
      min(790.0, 800.0 - from.y - 118.0 * zoom),
    )
    wait(500ms)
    tab.pointer_up()
    wait(1s)
    box = tab.bounding_box(css("#tree"))
    expect box.width.is_near(whole.width * zoom, 2.0)

    // The shrine's flame burns at the top of the tree.
    tab.point_at(page, box.x + 600.0 * zoom, box.y + 96.0 * zoom)
    expect words(tab)[0] == "Generation 5"
    tab.point_at(page, box.x + 652.0 * zoom, box.y + 118.0 * zoom)
    expect words(tab) == brief_taper
  }
}

test "in a low window, the tree and the words about a flame are in view together" {
  set_time_limit(5m)
  tab = continued(play_festival(2, :wide, 2), window: (1366, 650))
  let_tree_grow()
  box = tab.bounding_box(css("#tree"))
  tab.point_at(page, box.x + box.width * 652.0 / 883.0, box.y + box.height * 118.0 / 768.0)
  expect words(tab) == brief_taper and shows_tree_and_words(tab)
}

test "on a phone, the tree and the words about a flame are in view together" {
  set_time_limit(5m)
  tab = continued(play_festival(1, :tall, 1), window: (390, 800))
  let_tree_grow()
  if each(false, true) { open_list(tab) }
  explore(tab, :tap, from_corner(tab, 254.0, 173.0))
  expect words(tab)[1].contains("3:14 am") and shows_tree_and_words(tab)
}

test "the longest words are in view with the tree, on the fullest morning and on an ending" {
  set_time_limit(5m)
  (shape, is_lost) = (each(Shape.wide, Shape.tall), each(false, true))
  left = Supplies {
    ..well_used,
    shrine_wax: if is_lost { 2 * 60 } else { 190 * 60 },
    spares: Spares { tapers: 1, whole_candles: 0, part_burned: [11_000, 10_000, 9000, 8000] },
  }

  night = with_stall(made_up(12, handed_on: 2), :dumplings)
  var festival = morning_after(List.filled(4, night), shape: shape, left: left)
  tab = continued(festival, window: (1280, 800))
  let_tree_grow()
  if is_lost {
    tab.click("Open the market")
    await_ending(tab, "The festival is lost", within: 10s)
    let_tree_grow()
    var last = festival.dusk()
    while last.phase() == :burning { last.tick() }
    festival.finish(last)
  }

  drawing =
    Tree(Chronicle(festival.nights), shape, if is_lost { :festival(1) } else { :morning(1) })
  path = paths_of(drawing)[drawing.flames().find(3 * 12 + 4) else panic("it's shown")]
  tip = path[path.size - 1] * (tab.bounding_box(css("#tree")).width / drawing.extent.x)
  tab.point_at(css("#tree"), tip.x, tip.y)
  expect words(tab)[1]
    == "At 12:17 am on night 4, the shrine lit the dumplings stall. It was pinched out at 12:51 am on night 4."
  expect_words_beside_tree(tab, shape)
}
