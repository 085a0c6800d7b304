// Exploring the tree of a morning or an ending, by mouse, by touch and in its list.
import test_tabs { BrowserTab, css, wait }
import ./player { load_saved }
import ./rules/balance { play_festival }
import ./rules/festival { Festival }

with test_tabs

const list = "Every flame, as a list"

// The saved festival's morning in a window of this size, once its tree has grown.
fn morning_in(festival: Festival, width: Int, height: Int) -> BrowserTab {
  tab = load_saved(festival)
  tab.resize(width, height)
  tab.click("Continue the festival")
  wait(3s)
  tab
}

fn words(tab: BrowserTab) -> List<Text> { tab.texts(css("#story > *")) }

// Opens the list, and then scrolls until the page is this far from its top.
fn open_list(tab: BrowserTab, scrolled: F64 = 0.0) {
  tab.click(list)
  wait(500ms)
  tab.scroll_by(list, 0.0, tab.bounding_box(css(".ending")).y + scrolled)
  wait(500ms)
  expect tab.bounding_box(css(".ending")).y == -scrolled
}

// `x` and `y` are pixels from the tree's corner.
fn touch(tab: BrowserTab, x: F64, y: F64) {
  tab.finger_down(css("#tree"), x, y)
  wait(100ms)
  tab.finger_up()
  wait(500ms)
}

test "with the list open, a tap beside a fork traces it and doesn't open the market" {
  set_time_limit(5m)
  tab = morning_in(play_festival(1, :tall, 1), 390, 800)
  open_list(tab)
  (box, saved, before) =
    (tab.bounding_box(css("#tree")), tab.stored(:local, "festival"), words(tab))
  touch(tab, 254.0, 173.0)
  expect tab.texts(css("h1")) == ["Morning"] and tab.stored(:local, "festival") == saved
  expect tab.bounding_box(css("#tree")) == box
  expect words(tab) != before and words(tab)[1].contains("3:14 am")
}

test "with the list open, a tap on the trunk traces it and doesn't change the shrine's candle" {
  set_time_limit(5m)
  tab = morning_in(play_festival(1, :tall, 1), 390, 800)
  open_list(tab, scrolled: 296.0)
  boxes = tab.bounding_boxes(css("#tree, button"))
  touch(tab, 189.0, 269.0)
  expect tab.texts(css(".stock dd"))[1] == "105 seconds"
  expect tab.is_enabled("Change the shrine's candle")
  expect tab.bounding_boxes(css("#tree, button")) == boxes
  expect words(tab)[1] == "At 10:00 pm, the match lit the shrine. It was pinched out at 3:14 am."
}

test "with the list open, a mouse that passes over a fork leaves the tree where it is" {
  set_time_limit(5m)
  tab = morning_in(play_festival(1, :tall, 1), 800, 1100)
  open_list(tab)
  (box, before) = (tab.bounding_box(css("#tree")), words(tab))
  tab.point_at(css("#tree"), 386.0, 263.0)
  wait(500ms)
  expect tab.bounding_box(css("#tree")) == box and words(tab) != before
}
