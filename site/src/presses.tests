// Presses that come while an ending or a morning is still appearing.
import test_tabs { BrowserTab, css, wait }
import ./player { start_night }

with test_tabs

// Waits for the square to go, and returns within a twentieth of a second of that.
fn await_ending(tab: BrowserTab) {
  while not tab.is_visible(css("hgroup h1")) { wait(50ms) }
}

// Night 1 is left to itself. It's played in a small window, where a frame is quick to paint.
fn neglected_night() -> BrowserTab {
  tab = start_night()
  tab.resize(330, 200)
  wait(75s)
  tab.resize(1280, 800)
  expect tab.is_visible(css("#square"))
  await_ending(tab)
  tab
}

test "a click on an ending that has only just appeared does nothing, and nor does a press from then" {
  set_time_limit(10m)
  tab = neglected_night()
  ended: List<Text> = ["The square goes dark", "The last flame died at 12:28 am."]
  wait(250ms)
  tab.click("Another night")
  expect tab.texts(css("hgroup > *")) == ended

  tab.pointer_down()
  wait(2s)
  tab.pointer_up()
  expect tab.texts(css("hgroup > *")) == ended

  tab.click("Another night")
  expect tab.is_visible("Strike the match")
}
