import test_tabs { css, wait }
import ./player { first_lantern, go_to, shrine, start_night }

with test_tabs

test "the bars follow the first quarter of a minute" {
  set_time_limit(120s)
  tab = start_night()
  expect tab.texts(css(".figures dd")) == ["10:00 pm", "0 of 0", "0", "south", "4", "6"]
  expect tab.is_visible("Click a burning lantern to light your taper from it.")
  go_to(tab, shrine)
  expect tab.is_visible("Click a dark lantern to carry the flame to it.")

  // The stall is lit after 3 seconds or so, which by 14.5 leaves time for three coins.
  go_to(tab, first_lantern, time: 12.5s)
  expect tab.texts(css(".figures dd")) == ["10:29 pm", "1 of 2", "3", "south", "4", "6"]
}

test "the vane warns of a turn, and then follows it" {
  set_time_limit(120s)
  tab = start_night()
  wait(20s)
  expect tab.texts(css(".vane > *")) == ["Now south,", "soon southwest"]
  wait(11s)
  expect tab.texts(css(".vane > *")) == ["Wind from the", "southwest"]
}

test "the taper can be pinched only while it's lit" {
  set_time_limit(120s)
  tab = start_night()
  expect tab.is_disabled("Pinch taper")
  go_to(tab, shrine)
  tab.click("Pinch taper")
  expect tab.is_disabled("Pinch taper")
}

test "the clock stops for a pause" {
  set_time_limit(120s)
  tab = start_night()
  wait(1s)
  tab.click("Pause and help")
  wait(3s)
  tab.click("Back to the square")
  expect tab.texts(css("#clock")) == ["10:02 pm"]
  wait(1250ms)
  expect tab.texts(css("#clock")) == ["10:04 pm"]
}

test "the sound stays off after a reload" {
  set_time_limit(120s)
  tab = start_night()
  expect tab.attribute("Sound", "aria-pressed") == "true"
  tab.click("Sound")
  tab.reload()
  tab.click("Strike the match")
  expect tab.attribute("Sound", "aria-pressed") == "false"
}
