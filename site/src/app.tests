import test_tabs { css, wait }
import ./player { go_to, open_night, shows_flame, shrine }
import ./rules/geometry { point }

with test_tabs

test "the match lights the shrine, and can be struck only once" {
  set_time_limit(120s)
  tab = open_night()
  expect not shows_flame(tab, shrine)
  tab.click("Strike the match")
  wait(1s)
  expect shows_flame(tab, shrine) and not tab.is_visible("Strike the match")
}

test "on a phone the square stands upright, fits, and can be played" {
  set_time_limit(120s)
  tab = open_night()
  tab.resize(390, 800)
  wait(500ms)
  tab.click("Strike the match")
  expect tab.bounding_box(css("#square")).height > 600.0
  expect not tab.overflows_horizontally(css("main"))
  go_to(tab, point(360.0, 600.0))
  go_to(tab, point(201.0, 434.0))
  expect tab.texts(css("#lit")) == ["1 of 1"]
}
