import test_tabs { css, wait }
import ./helpers/player { go_to, load_saved, open_night, shows_flame, shrine }
import ./rules/festival { morning_with }
import ./rules/geometry { point }

with test_tabs

test "the match lights the shrine, and can be struck only once" {
  set_time_limit(120s)
  tab = open_night()
  expect not shows_flame(tab, shrine)
  tab.click("Strike the match")
  wait(1s)
  expect shows_flame(tab, shrine) and not tab.is_visible("Strike the match")
}

test "on a phone the square stands upright, fits, and can be played" {
  set_time_limit(120s)
  tab = open_night()
  tab.resize(390, 800)
  wait(500ms)
  tab.click("Strike the match")
  expect tab.bounding_box(css("#square")).height > 600.0
  expect not tab.overflows_horizontally(css("main"))
  go_to(tab, point(360.0, 600.0))
  go_to(tab, point(201.0, 434.0))
  expect tab.texts(css("#lit")) == ["1 of 1"]
}

test "the welcome's three choices fit a phone, whichever way up it is" {
  set_time_limit(120s)
  tab = load_saved(morning_with(0))
  (width, height) = each((390, 800), (360, 640), (800, 390), (660, 400))
  tab.resize(width, height)
  wait(500ms)
  boxes = tab.bounding_boxes(css(".welcome :is(h1, p, button)"))
  expect boxes.size == 7
  for box in boxes {
    expect 0.0 <= box.x <= F64(width) - box.width and 0.0 <= box.y <= F64(height) - box.height
    expect boxes.all(other => other == box or not other.overlaps(box))
  }
}
