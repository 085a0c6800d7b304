import test_tabs { css, wait }
import ./helpers/player { start_night }

with test_tabs

test "the help says whom the threads warn, and who gutters without a warning" {
  set_time_limit(120s)
  tab = start_night()
  tab.click("Pause and help")
  expect tab.texts(css(".help li", showing: "threads")) == [
    "Read the smoke. It hangs where the air is calm. Bright threads mean danger even to a trimmed"
      + " lantern, and a taper or a long wick gutters sooner.",
  ]
}

test "the help explains the festival, and opens at its top with its button in view on a phone" {
  set_time_limit(120s)
  tab = start_night(shape: :tall)
  tab.click("Pause and help")
  wait(500ms)
  expect tab.has_text(css("#festival-help"), "Only the shrine's flame is kept through the day.")
  expect tab.has_text(css("#festival-help"), "dark at any dawn, and win if it's lit at the fifth.")
  expect tab.has_text(css("#festival-help"), "The wind is gentle until 10:20 pm on nights 2 to 5.")
  expect tab.has_text(css("#festival-help"), "Change the shrine's candle once each morning")
  (title, button) = (tab.bounding_box(css(".help h2")), tab.bounding_box("Back to the square"))
  expect title.y > 0.0 and button.y + button.height < 800.0
  expect tab.bounding_box(css(".help h3")).y < button.y - 100.0
}
