import test_tabs { css }
import ./player { start_night }

with test_tabs

test "the help says whom the threads warn, and who gutters without a warning" {
  set_time_limit(120s)
  tab = start_night()
  tab.click("Pause and help")
  expect tab.texts(css(".help li", showing: "threads")) == [
    "Read the smoke. It hangs where the air is calm. Bright threads mean danger even to a trimmed"
      + " lantern, and a taper or a long wick gutters sooner.",
  ]
}
