// Nights and festivals, played on the page.
import test_tabs { css, role, wait }
import ./helpers/player {
  continued, first_lantern, go_to, guard, load, load_saved, open_night, shows_flame, shrine, shrink,
  start_night, take_screen,
}
import ./helpers/reader { await_ending, save_tree }
import ./rules/festival { morning_with, morning_with_candles }
import ./rules/night { Night }

with test_tabs

test "hiding the tab pauses the night" {
  set_time_limit(120s)
  tab = start_night()
  wait(5s)
  tab.hide()
  wait(5s)
  tab.show()
  wait(5s)
  expect tab.is_visible("Back to the square") and tab.texts(css("#clock")) == ["10:10 pm"]
}

test "at one frame a second, each frame counts as a quarter of a second" {
  set_time_limit(120s)
  tab = open_night()
  tab.set_frame_rate(1)
  tab.click("Strike the match")
  wait(20s)
  expect tab.texts(css("#clock"))[0] is "10:09 pm" | "10:10 pm" | "10:11 pm"
}

test "after a festival, the welcome goes back to the address's single night" {
  set_time_limit(10m)
  tab = load_saved(morning_with_candles(0, 2 * 60, 2))
  tab.visit("/?night=7")
  tab.click("Continue the festival")
  tab.click("Open the market")
  await_ending(tab, "The festival is lost", within: 10s)
  expect tab.texts(css("hgroup p")) == ["The square went dark at 10:02 pm on night 2."]

  tab.click("Back to the welcome")
  tab.click("Strike the match")
  shrink(tab)
  expect not tab.is_visible(css("#festival"))
  await_ending(tab, "The square goes dark", within: 130s)
  expect save_tree(tab).name == "night-7.png"
}

test "the address chooses the festival, whose match is struck at once" {
  set_time_limit(120s)
  tab = load("/?festival=42&night=7")
  expect tab.has_text(css(".welcome"), "the shrine is dark at any dawn")
  tab.click("Begin the festival")
  wait(1s)
  expect tab.texts(css("#festival > *")) == ["Festival 42", "Night 1 of 5"]
  expect shows_flame(tab, shrine) and not tab.is_visible("Strike the match")
}

test "a festival goes from its match through a morning to its end, and can be replayed" {
  set_time_limit(10m)
  tab = load("/?festival=1")
  wait(500ms)
  tab.click("Begin the festival")
  shrink(tab)

  // These are the moves and the figures of night 1 in bars.tests.
  go_to(tab, shrine)
  go_to(tab, first_lantern, time: 12.5s)
  expect tab.texts(css(".figures dd")) == ["10:29 pm", "1 of 2", "3", "south", "4", "6"]
  go_to(tab, shrine, time: 5.5s)
  take_screen(tab)
  guard(tab, Night(1, :wide), shrine, 20, 240)

  // The morning is saved while the square is still in view.
  expect tab.is_visible(css("#square")) and tab.stored(:local, "festival") is not none
  await_ending(tab, "Morning")
  tab.pointer_up()
  expect tab.texts(css("h1")) == ["Morning"]

  // The taper was lit eleven times. It lit the plum stall, and the shrine's second candle.
  expect tab.texts(css(".totals dd")) == ["16", "14", "4", "16"]

  // The second night is left to itself, and lasts long enough for two more stalls to leave.
  tab.click("Open the market")
  expect tab.texts(css("#festival > *")) == ["Festival 1", "Night 2 of 5"]
  expect tab.texts(css(".figures dd")) == ["10:00 pm", "0 of 0", "16", "northwest", "3", "5"]
  await_ending(tab, "The festival is lost", within: 120s)
  expect tab.texts(css("hgroup p")) == ["The square went dark at 11:48 pm on night 2."]
  expect tab.texts(css(".totals dd")) == ["16", "14", "4", "18"]
  expect tab.is_visible("You have yet to win a festival.")
  expect tab.stored(:local, "most-coins") is none and tab.stored(:local, "festival") == "null"

  tab.click("Replay this festival")
  expect tab.texts(css("#festival > *")) == ["Festival 1", "Night 1 of 5"]
  expect tab.texts(css(".figures dd")) == ["10:00 pm", "0 of 0", "0", "south", "4", "6"]
}

test "a dark shrine is warned of from 5 am, and loses the festival at dawn though others burn" {
  set_time_limit(10m)
  var morning = morning_with(500)
  for ware in [Ware.taper, :taper, :candle] { morning.buy(ware) }
  tab = continued(morning)
  tab.store(:local, "most-coins", "5")
  tab.store(:local, "best-festival-score", "6")
  tab.click("Open the market")
  shrink(tab)

  // The herb stall is looked after, and the shrine is left to burn down.
  go_to(tab, shrine)
  go_to(tab, first_lantern, time: 3s)
  take_screen(tab)
  guard(tab, Night(2, :wide), first_lantern, 5, 205)
  warning = "The shrine is dark! Relight it before dawn, or the festival is lost."
  expect not shows_flame(tab, shrine) and not tab.is_visible(warning)
  guard(tab, Night(2, :wide), first_lantern, 205, 215)
  expect tab.texts(css("#clock, #advice.urgent")) == ["5:10 am", warning]
  guard(tab, Night(2, :wide), first_lantern, 215, 240)
  await_ending(tab, "The festival is lost")
  tab.pointer_up()

  expect tab.texts(css("hgroup > *"))
    == ["The festival is lost", "The shrine was dark at dawn, after night 2."]
  expect tab.has_text(css("#story"), "It ended with the dawn at 6:00 am on night 2.")
  tab.resize(1280, 800)
  tab.click("Every flame, as a list")
  expect tab.texts(role(:treeitem))[0] == "Shrine 10:00 pm on night 1"
  expect tab.stored(:local, "most-coins") == "5" and tab.is_visible("Your best festival scored 6.")
  tab.reload()
  expect tab.is_visible("Begin the festival") and not tab.is_visible("Continue the festival")
}
