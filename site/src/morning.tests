import test_tabs { BrowserTab, css, role, wait }
import ./helpers/player {
  continued, first_lantern, go_to, guard, load_saved, shows_flame, shows_screen, shrine, shrink,
  take_screen,
}
import ./helpers/reader { await_ending, let_tree_grow, stock }
import ./rules/annal { made_up }
import ./rules/festival { morning_after, morning_with, morning_with_candles, well_used }
import ./rules/geometry { point }
import ./rules/night { Night }
import ./rules/spares { Spares }
import ./rules/supplies { Supplies }

with test_tabs

expect [0, 1, 59, 60, 119, 2400].map(wax => in_seconds(wax))
  == ["0 seconds", "under 1 second", "under 1 second", "1 second", "1 second", "40 seconds"]

fn purse(tab: BrowserTab) -> Text { stock(tab)[0] }

// A morning on which three tapers, three candles and a screen have been bought.
fn after_shopping() -> BrowserTab {
  tab = continued(morning_with(500))
  expect stock(tab) == ["500", "40 seconds", "12 seconds", "4", "2", "1"]
  for _ in 0..3 { tab.click("Buy a taper") }
  for _ in 0..4 { tab.click("Buy a candle") }
  tab.click("Buy a screen")
  expect purse(tab) == "240"
  tab.click("Take back a candle")
  expect stock(tab) == ["270", "40 seconds", "12 seconds", "5", "5", "4"]
  tab
}

test "the night opens with what was bought, a burning shrine and an unlit taper" {
  set_time_limit(120s)
  tab = after_shopping()
  wait(1m)
  tab.click("Open the market")
  expect tab.texts(css(".figures dd")) == ["10:00 pm", "0 of 0", "270", "northwest", "4", "5"]
  wait(250ms)
  expect shows_flame(tab, shrine) and not shows_flame(tab, point(544.0, 382.0))
  expect shows_screen(tab, point(120.0, 565.0)) and not shows_screen(tab, point(1080.0, 565.0))
}

test "the morning says how long the wind is gentle" {
  set_time_limit(120s)
  expect continued(morning_with(0)).texts(css("#outlook")) == [
    "Festival 1, night 2 of 5. The wind begins in the northwest, with 8 added to its speed."
      + " The wind is gentle until 10:20 pm.",
  ]
}

test "what can't be bought is disabled, and says why" {
  set_time_limit(120s)
  tab = continued(morning_with(29))
  expect tab.is_disabled("Buy a candle") and tab.is_disabled("Take back a taper")
  expect tab.texts(css(".ware small")) == ["", "You need 1 more coin.", "You need 51 more coins."]
  tab.click("Buy a taper")
  expect purse(tab) == "9" and tab.is_disabled("Buy a taper")
}

test "the market opens on an empty purse" {
  set_time_limit(120s)
  tab = continued(morning_with(30))
  tab.click("Buy a candle")
  expect purse(tab) == "0"
  tab.click("Open the market")
  expect tab.texts(css("#coins, #candles")) == ["0", "3"]
}

test "a seventh screen is disabled until one is taken back" {
  set_time_limit(120s)
  tab = continued(morning_with(1000))
  for _ in 0..2 { tab.click("Buy a screen") }
  expect purse(tab) == "840" and tab.is_disabled("Buy a screen")
  expect tab.texts(css("#why-screen")) == ["Six screens is the most."]
  tab.click("Take back a screen")
  expect purse(tab) == "920" and tab.is_enabled("Buy a screen")
}

test "a reload returns to the morning with its purchases, which can still be taken back" {
  set_time_limit(120s)
  tab = after_shopping()
  before = tab.screen()
  tab.reload()
  tab.click("Continue the festival")
  expect tab.screen() == before
  tab.click("Take back a screen")
  expect stock(tab) == ["350", "40 seconds", "12 seconds", "4", "5", "4"]
}

test "an unfinished night is dropped whole, and a single night in between changes nothing" {
  set_time_limit(10m)
  tab = after_shopping()
  (before, stored) = (tab.screen(), tab.stored(:local, "festival"))
  tab.click("Open the market")
  shrink(tab)
  go_to(tab, shrine)
  go_to(tab, first_lantern, time: 3s)
  take_screen(tab)
  guard(tab, Night(2, :wide), first_lantern, 5, 100)
  tab.pointer_up()
  expect tab.texts(css("#clock, #coins")) == ["1:20 am", "302"]

  tab.reload()
  tab.click("Strike the match")
  expect tab.texts(css("#coins, #tapers")) == ["0", "4"] and not tab.is_visible(css("#festival"))
  wait(70s)
  await_ending(tab, "The square goes dark", within: 10s)
  tab.click("Another night")
  tab.click("Continue the festival")
  expect tab.screen() == before and tab.stored(:local, "festival") == stored
}

const change = "Change the shrine's candle"

fn notes(tab: BrowserTab) -> List<Text> { tab.texts(css(".shrine-candle small")) }

test "a change of the shrine's candle shows at once, and outlasts a reload and an unfinished night" {
  set_time_limit(10m)
  tab = continued(morning_with_candles(500, 2 * 60, 2))
  tree = tab.texts(css(".totals dd, #story > *"))
  expect notes(tab) == ["Uses a spare with 190 seconds. Can't be undone."]
  tab.click(change)
  expect stock(tab) == ["500", "190 seconds", "12 seconds", "4", "1", "1"]
  expect tab.is_disabled(change) and notes(tab) == ["You've already changed it this morning."]
  expect tab.texts(css(".totals dd, #story > *")) == tree and tree.has("Generation 7")

  changed = tab.screen()
  tab.reload()
  tab.click("Continue the festival")
  expect tab.screen() == changed and tab.is_disabled(change)

  tab.click("Open the market")
  shrink(tab)
  wait(250ms)
  take_screen(tab)
  guard(tab, Night(2, :wide), shrine, 0, 100)
  tab.pointer_up()
  expect tab.texts(css("#clock, #candles")) == ["1:20 am", "1"] and shows_flame(tab, shrine)
  tab.reload()
  tab.click("Continue the festival")
  expect tab.screen() == changed and tab.is_disabled(change)
}

test "with no spare, the shrine gets a bought candle, which then can't be taken back" {
  set_time_limit(120s)
  tab = continued(morning_with_candles(100, 20 * 60, 0))
  expect tab.is_disabled(change) and notes(tab) == ["You have no spare candle."]
  for _ in 0..2 { tab.click("Buy a candle") }
  expect purse(tab) == "40"
    and notes(tab) == ["Uses a candle that you just bought. Can't be undone."]
  tab.click(change)
  tab.click("Take back a candle")
  expect stock(tab) == ["70", "190 seconds", "12 seconds", "4", "0", "1"]
  expect tab.is_disabled("Take back a candle")
}

test "with an older spare, a bought candle can still be taken back after the change" {
  set_time_limit(120s)
  tab = continued(morning_with_candles(100, 20 * 60, 1))
  tab.click("Buy a candle")
  tab.click(change)
  tab.click("Take back a candle")
  expect stock(tab) == ["100", "190 seconds", "12 seconds", "4", "0", "1"]
}

test "part-burned spares are shown and saved with their wax, and a shorter one won't do" {
  set_time_limit(120s)
  tab = continued(morning_with_candles(30, 100 * 60, 0, part_burned: [50 * 60]))
  expect tab.is_disabled(change)
  expect notes(tab) == [
    "No spare has as much wax as the shrine's candle.",
    "Part burned, among your spares: 50 seconds.",
  ]
  tab.click("Buy a candle")
  tab.click(change)
  tab.reload()
  tab.click("Continue the festival")
  expect stock(tab) == ["0", "190 seconds", "12 seconds", "4", "2", "1"]
  expect notes(tab)[1] == "Part burned, among your spares: 50 seconds, 100 seconds."
}

test "the shrine's candle can be changed by keyboard, and Tab goes on from there" {
  set_time_limit(120s)
  tab = continued(morning_with_candles(100, 20 * 60, 0, part_burned: [50 * 60]))
  expect notes(tab)[0] == "Uses a spare with 50 seconds. Can't be undone."
  tab_to(tab, change)
  tab.press(each("enter", "space"))
  expect stock(tab) == ["100", "50 seconds", "12 seconds", "4", "0", "1"]
  tab.press("tab")
  expect tab.is_focused("Buy a taper")
}

test "a later morning has its own night's flames and totals, and counts generations from the match" {
  set_time_limit(120s)
  nights = [made_up(9, handed_on: 6, coins: 50), made_up(3, handed_on: 2, coins: 7)]
  tab = continued(morning_after(nights))
  expect tab.texts(css(".totals dd")) == ["7", "3", "10", "1"] and purse(tab) == "57"
  expect tab.texts(css("#story h2")) == ["Generation 9"]
  expect tab.has_text(css("#outlook"), "Festival 1, night 3 of 5.")
  expect tab.has_text(
    css("#outlook"),
    "begins in the {quarter(Night(3, :wide).wind.heading)}, with 16 added",
  )
  tab.click("Every flame, as a list")
  expect tab.texts(role(:treeitem))
    == ["Shrine 2:21 am on night 1", "Taper 11:36 pm on night 2", "Shrine 1:12 am on night 2"]
}

test "a morning works by keyboard alone, even when the button that's pressed becomes disabled" {
  set_time_limit(120s)
  tab = load_saved(morning_with(25))
  tab.press("tab")
  tab.press("enter")
  tab_to(tab, "Buy a taper")
  tab.press("enter")
  expect purse(tab) == "5"
  tab.press("tab")
  expect tab.is_focused("Take back a taper")
  tab.press("tab")
  tab.press("enter")
  tab.press("e")
  wait(1s)
  expect tab.texts(css("#tapers")) == ["2"] and tab.is_enabled("Pinch taper")
}

fn tab_to(tab: BrowserTab, target: Str) {
  for _ in 0..8 {
    if not tab.is_focused(target) { tab.press("tab") }
  }
}

const parts = "h1, hgroup p, .picture, dt, dd, .shrine-candle > *, .ware > *, h2, .account p, .account .row > *, .outlook button, summary"

test "in either window, every figure and button of a morning is whole, apart and within reach" {
  set_time_limit(120s)
  left = Supplies {
    ..well_used,
    shrine_wax: 190 * 60,
    taper_wax: 30,
    spares: Spares { tapers: 1, whole_candles: 1, part_burned: [11_000, 10_000, 9000] },
  }

  nights = List.filled(4, made_up(120, handed_on: 100, coins: 700))
  var festival = morning_after(nights, shape: each(:tall, :wide), left: left)
  for _ in 0..2 { festival.buy(:screen) }
  (width, height) = each((390, 800), (1280, 800), (800, 390))
  tab = continued(festival, window: (width, height))
  let_tree_grow()

  boxes = tab.bounding_boxes(css(parts))
  expect boxes.size > 35
  expect boxes.filter(box => box.x < 0.0 or box.x + box.width > F64(width)) == []
  expect boxes.filter(box => boxes.any(other => other != box and other.overlaps(box))) == []
  expect not tab.overflows_horizontally(css("main, .account, {parts}"))
  for button in [
    "Zoom in",
    change,
    "Buy a taper",
    "Take back a screen",
    "Open the market",
    "Save the tree",
  ] {
    tab.focus(button)
    box = tab.bounding_box(button)
    expect box.y > -1.0 and box.y + box.height < F64(height) + 1.0
  }
}
