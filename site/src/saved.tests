import json
import test_tabs { BrowserTab, css, open_tab, role, wait }
import ./helpers/player { continued, load, load_saved, shrink }
import ./helpers/reader { await_ending, stock }
import ./rules/annal { made_up }
import ./rules/balance { play_festival }
import ./rules/festival { morning_after, morning_with }

with test_tabs

const offer = "Continue the festival"

test "a saved morning is offered whatever the address, and keeps its number and its square" {
  set_time_limit(120s)
  tab = load("/")
  expect not tab.is_visible(offer)
  tab.store(:local, "festival", json.encode(morning_with(500, shape: :tall)))
  tab.visit(each("/", "/?night=7", "/?festival=42"))
  tab.click(offer)

  // Turning the window lays the welcome's square out afresh, but it leaves a festival alone.
  tab.resize(390, 800)
  tab.resize(1280, 800)
  wait(10s)
  tab.click("Open the market")
  expect tab.texts(css("#festival > *")) == ["Festival 1", "Night 2 of 5"]
  expect tab.texts(css("#clock, #coins")) == ["10:00 pm", "500"]
  square = tab.bounding_box(css("#square"))
  expect square.height > square.width
}

fn continued_from(save: Str) -> BrowserTab {
  tab = load("/")
  tab.store(:local, "festival", save)
  tab.click(offer)
  tab
}

// The game wrote this before the shrine's candle could be changed.
const older_save = `{"number":1,"shape":"wide","nights":[{"flames":[`
  + `{"candle":0,"born":0,"death":{"tick":2880,"cause":"pinched"}},`
  + `{"candle":1,"parent":0,"born":2880,"death":{"tick":5760,"cause":"pinched"}},`
  + `{"candle":0,"parent":1,"born":5760},`
  + `{"candle":1,"parent":2,"born":8640,"death":{"tick":11520,"cause":"pinched"}}],`
  + `"owners":["shrine","lamplighter"],"ticks":14400,"saw_dawn":true,"shrine_flame":2,`
  + `"coins":350,"walkouts":1}],"purse":270,"left":{"shrine_wax":1200,"shrine_wick":1200,`
  + `"taper_wax":720,"spare_tapers":1,"spare_candles":5,"screens":4},`
  + `"bought":[],"basket":["screen"]}`

test "a morning that an older version saved is continued, and its shrine's candle can be changed" {
  set_time_limit(120s)
  tab = continued_from(older_save)
  expect stock(tab) == ["270", "20 seconds", "12 seconds", "5", "5", "1"]
  tab.click("Take back a screen")
  tab.click("Change the shrine's candle")
  expect stock(tab) == ["350", "190 seconds", "12 seconds", "4", "4", "1"]

  // The list opens as far as the shrine's flame, and the right arrow shows that one's child.
  tab.click("Every flame, as a list")
  tab.press("tab")
  tab.press("right")
  expect tab.texts(role(:treeitem))
    == ["Shrine 10:00 pm", "Taper 11:36 pm", "Shrine 1:12 am", "Taper 2:48 am"]
}

// This is the form that the game writes today. The count of spare candles includes the part-burned.
const save_with_spares = `{"number":1,"shape":"wide","nights":[{"flames":[{"candle":0,"born":0}],`
  + `"owners":["shrine","lamplighter"],"ticks":14400,"saw_dawn":true,"shrine_flame":0,`
  + `"coins":100,"walkouts":0}],"purse":100,"left":{"shrine_wax":4800,"shrine_wick":0,`
  + `"taper_wax":720,"spare_tapers":1,"spare_candles":3,"part_burned":[6000,3000,5400],`
  + `"screens":4},"bought":[],"basket":[],"has_changed_candle":false}`

expect json.encode(json.decode<Festival>(save_with_spares)) == save_with_spares

fn expect_candles(tab: BrowserTab, shrine: Str, spares: Int, part_burned: Str) {
  expect stock(tab) == ["100", "{shrine}", "12 seconds", "4", "{spares}", "1"]
  expect tab.texts(css("#part-burned")) == ["Part burned, among your spares: {part_burned}."]
}

test "a save whose spares are all part burned gives the shrine the fullest, and is saved again" {
  set_time_limit(120s)
  tab = continued_from(save_with_spares)
  expect_candles(tab, "80 seconds", 3, "100 seconds, 50 seconds, 90 seconds")
  tab.click("Change the shrine's candle")
  expect_candles(tab, "100 seconds", 3, "50 seconds, 90 seconds, 80 seconds")
  tab.reload()
  tab.click(offer)
  expect_candles(tab, "100 seconds", 3, "50 seconds, 90 seconds, 80 seconds")
}

fn save_with_a_whole_spare() -> Text {
  save_with_spares.replace(`"spare_candles":3`, `"spare_candles":4`)
}

test "a save's other spares are whole, and the shrine gets one of those first" {
  set_time_limit(120s)
  tab = continued_from(save_with_a_whole_spare())
  tab.click("Change the shrine's candle")
  expect_candles(tab, "190 seconds", 4, "100 seconds, 50 seconds, 90 seconds, 80 seconds")
}

test "a save remembers that the shrine's candle has been changed" {
  set_time_limit(120s)
  tab = continued_from(save_with_a_whole_spare().replace(`_candle":false`, `_candle":true`))
  expect_candles(tab, "80 seconds", 4, "100 seconds, 50 seconds, 90 seconds")
  expect tab.is_visible("You've already changed it this morning.")
}

test "the question before a saved festival is discarded says which night it's waiting for" {
  set_time_limit(120s)
  tab = load_saved(play_festival(2, :wide, 2))
  tab.click("Begin the festival")
  expect tab.is_visible("Discard your saved festival?")
  expect tab.is_visible("Festival 2 is waiting for night 3. Only one can be saved.")
}

test "beginning another festival asks first, and discards the saved one only on a yes" {
  set_time_limit(120s)
  tab = load_saved(morning_with(500))
  before = tab.stored(:local, "festival")
  tab.click("Begin the festival")
  expect tab.is_visible("Discard your saved festival?")
  if each(true, false) { tab.click("Keep it") } else { tab.press("escape") }
  expect tab.is_visible(offer) and tab.stored(:local, "festival") == before

  tab.click("Begin the festival")
  tab.click("Discard it and begin")
  expect tab.texts(css("#festival strong, #coins")) == ["Night 1 of 5", "0"]
  tab.reload()
  expect tab.is_visible("Begin the festival") and not tab.is_visible(offer)
}

test "a festival that can't be read isn't offered, and isn't asked about" {
  set_time_limit(120s)
  good = json.encode(morning_with(500))
  tab = load_saved(morning_with(500))
  expect tab.is_visible(offer)
  for damaged in [
    "",
    "\{}",
    good.first_bytes(good.size - 1),
    good.replace(`"purse":500`, `"purse":501`),
    good.replace(`"parent":5`, `"parent":8`),
    good.replace(`"candle":1`, `"candle":2`),
    good.replace(`"shrine_flame":6`, `"shrine_flame":5`),
    good.replace(`"ticks":14400`, `"ticks":100`),
    good.replace(`"shrine_wax":2400`, `"shrine_wax":0`),
    good.replace(`"screens":4`, `"screens":5`),
    good.replace(`"spare_candles":2`, `"spare_candles":7`),
    good.replace(`"part_burned":[]`, `"part_burned":[3000,3000,3000]`),
    good.replace(`"part_burned":[]`, `"part_burned":[11401]`),
    json.encode(Festival(1, :wide)),
    json.encode(morning_after(List.filled(5, made_up(0)))),
  ] {
    tab.store(:local, "festival", damaged)
    tab.reload()
    expect tab.is_visible("Begin the festival") and not tab.is_visible(offer)
  }

  tab.click("Begin the festival")
  expect tab.is_visible("Night 1 of 5")
}

test "losing clears the saved festival at once, unless another tab has saved a different one" {
  set_time_limit(120s)
  is_replaced = each(false, true)
  tab = continued(morning_with(500))
  tab.click("Open the market")
  shrink(tab)
  other = open_tab("/")
  other.set_frame_rate(4)
  if is_replaced {
    other.store(
      :local,
      "festival",
      json.encode(morning_with(9)).replace(`"number":1`, `"number":2`),
    )
  }

  wait(34s)
  expect other.is_visible(offer) and tab.texts(css("#clock")) == ["11:08 pm"]
  wait(1500ms)
  expect tab.is_visible(css("#square")) and other.is_visible(offer) == is_replaced
  await_ending(tab, "The festival is lost", within: 5s)
  tab.click("Back to the welcome")
  expect tab.is_visible("Strike the match") and tab.is_visible(offer) == is_replaced
}
