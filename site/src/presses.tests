// Presses that come while an ending or a morning is still appearing.
import test_tabs { BrowserTab, css, wait }
import ./helpers/player { Hand, continued, guard, press, shrine, shrink, start_night, take_screen }
import ./helpers/reader { await_first_sight, stock }
import ./rules/festival { morning_with_candles }
import ./rules/night { Night }

with test_tabs

// Night 1 is left to itself.
fn neglected_night() -> BrowserTab {
  tab = start_night()
  shrink(tab)
  wait(75s)
  tab.resize(1280, 800)
  expect tab.is_visible(css("#square"))
  await_first_sight(tab, "The square goes dark")
  tab
}

test "a click on an ending that has only just appeared does nothing, and nor does a press from then" {
  set_time_limit(10m)
  tab = neglected_night()
  ended: List<Text> = ["The square goes dark", "The last flame died at 12:28 am."]
  wait(250ms)
  tab.click("Another night")
  expect tab.texts(css("hgroup > *")) == ended

  tab.pointer_down()
  wait(2s)
  tab.pointer_up()
  expect tab.texts(css("hgroup > *")) == ended

  tab.click("Another night")
  expect tab.is_visible("Strike the match")
}

// Everything that a button can change.
fn state(tab: BrowserTab) -> (Text, Text?, Int, Bool) {
  (tab.screen(), tab.stored(:local, "festival"), tab.downloads().size, tab.is_enabled("Zoom out"))
}

// Call this as an ending appears. Early and late in its first second, it presses all that can be
// pressed, in both ways. Then it holds `last` until the second is over.
fn expect_no_press(tab: BrowserTab, hand: Hand, last: Str) {
  (before, pressable) = (state(tab), ":is(button:enabled, summary):not([aria-disabled=true])")
  var labels = tab.texts(css("{pressable}:not([aria-label])"))
  for label in ["Zoom in", "Buy a taper", "Buy a candle", "Buy a screen"] {
    if tab.is_visible(label) { labels.push(label) }
  }

  expect labels.size == tab.count(css(pressable)) and labels.size >= 5
  for delay in [0s, 900ms] {
    wait(delay)
    for label in labels {
      for either in Hand.all {
        press(tab, label, hand: either)
        expect state(tab) == before
      }
    }
  }

  press(tab, last, hand: hand, held: 200ms)
  expect state(tab) == before
}

// The shrine has two seconds of wax, so the second night is soon over.
fn lose_festival(tab: BrowserTab) {
  tab.click("Open the market")
  await_first_sight(tab, "The festival is lost", within: 10s)
}

test "nothing on a festival's ending is pressed in its first second, with or without motion" {
  set_time_limit(10m)
  hand = each(Hand.mouse, Hand.finger)
  tab = continued(morning_with_candles(500, 2 * 60, 2))
  tab.set_reduced_motion(each(false, true))
  lose_festival(tab)
  expect_no_press(tab, hand, "Back to the welcome")
  press(tab, "Back to the welcome", hand: hand)
  expect tab.is_visible("Strike the match")
}

test "nothing on a single night's ending is pressed in its first second" {
  set_time_limit(10m)
  expect_no_press(neglected_night(), :finger, "Another night")
}

test "nothing on a morning is pressed in its first second, unless it was continued" {
  set_time_limit(10m)
  change = "Change the shrine's candle"
  tab = continued(morning_with_candles(500, 2 * 60, 4))
  press(tab, change, hand: :finger)
  press(tab, "Buy a taper", hand: :mouse)
  expect stock(tab) == ["480", "190 seconds", "12 seconds", "4", "3", "2"]

  tab.click("Open the market")
  shrink(tab)
  wait(250ms)
  take_screen(tab)
  guard(tab, Night(2, :wide), shrine, 0, 240)
  tab.pointer_up()
  tab.resize(1280, 800)
  await_first_sight(tab, "Morning")
  expect tab.is_enabled(change)
  expect_no_press(tab, :finger, change)
  press(tab, change, hand: :finger)
  expect tab.is_disabled(change)
}

test "the keys work in an ending's first second, and what they lead to takes clicks at once" {
  set_time_limit(10m)
  tab = continued(morning_with_candles(500, 2 * 60, 2))
  lose_festival(tab)
  tab.click("Back to the welcome")
  tab.press_in("Back to the welcome", "enter")
  tab.click("Strike the match")
  expect not tab.is_visible("Strike the match")
}
