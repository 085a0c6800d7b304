import test_tabs { BrowserTab, css, wait }
import ./helpers/player { first_lantern, go_to, load, load_night, shrine, start_night }
import ./rules/night { Night }
import ./rules/weather { quarter }

with test_tabs

test "the bars follow the first quarter of a minute" {
  set_time_limit(120s)
  tab = start_night()
  expect tab.texts(css(".figures dd")) == ["10:00 pm", "0 of 0", "0", "south", "4", "6"]
  expect tab.is_visible("Click a burning lantern to light your taper from it.")
  go_to(tab, shrine)
  expect tab.is_visible("Click a dark lantern to carry the flame to it.")

  // The stall is lit after 3 seconds or so, which by 14.5 leaves time for three coins.
  go_to(tab, first_lantern, time: 12.5s)
  expect tab.texts(css(".figures dd")) == ["10:29 pm", "1 of 2", "3", "south", "4", "6"]
}

test "the vane warns of a turn, and then follows it" {
  set_time_limit(120s)
  tab = start_night()
  wait(20s)
  expect tab.texts(css(".vane > *")) == ["Now south,", "soon southwest"]
  wait(11s)
  expect tab.texts(css(".vane > *")) == ["Wind from the", "southwest"]
}

// The quarters that the vane names, in the order that they're read.
fn quarters_named(tab: BrowserTab) -> List<Text> {
  words = tab.texts(css(".vane"))[0].replace(",", " ").words().list()
  words
    .filter(word => ["north", "east", "south", "west"].any(side => word.starts_with(side)))
    .map(word => "{word}")
}

// Night 15 turns from southeast to southwest, which take the most room.
test "through a veer, the vane gives the present wind and then the coming one, and fits a phone" {
  set_time_limit(4m)
  number = each(1, 15)
  weather = Night(number, :tall).weather
  coming = quarter(weather.open_wind(30.0).heading)
  tab = load_night(shape: :tall, number: number)
  tab.click("Strike the match")
  wait(19s)
  square = tab.bounding_box(css("#square"))
  for second in 20..=31 {
    wait(1s)
    present = quarter(weather.open_wind(F64(second)).heading)
    expect quarters_named(tab).join(" ")
      == if present == coming { "{present}" } else { "{present} {coming}" }

    boxes = tab.bounding_boxes(css(".figures > div"))
    expect boxes.all(box => boxes.all(other => other == box or not other.overlaps(box)))
    expect not tab.overflows_horizontally(css("main, .figures, .figures > div, .vane > *"))
    expect tab.bounding_box(css("#square")) == square
  }
}

test "the taper can be pinched only while it's lit" {
  set_time_limit(120s)
  tab = start_night()
  expect tab.is_disabled("Pinch taper")
  go_to(tab, shrine)
  tab.click("Pinch taper")
  expect tab.is_disabled("Pinch taper")
}

test "the clock stops for a pause" {
  set_time_limit(120s)
  tab = start_night()
  wait(1s)
  tab.click("Pause and help")
  wait(3s)
  tab.click("Back to the square")
  expect tab.texts(css("#clock")) == ["10:02 pm"]
  wait(1250ms)
  expect tab.texts(css("#clock")) == ["10:04 pm"]
}

test "the sound stays off after a reload" {
  set_time_limit(120s)
  tab = start_night()
  expect tab.attribute("Sound", "aria-pressed") == "true"
  tab.click("Sound")
  tab.reload()
  tab.click("Strike the match")
  expect tab.attribute("Sound", "aria-pressed") == "false"
}

test "a festival's bar fits a phone, whichever way up it is, even during a veer" {
  set_time_limit(120s)
  tab = load("/?festival=15", shape: :tall)
  tab.click("Begin the festival")
  wait(20s)
  expect tab.texts(css(".vane > *")) == ["Now southeast,", "soon southwest"]
  for (width, height) in [(390, 800), (660, 400), (800, 390), (900, 700), (1280, 800)] {
    tab.resize(width, height)
    boxes = tab.bounding_boxes(css("#festival, .figures > div"))
    expect boxes.all(box => boxes.all(other => other == box or not other.overlaps(box)))
    expect not tab.overflows_horizontally(css("main, .bar, .figures, .figures > div, .vane > *"))
  }
}
