import test_tabs { BrowserTab, TestColor, css, role, wait }
import ./flame_list { listed_parents }
import ./helpers/player {
  continued, first_lantern, go_to, guard, point_at, shrine, shrink, start_night, take_screen,
}
import ./helpers/png { decode_png }
import ./helpers/reader {
  await_ending, expect_words_beside_tree, is_sky, let_tree_grow, on_tree, save_tree, saved_color,
  words,
}
import ./rules/annal { made_up }
import ./rules/chores
import ./rules/festival { morning_after }
import ./rules/geometry { point }
import ./rules/helpers { let_pass }
import ./rules/night { Night }
import ./tree/layout { paths_of }

with test_tabs

fn is_gilded(tab: BrowserTab, across: F64, down: F64) -> Bool {
  (x, y) = on_tree(tab, across, down)
  color = tab.color_at(css("#tree"), x, y)
  color.r > 240 and color.g > 220
}

test "a neglected market goes dark, and its three flames are drawn and listed" {
  set_time_limit(10m)
  tab = start_night()
  shrink(tab)
  go_to(tab, shrine)
  go_to(tab, first_lantern, time: 80s)
  tab.resize(1280, 800)
  expect tab.texts(css("hgroup > *"))
    == ["The square goes dark", "The last flame died at 12:29 am."]

  // One stall was lit for 50 seconds. The next two waited 35 seconds each, and left.
  expect tab.texts(css(".totals dd")) == ["16", "3", "3", "2"]

  // From the left stand the plum stall, the taper and the shrine, which lasted longest.
  expect is_gilded(tab, 610.0, 460.0) and not is_gilded(tab, 370.0, 460.0)
  (x, y) = on_tree(tab, 370.0, 460.0)
  tab.point_at(css("#tree"), x, y)
  wait(500ms)
  expect words(tab)
    == ["Generation 3", "At 10:06 pm, your taper lit the plums stall. It blew out at 11:47 pm."]
  expect is_gilded(tab, 370.0, 460.0) and not is_gilded(tab, 610.0, 460.0)

  tab.click("Every flame, as a list")
  expect tab.texts(role(:treeitem)) == ["Shrine 10:00 pm", "Taper 10:00 pm", "Plums 10:06 pm"]
  tab.click(css("[role=treeitem]", text: "Taper 10:00 pm"))
  expect tab.is_visible("At 10:00 pm, the shrine lit your taper. It burned down at 11:30 pm.")

  _ = save_tree(tab)
  expect tab.downloads().map(file => file.name) == ["night-1.png"]
  expect tab.downloads()[0].body[1..].starts_with("PNG")
  expect tab.is_visible("Your best is 16 coins.") and tab.stored(:local, "most-coins") == "16"

  tab.click("Same wind again")
  tab.click("Strike the match")
  wait(1250ms)
  expect tab.texts(css(".figures dd")) == ["10:02 pm", "0 of 1", "0", "south", "4", "6"]
}

test "a candle that's sheltered, trimmed and replaced sees the dawn" {
  set_time_limit(10m)
  tab = start_night()
  shrink(tab)
  tab.store(:local, "most-coins", "120")
  take_screen(tab)
  guard(tab, Night(1, :wide), shrine, 0, 240)
  await_ending(tab, "Dawn")
  expect tab.texts(css("hgroup > *"))
    == ["Dawn", "One match lasted the night, and left 1 flame burning."]

  // The taper was lit twelve times, and once it passed the flame to a second candle.
  expect tab.texts(css(".totals dd")) == ["0", "14", "4", "16"]
  expect tab.is_visible("At 3:40 am, your taper lit the shrine. It saw the dawn.")
  expect tab.is_visible("Your best is 120 coins.")

  // The button that held the screen is let go only now.
  tab.pointer_up()
  tab.click("Another night")
  expect tab.is_visible("Strike the match")
}

// Plays a festival's last night on the page and by the rules alone. It holds a screen upwind of the
// shrine, and relights the taper every three seconds until 70 flames have been lit.
fn light_seventy(tab: BrowserTab, edit festival: Festival) {
  var night = festival.dusk()
  tab.click("Open the market")
  take_screen(tab, shape: night.shape)
  night.set_grip(:dragging(1, point(0.0, 0.0)))
  for second in 0..240 {
    upwind = night.shape.shrine() - night.wind.heading * 30.0
    point_at(tab, upwind)
    chores.drag_to(edit night, upwind)
    if second % 3 == 0 and night.fire.flames.size < 1 + 70 {
      tab.press("e")
      chores.tend_nearest(edit night)
    } else if night.can_pinch() {
      tab.press("x")
      night.pinch_taper()
    }

    wait(1s)
    let_pass(edit night, 1)
  }

  tab.pointer_up()
  festival.finish(night)
}

test "a festival that's won has its 400 flames in its tree, its list and its saved picture" {
  set_time_limit(20m)
  nights = [79, 75, 90, 85].map(lit => made_up(lit, handed_on: 10, coins: 500))
  var festival = morning_after(nights, shape: :tall)
  for _ in 0..22 {
    festival.buy(:taper)
    festival.buy(:candle)
  }

  tab = continued(festival)
  tab.store(:local, "best-festival-score", "899")
  light_seventy(tab, edit festival)
  expect tab.stored(:local, "festival") == "null"
  await_ending(tab, "The festival is won")
  let_tree_grow()
  expect tab.texts(css("hgroup > *")) == [
    "The festival is won",
    "The shrine was lit at the fifth dawn. One match lasted all five nights.",
  ]

  // Each made-up night adds ten generations, and each of the fifth night's two new candles adds
  // two.
  expect tab.texts(css(".totals dd")) == ["900", "400", "46", "20"]
  expect tab.texts(css("#takings"))
    == ["In festival 1 the stalls paid 2,000 coins, and you spent 1,100."]
  expect tab.is_visible("Your best festival scored 900.")
  expect tab.stored(:local, "most-coins") is none
  expect_words_beside_tree(tab, :tall)

  chronicle = Chronicle(festival.nights)
  drawing = Tree(chronicle, :tall, :festival(1))
  expect listed_parents(chronicle, drawing.flames())
    == List.filled_by(400, id => chronicle.flames[id].parent.map(parent => "{parent}"))
  for id in 330..400 {
    expect chronicle.lineage(id).last() == 0 and chronicle.lineage(id).size > 41
  }

  file = save_tree(tab)
  picture = decode_png(file.body)
  paths = paths_of(drawing)
  expect file.name == "festival-1.png" and (picture.width, picture.height) == (1600, 10_250)
  expect paths.size == 400
  for path in paths {
    expect path.filter(place => is_sky(saved_color(picture, place))) == []
  }

  // A match's red head is under the first night, and under no other.
  heads = [0, 1, 2, 3, 4].map(at => saved_color(picture, point(350.0, 4026.0 - 820.0 * F64(at))))
  expect heads.map(color => color == TestColor { r: 226, g: 69, b: 47, a: 255 })
    == [true, false, false, false, false]
}
