import test_tabs { BrowserTab, TestColor, TestFile, css, role, wait }
import ./helpers/reader {
  await_ending, download, expect_words_beside_tree, let_tree_grow, save_tree, words,
}
import ./helpers/png { Pixels, decode_png }
import ./helpers/player {
  continued, first_lantern, go_to, guard, point_at, shrine, shrink, start_night, take_screen,
}
import ./rules/annal { made_up }
import ./rules/balance { play_festival }
import ./rules/chores
import ./rules/festival { morning_after }
import ./rules/geometry { Point }
import ./rules/night { Night }
import ./rules/helpers { let_pass, struck }
import ./rules/square { Shape }
import ./tree/layout { paths_of }
import ./tree/naming { captions_of, names_of }
import ./tree/tracing { is_on_a_line }

with test_tabs

// Where a place in the tree's picture is on the screen.
fn on_tree(tab: BrowserTab, x: F64, y: F64) -> (F64, F64) {
  scale = tab.bounding_box(css("#tree")).width / 920.0
  (x * scale, y * scale)
}

fn is_gilded(tab: BrowserTab, across: F64, down: F64) -> Bool {
  (x, y) = on_tree(tab, across, down)
  color = tab.color_at(css("#tree"), x, y)
  color.r > 240 and color.g > 220
}

fn saved_color(picture: Pixels, place: Point) -> TestColor {
  pixel = place * picture_density
  picture.color_at(
    pixel.x.to_int() else panic("x is finite"),
    pixel.y.to_int() else panic("y is finite"),
  )
}

// The ending has only just begun to take clicks, and its tree of three flames is still growing.
fn just_gone_dark() -> BrowserTab {
  tab = start_night()
  shrink(tab)
  go_to(tab, shrine)
  go_to(tab, first_lantern, time: 73s)
  await_ending(tab, "The square goes dark", within: 5s)
  tab
}

test "a neglected market goes dark, and its three flames are drawn and listed" {
  set_time_limit(10m)
  tab = start_night()
  shrink(tab)
  go_to(tab, shrine)
  go_to(tab, first_lantern, time: 80s)
  tab.resize(1280, 800)
  expect tab.texts(css("hgroup > *"))
    == ["The square goes dark", "The last flame died at 12:29 am."]

  // One stall was lit for 50 seconds. The next two waited 35 seconds each, and left.
  expect tab.texts(css(".totals dd")) == ["16", "3", "3", "2"]

  // From the left stand the plum stall, the taper and the shrine, which lasted longest.
  expect is_gilded(tab, 610.0, 460.0) and not is_gilded(tab, 370.0, 460.0)
  (x, y) = on_tree(tab, 370.0, 460.0)
  tab.point_at(css("#tree"), x, y)
  wait(500ms)
  expect words(tab)
    == ["Generation 3", "At 10:06 pm, your taper lit the plums stall. It blew out at 11:47 pm."]
  expect is_gilded(tab, 370.0, 460.0) and not is_gilded(tab, 610.0, 460.0)

  tab.click("Every flame, as a list")
  expect tab.texts(role(:treeitem)) == ["Shrine 10:00 pm", "Taper 10:00 pm", "Plums 10:06 pm"]
  tab.click(css("[role=treeitem]", text: "Taper 10:00 pm"))
  expect tab.is_visible("At 10:00 pm, the shrine lit your taper. It burned down at 11:30 pm.")

  _ = save_tree(tab)
  expect tab.downloads().map(file => file.name) == ["night-1.png"]
  expect tab.downloads()[0].body[1..].starts_with("PNG")
  expect tab.is_visible("Your best is 16 coins.") and tab.stored(:local, "most-coins") == "16"

  tab.click("Same wind again")
  tab.click("Strike the match")
  wait(1250ms)
  expect tab.texts(css(".figures dd")) == ["10:02 pm", "0 of 1", "0", "south", "4", "6"]
}

test "the saved picture shows the match, and all three branches to their tips" {
  set_time_limit(10m)
  picture = decode_png(save_tree(just_gone_dark()).body)
  expect (picture.width, picture.height) == (2300, 2000)
  for (place, (r, g, b)) in [
    (point(490.0, 770.0), (224, 189, 133)),  // The match's stick.
    (point(490.0, 726.0), (226, 69, 47)),    // Its head.
    (point(490.0, 341.0), (185, 169, 140)),  // The taper, which burned down at 11:30.
    (point(377.0, 271.0), (205, 81, 214)),   // The plum stall, which blew out at 11:47.
    (point(498.0, 100.0), (214, 170, 81)),   // The shrine, which lasted longest.
  ] {
    expect saved_color(picture, place) == TestColor { r, g, b, a: 255 }
  }
}

test "on either square, the saved picture has the whole line of every flame" {
  set_time_limit(10m)
  shape = each(Shape.wide, Shape.tall)
  tab = start_night(shape: shape)
  if shape == :wide { shrink(tab) }

  // The same night is played on the page and by the rules alone.
  var night = struck(shape: shape)
  for stop in [0, 1, 0, 1, 2] {
    owner = night.lantern_owners()[stop]
    go_to(tab, night.candle_of(owner).position, time: 5s)
    night.set_errand(:tend(owner))
    let_pass(edit night, 5)
    if stop == 1 and night.fire.flames.size == 3 {
      tab.click("Pinch taper")
      night.pinch_taper()
    }
  }

  while night.phase() == :burning {
    wait(1s)
    let_pass(edit night, 1)
  }

  await_ending(tab, "The square goes dark", within: 5s)
  expect_words_beside_tree(tab, shape)
  picture = decode_png(save_tree(tab).body)
  paths = paths_of(Tree(Chronicle([Annal(night)]), shape, :night(1)))
  expect paths.size == 5

  // The sky is dark, and every line is bright in one color at least.
  for path in paths {
    colors = path.map(place => saved_color(picture, place))
    expect colors.size > 2
      and colors.filter(color => max(color.r, max(color.g, color.b)) < 170) == []
  }
}

test "a tree that's saved while it's still growing is saved whole" {
  set_time_limit(10m)
  tab = just_gone_dark()
  early = save_tree(tab)
  wait(4s)
  expect early.body.size == save_tree(tab).body.size
}

test "the saved picture depends on the night and the chosen flame, and on nothing else" {
  set_time_limit(10m)
  tab = just_gone_dark()
  var files = List<TestFile>()
  for _ in 0..4 {
    files.push(save_tree(tab))
    wait(750ms)
  }

  grown = save_tree(tab)
  tab.resize(390, 800)
  tab.click("Zoom in")
  files.push(save_tree(tab))
  expect files.map(file => file == grown) == [true; 5]

  tab.click("Every flame, as a list")
  tab.click(css("[role=treeitem]", text: "Shrine 10:00 pm"))
  tab.click(css("[role=treeitem]", text: "Taper 10:00 pm"))
  with_taper = save_tree(tab)
  expect with_taper.body.size != grown.body.size

  // The next night may begin before the picture is ready.
  count = tab.downloads().size
  tab.click("Save the tree")
  tab.click("Another night")
  expect download(tab, count) == with_taper
}

test "a candle that's sheltered, trimmed and replaced sees the dawn" {
  set_time_limit(10m)
  tab = start_night()
  shrink(tab)
  tab.store(:local, "most-coins", "120")
  take_screen(tab)
  guard(tab, Night(1, :wide), shrine, 0, 240)
  await_ending(tab, "Dawn")
  expect tab.texts(css("hgroup > *"))
    == ["Dawn", "One match lasted the night, and left 1 flame burning."]

  // The taper was lit twelve times, and once it passed the flame to a second candle.
  expect tab.texts(css(".totals dd")) == ["0", "14", "4", "16"]
  expect tab.is_visible("At 3:40 am, your taper lit the shrine. It saw the dawn.")
  expect tab.is_visible("Your best is 120 coins.")

  // The button that held the screen is let go only now.
  tab.pointer_up()
  tab.click("Another night")
  expect tab.is_visible("Strike the match")
}

// Plays a festival's last night on the page and by the rules alone. It holds a screen upwind of the
// shrine, and relights the taper every three seconds until 70 flames have been lit.
fn light_seventy(tab: BrowserTab, edit festival: Festival) {
  var night = festival.dusk()
  tab.click("Open the market")
  take_screen(tab, shape: night.shape)
  night.set_grip(:dragging(1, point(0.0, 0.0)))
  for second in 0..240 {
    upwind = night.shape.shrine() - night.wind.heading * 30.0
    point_at(tab, upwind)
    chores.drag_to(edit night, upwind)
    if second % 3 == 0 and night.fire.flames.size < 1 + 70 {
      tab.press("e")
      chores.tend_nearest(edit night)
    } else if night.can_pinch() {
      tab.press("x")
      night.pinch_taper()
    }

    wait(1s)
    let_pass(edit night, 1)
  }

  tab.pointer_up()
  festival.finish(night)
}

test "a festival that's won has its 400 flames in its tree, its list and its saved picture" {
  set_time_limit(20m)
  nights = [79, 75, 90, 85].map(lit => made_up(lit, handed_on: 10, coins: 500))
  var festival = morning_after(nights, shape: :tall)
  for _ in 0..22 {
    festival.buy(:taper)
    festival.buy(:candle)
  }

  tab = continued(festival)
  tab.store(:local, "best-festival-score", "899")
  light_seventy(tab, edit festival)
  expect tab.stored(:local, "festival") == "null"
  await_ending(tab, "The festival is won")
  let_tree_grow()
  expect tab.texts(css("hgroup > *")) == [
    "The festival is won",
    "The shrine was lit at the fifth dawn. One match lasted all five nights.",
  ]

  // Each made-up night adds ten generations, and each of the fifth night's two new candles adds
  // two.
  expect tab.texts(css(".totals dd")) == ["900", "400", "46", "20"]
  expect tab.texts(css("#takings"))
    == ["In festival 1 the stalls paid 2,000 coins, and you spent 1,100."]
  expect tab.is_visible("Your best festival scored 900.")
  expect tab.stored(:local, "most-coins") is none
  expect_words_beside_tree(tab, :tall)

  chronicle = Chronicle(festival.nights)
  drawing = Tree(chronicle, :tall, :festival(1))
  listed = outline_of(chronicle, drawing.flames())
  for id in 0..400 {
    expect trees.parent_id(listed, trees.find(listed, "{id}") else panic("it's listed"))
      == chronicle.flames[id].parent.map(parent => "{parent}")
  }

  for id in 330..400 {
    expect chronicle.lineage(id).last() == 0 and chronicle.lineage(id).size > 41
  }

  file = save_tree(tab)
  picture = decode_png(file.body)
  paths = paths_of(drawing)
  expect file.name == "festival-1.png" and (picture.width, picture.height) == (1600, 10_250)
  expect paths.size == 400
  for path in paths {
    expect path.filter(place => is_sky(saved_color(picture, place))) == []
  }

  // A match's red head is under the first night, and under no other.
  heads = [0, 1, 2, 3, 4].map(at => saved_color(picture, point(350.0, 4026.0 - 820.0 * F64(at))))
  expect heads.map(color => color == TestColor { r: 226, g: 69, b: 47, a: 255 })
    == [true, false, false, false, false]
}

// Even the dawn's sky is duller than this in every color but red, and no redder than this.
fn is_sky(color: TestColor) -> Bool { color.r < 180 and max(color.g, color.b) < 150 }

test "a morning's picture has just the one night, and is named for it" {
  set_time_limit(5m)
  (festival, name, size) = each(
    (play_festival(2, :wide, 2), "festival-2-night-2.png", (2300, 2000)),
    (play_festival(5, :tall, 3), "festival-5-night-3.png", (1600, 2050)),
  )
  file = save_tree(continued(festival))
  picture = decode_png(file.body)
  expect file.name == name and (picture.width, picture.height) == size
}

test "the saved picture has each name just where the layout put it" {
  set_time_limit(5m)
  festival = play_festival(5, :tall, 3)
  drawing = Tree(Chronicle(festival.nights), :tall, :morning(5))
  picture = decode_png(save_tree(continued(festival)).body)

  // These rows are clear of the glows of the shrine's flame and the horizons.
  ink = List
    .filled_by(640 * 560, at => point(F64(at % 640), F64(160 + at / 640)))
    .filter(place => not is_sky(saved_color(picture, place)))
  names = names_of(drawing).filter(name => name.start.y > 180.0)
  expect names.size > 20
  for name in names {
    expect ink.count(place => name.covers(place)) > 8 * name.words.size
  }

  prints = names_of(drawing) + captions_of(drawing)
  for place in ink {
    expect prints.any(print => print.covers(place, slack: 1.0)) or is_on_a_line(drawing, place)
  }
}

test "a festival's tree can be pointed at, and zooms as close as a single night's" {
  set_time_limit(5m)
  var festival = morning_after(List.filled(4, made_up(4, handed_on: 2)))
  tab = continued(festival)
  tab.click("Open the market")
  var night = festival.dusk()
  let_pass(edit night, 40)
  festival.finish(night)
  await_ending(tab, "The festival is lost", within: 45s)
  let_tree_grow()

  // The whole tree is in view at first.
  (frame, whole) = (tab.bounding_box(css(".picture")), tab.bounding_box(css("#tree")))
  expect whole.y >= frame.y - 1.0 and whole.height <= frame.height + 1.0 and frame.height < 800.0

  // This is the third night's last taper.
  path = paths_of(Tree(Chronicle(festival.nights), :wide, :festival(1)))[12]
  tip = path[path.size - 1]
  tab.click("Every flame, as a list")
  for zooms in [0, 2] {
    tab.click(css("[role=treeitem]", text: "Shrine 10:00 pm on night 1"))
    expect tab.texts(css("#story h2")) == ["Generation 1"]
    for _ in 0..zooms { tab.click("Zoom in") }
    wait(1s)
    (x, y) = on_tree(tab, tip.x, tip.y)
    tab.point_at(css("#tree"), x, y)
    wait(500ms)
    expect words(tab) == [
      "Generation 8",
      "At 3:20 am on night 3, the shrine lit your taper. It was pinched out at 4:40 am on night 3.",
    ]
  }

  for _ in 0..3 { tab.click("Zoom in") }
  wait(1s)
  expect tab.bounding_box(css("#tree")).width.is_near(4.0 * frame.width, 5.0)
  expect tab.attribute(css("#tree"), "width") == "2300"
}

test "the list reaches a flame that's more than 200 generations from the match" {
  set_time_limit(5m)
  tab = continued(morning_after(List.filled(4, made_up(60, handed_on: 60))))
  tab.click("Open the market")
  await_ending(tab, "The festival is lost", within: 45s)
  tab.click("Every flame, as a list")
  tab.press_in(css("[role=tree]"), "end")
  tab.press("up")
  tab.press("enter")
  expect tab.texts(css("#story h2")) == ["Generation 240"]
  expect not tab.overflows_horizontally(css("[role=treeitem] *"))
}
