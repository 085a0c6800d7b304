import test_tabs { BrowserTab, TestColor, TestFile, css, wait }
import ./helpers/player { continued, first_lantern, go_to, shrine, shrink, start_night }
import ./helpers/png { decode_png }
import ./helpers/reader {
  await_ending, download, expect_words_beside_tree, is_sky, let_tree_grow, on_tree, save_tree,
  saved_color, words,
}
import ./rules/annal { Annal, made_up }
import ./rules/balance { play_festival }
import ./rules/chronicle { Chronicle }
import ./rules/festival { morning_after }
import ./rules/helpers { let_pass, struck }
import ./rules/square { Shape }
import ./tree/layout { paths_of }
import ./tree/naming { captions_of, names_of }
import ./tree/tracing { is_on_a_line }

with test_tabs

// The ending has only just begun to take clicks, and its tree of three flames is still growing.
fn just_gone_dark() -> BrowserTab {
  tab = start_night()
  shrink(tab)
  go_to(tab, shrine)
  go_to(tab, first_lantern, time: 73s)
  await_ending(tab, "The square goes dark", within: 5s)
  tab
}

test "the saved picture shows the match, and all three branches to their tips" {
  set_time_limit(10m)
  picture = decode_png(save_tree(just_gone_dark()).body)
  expect (picture.width, picture.height) == (2300, 2000)
  for (place, (r, g, b)) in [
    (point(490.0, 770.0), (224, 189, 133)),  // The match's stick.
    (point(490.0, 726.0), (226, 69, 47)),    // Its head.
    (point(490.0, 341.0), (185, 169, 140)),  // The taper, which burned down at 11:30.
    (point(377.0, 271.0), (205, 81, 214)),   // The plum stall, which blew out at 11:47.
    (point(498.0, 100.0), (214, 170, 81)),   // The shrine, which lasted longest.
  ] {
    expect saved_color(picture, place) == TestColor { r, g, b, a: 255 }
  }
}

test "on either square, the saved picture has the whole line of every flame" {
  set_time_limit(10m)
  shape = each(Shape.wide, Shape.tall)
  tab = start_night(shape: shape)
  if shape == :wide { shrink(tab) }

  // The same night is played on the page and by the rules alone.
  var night = struck(shape: shape)
  for stop in [0, 1, 0, 1, 2] {
    owner = night.lantern_owners()[stop]
    go_to(tab, night.candle_of(owner).position, time: 5s)
    night.set_errand(:tend(owner))
    let_pass(edit night, 5)
    if stop == 1 and night.fire.flames.size == 3 {
      tab.click("Pinch taper")
      night.pinch_taper()
    }
  }

  while night.phase() == :burning {
    wait(1s)
    let_pass(edit night, 1)
  }

  await_ending(tab, "The square goes dark", within: 5s)
  expect_words_beside_tree(tab, shape)
  picture = decode_png(save_tree(tab).body)
  paths = paths_of(Tree(Chronicle([Annal(night)]), shape, :night(1)))
  expect paths.size == 5

  // The sky is dark, and every line is bright in one color at least.
  for path in paths {
    colors = path.map(place => saved_color(picture, place))
    expect colors.size > 2
      and colors.filter(color => max(color.r, max(color.g, color.b)) < 170) == []
  }
}

test "a tree that's saved while it's still growing is saved whole" {
  set_time_limit(10m)
  tab = just_gone_dark()
  early = save_tree(tab)
  wait(4s)
  expect early.body.size == save_tree(tab).body.size
}

test "the saved picture depends on the night and the chosen flame, and on nothing else" {
  set_time_limit(10m)
  tab = just_gone_dark()
  var files = List<TestFile>()
  for _ in 0..4 {
    files.push(save_tree(tab))
    wait(750ms)
  }

  grown = save_tree(tab)
  tab.resize(390, 800)
  tab.click("Zoom in")
  files.push(save_tree(tab))
  expect files.map(file => file == grown) == [true; 5]

  tab.click("Every flame, as a list")
  tab.click(css("[role=treeitem]", text: "Shrine 10:00 pm"))
  tab.click(css("[role=treeitem]", text: "Taper 10:00 pm"))
  with_taper = save_tree(tab)
  expect with_taper.body.size != grown.body.size

  // The next night may begin before the picture is ready.
  count = tab.downloads().size
  tab.click("Save the tree")
  tab.click("Another night")
  expect download(tab, count) == with_taper
}

test "a morning's picture has just the one night, and is named for it" {
  set_time_limit(5m)
  (festival, name, size) = each(
    (play_festival(2, :wide, 2), "festival-2-night-2.png", (2300, 2000)),
    (play_festival(5, :tall, 3), "festival-5-night-3.png", (1600, 2050)),
  )
  file = save_tree(continued(festival))
  picture = decode_png(file.body)
  expect file.name == name and (picture.width, picture.height) == size
}

test "the saved picture has each name just where the layout put it" {
  set_time_limit(5m)
  festival = play_festival(5, :tall, 3)
  drawing = Tree(Chronicle(festival.nights), :tall, :morning(5))
  picture = decode_png(save_tree(continued(festival)).body)

  // These rows are clear of the glows of the shrine's flame and the horizons.
  ink = List
    .filled_by(640 * 560, at => point(F64(at % 640), F64(160 + at / 640)))
    .filter(place => not is_sky(saved_color(picture, place)))
  names = names_of(drawing).filter(name => name.start.y > 180.0)
  expect names.size > 20
  for name in names {
    expect ink.count(place => name.covers(place)) > 8 * name.words.size
  }

  prints = names_of(drawing) + captions_of(drawing)
  for place in ink {
    expect prints.any(print => print.covers(place, slack: 1.0)) or is_on_a_line(drawing, place)
  }
}

test "a festival's tree can be pointed at, and zooms as close as a single night's" {
  set_time_limit(5m)
  var festival = morning_after(List.filled(4, made_up(4, handed_on: 2)))
  tab = continued(festival)
  tab.click("Open the market")
  var night = festival.dusk()
  let_pass(edit night, 40)
  festival.finish(night)
  await_ending(tab, "The festival is lost", within: 45s)
  let_tree_grow()

  // The whole tree is in view at first.
  (frame, whole) = (tab.bounding_box(css(".picture")), tab.bounding_box(css("#tree")))
  expect whole.y >= frame.y - 1.0 and whole.height <= frame.height + 1.0 and frame.height < 800.0

  // This is the third night's last taper.
  path = paths_of(Tree(Chronicle(festival.nights), :wide, :festival(1)))[12]
  tip = path[path.size - 1]
  tab.click("Every flame, as a list")
  for zooms in [0, 2] {
    tab.click(css("[role=treeitem]", text: "Shrine 10:00 pm on night 1"))
    expect tab.texts(css("#story h2")) == ["Generation 1"]
    for _ in 0..zooms { tab.click("Zoom in") }
    wait(1s)
    (x, y) = on_tree(tab, tip.x, tip.y)
    tab.point_at(css("#tree"), x, y)
    wait(500ms)
    expect words(tab) == [
      "Generation 8",
      "At 3:20 am on night 3, the shrine lit your taper. It was pinched out at 4:40 am on night 3.",
    ]
  }

  for _ in 0..3 { tab.click("Zoom in") }
  wait(1s)
  expect tab.bounding_box(css("#tree")).width.is_near(4.0 * frame.width, 5.0)
  expect tab.attribute(css("#tree"), "width") == "2300"
}
