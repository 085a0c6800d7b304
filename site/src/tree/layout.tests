import ../rules/annal { Annal, made_up }
import ../rules/balance { play }
import ../rules/geometry { distance }
import ./tracing { flame_at }

// Where each flame's line runs, for the tests of the saved picture.
pub fn paths_of(drawing: Tree) -> List<List<Point>> { drawing.limbs.map(limb => limb.path) }

pub fn busy_night() -> Annal {
  var night = Annal(play(1, true))
  night.end_all_but_the_shrine()
  night
}

test "the kept flame is one unbroken limb, which can be pointed at by day or by night" {
  nights = [made_up(3, handed_on: 2), made_up(1), made_up(2, handed_on: 2)]
  drawing = Tree(Chronicle(nights), :wide, :festival(1))
  expect drawing.limbs.map(limb => limb.flame) == [0, 1, 2, 3, 4, 5, 6]
  expect drawing.limbs.filter(limb => limb.is_alive).map(limb => limb.flame) == [6]

  kept = drawing.limbs[2].path
  expect kept[0].y > 1600.0 and drawing.limbs[2].tip().y < 800.0
  for at in 1..kept.size { expect distance(kept[at - 1], kept[at]) < 10.0 }
  for day in [800.0, 1600.0] {
    expect flame_at(drawing, kept.first_where(spot => spot.y < day) else panic("it crosses")) == 2
  }

  // Its children leave it on each of the three nights.
  for child in [3, 4, 5] { expect kept.has(drawing.limbs[child].path[0]) }
}

test "a morning's tree has just the last night's flames, under their numbers in the festival" {
  drawing = Tree(Chronicle([made_up(3, handed_on: 2), made_up(2)]), :wide, :morning(1))
  expect drawing.extent == point(920.0, 800.0)
  expect drawing.limbs.map(limb => limb.flame) == [2, 4, 5]
  expect flame_at(drawing, drawing.limbs[2].tip()) == 5
}

test "a night has as much room and as many names in a festival's tree as in its own" {
  set_time_limit(120s)
  shape = each(Shape.wide, Shape.tall)
  night = busy_night()
  alone = Tree(Chronicle([night]), shape, :night(1))
  whole =
    Tree(Chronicle([made_up(0), made_up(0), made_up(0), made_up(0), night]), shape, :festival(1))
  expect whole.extent == point(alone.extent.x, 5.0 * alone.extent.y) and alone.limbs.size > 40
  expect whole.limbs[1..] == alone.limbs[1..]
}

test "each kind of tree has its title, and a festival's nights are labeled" {
  (subject, title, label) = each<(Subject, Text, Text?)>(
    (:night(7), "From a Single Match, night 7", none),
    (:morning(7), "From a Single Match, festival 7", some("Night 1")),
    (:festival(7), "From a Single Match, festival 7", some("Night 1")),
  )
  drawing = Tree(Chronicle([made_up(1)]), :wide, subject)
  expect drawing.title().words == title
  expect drawing.night_label(drawing.panels[0]).map(found => found.words) == label
}
