import random
import ../rules/annal { Annal, made_up }
import ../rules/balance { play, play_festival }
import ./name_tags { Print }

// Where each flame's line runs, for the tests of the saved picture.
pub fn paths_of(drawing: Tree) -> List<List<Point>> { drawing.limbs.map(limb => limb.path) }

// That includes the dot at a line's tip.
pub fn is_on_a_line(drawing: Tree, place: Point) -> Bool {
  drawing.limbs.any(limb => limb.distance_to(place) < 6.0)
}

pub fn unnamed_survivors(drawing: Tree) -> Int {
  drawing.limbs.count(limb => limb.saw_dawn and limb.tag is none)
}

pub fn names_of(drawing: Tree) -> List<Print> {
  drawing.limbs
    .filter_map(limb => limb.tag)
    .map(tag => Print { words: tag.words, start: tag.start, way: tag.way })
}

// The title, the hours and the nights' marks, where a reader sees them.
pub fn captions_of(drawing: Tree) -> List<Print> {
  (east, west, extent) = (point(1.0, 0.0), point(-1.0, 0.0), drawing.extent)
  var prints: List<Print> = [
    Print { words: drawing.title, start: point(24.0, extent.y - 28.0), way: east, size: 19.0 },
  ]
  for panel in drawing.panels {
    for tick in 0..=panel.last_tick by 1800 {
      prints.push(Print {
        words: clock(tick),
        start: point(83.0, panel.height_of(tick)),
        way: west,
      })
    }

    if not drawing.marks_nights { continue }
    (words, count) = ("Night {panel.number}", drawing.panels.size)
    prints.push(
      if count == 1 {
        Print { words, start: point(20.0, 36.0), way: east, size: 24.0 }
      } else {
        corner = point(extent.x - 24.0, panel.bottom - 45.0)
        Print { words, start: corner, way: west, size: 20.0 + 10.0 * F64(count) }
      }
    )
  }

  prints
}

fn busy_night() -> Annal {
  var night = Annal(play(1, true))
  night.end_all_but_the_shrine()
  night
}

test "the kept flame is one unbroken limb, which can be pointed at by day or by night" {
  nights = [made_up(3, handed_on: 2), made_up(1), made_up(2, handed_on: 2)]
  drawing = Tree(Chronicle(nights), :wide, "")
  expect drawing.limbs.map(limb => limb.flame) == [0, 1, 2, 3, 4, 5, 6]
  expect drawing.limbs.filter(limb => limb.is_alive).map(limb => limb.flame) == [6]

  kept = drawing.limbs[2].path
  expect kept[0].y > 1600.0 and drawing.limbs[2].tip().y < 800.0
  for at in 1..kept.size { expect distance(kept[at - 1], kept[at]) < 10.0 }
  for day in [800.0, 1600.0] {
    expect drawing.flame_at(kept.first_where(spot => spot.y < day) else panic("it crosses")) == 2
  }

  // Its children leave it on each of the three nights.
  for child in [3, 4, 5] { expect kept.has(drawing.limbs[child].path[0]) }
}

test "a morning's tree has just the last night's flames, under their numbers in the festival" {
  drawing = Tree(Chronicle([made_up(3, handed_on: 2), made_up(2)]), :wide, "", from: 1)
  expect drawing.extent == point(920.0, 800.0)
  expect drawing.limbs.map(limb => limb.flame) == [2, 4, 5]
  expect drawing.flame_at(drawing.limbs[2].tip()) == 5
}

test "a night has as much room and as many names in a festival's tree as in its own" {
  set_time_limit(120s)
  shape = each(Shape.wide, Shape.tall)
  night = busy_night()
  alone = Tree(Chronicle([night]), shape, "")
  whole = Tree(Chronicle([made_up(0), made_up(0), made_up(0), made_up(0), night]), shape, "")
  expect whole.extent == point(alone.extent.x, 5.0 * alone.extent.y) and alone.limbs.size > 40
  expect whole.limbs[1..] == alone.limbs[1..]
}

// How near a line comes to a place, found by walking it in steps of a twentieth of a unit at most.
fn walked_gap(path: [Point], place: Point) -> F64 {
  var least = distance(path[0], place)
  for at in 1..path.size {
    (from, to) = (path[at - 1], path[at])
    length = distance(from, to)
    if distance(from, place) > length + 30.0 { continue }
    steps = (20.0 * length).to_int() else panic("a line is finite")
    for step in 0..=steps + 1 {
      least = min(least, distance(from.mix(to, F64(step) / F64(steps + 1)), place))
    }
  }

  least
}

test "pointing chooses the nearest line within 22 units, anywhere along any flame" {
  set_time_limit(120s)
  (seed, shape) = (each(1..4), each(Shape.wide, Shape.tall))
  drawing = Tree(Chronicle(play_festival(seed, shape, 2).nights), shape, "")
  var rng = random.new(seed)
  for limb in drawing.limbs {
    // A line is most likely to be missed along its longest stretch.
    path = limb.path
    at = List.filled_by(path.size - 1, i => i).max_by(i => distance(path[i], path[i + 1]))
      else panic("a line has two ends")
    for spread in [0.0, 10.0, 60.0] {
      aside = point(rng.float() - 0.5, rng.float() - 0.5) * spread
      place = path[at].mix(path[at + 1], rng.float()) + aside
      gaps = drawing.limbs.map(other => walked_gap(other.path, place))
      least = gaps.min() else panic("there's a line")
      match drawing.flame_at(place) {
        some(flame) => expect gaps[flame] <= min(least, 22.0) + 0.05
        none => expect least > 22.0
      }
    }
  }
}

test "where lines meet, pointing chooses the elder" {
  set_time_limit(120s)
  drawing = Tree(Chronicle([busy_night()]), each(Shape.wide, Shape.tall), "")
  for limb in drawing.limbs[1..] {
    fork = limb.path[0]
    eldest = drawing.limbs.find_where(other => other.path.has(fork))
    expect drawing.flame_at(fork) == eldest and eldest != limb.flame
  }
}
