import random
import ../rules/balance { play_festival }
import ../rules/chronicle { Chronicle }
import ../rules/geometry { point }
import ../rules/square { Shape }
import ./layout { busy_night }

// That includes the dot at a line's tip.
pub fn is_on_a_line(drawing: Tree, place: Point) -> Bool {
  drawing.limbs.any(limb => distance_to(limb, place) < 6.0)
}

// How near a line comes to a place, found by walking it in steps of a twentieth of a unit at most.
fn walked_gap(path: [Point], place: Point) -> F64 {
  var least = distance(path[0], place)
  for at in 1..path.size {
    (from, to) = (path[at - 1], path[at])
    length = distance(from, to)
    if distance(from, place) > length + 30.0 { continue }
    steps = (20.0 * length).to_int() else panic("a line is finite")
    for step in 0..=steps + 1 {
      least = min(least, distance(from.mix(to, F64(step) / F64(steps + 1)), place))
    }
  }

  least
}

test "pointing chooses the nearest line within 22 units, anywhere along any flame" {
  set_time_limit(120s)
  (seed, shape) = (each(1..4), each(Shape.wide, Shape.tall))
  drawing = Tree(Chronicle(play_festival(seed, shape, 2).nights), shape, :festival(seed))
  var rng = random.new(seed)
  for limb in drawing.limbs {
    // A line is most likely to be missed along its longest stretch.
    path = limb.path
    at = List.filled_by(path.size - 1, i => i).max_by(i => distance(path[i], path[i + 1]))
      else panic("a line has two ends")
    for spread in [0.0, 10.0, 60.0] {
      aside = point(rng.float() - 0.5, rng.float() - 0.5) * spread
      place = path[at].mix(path[at + 1], rng.float()) + aside
      gaps = drawing.limbs.map(other => walked_gap(other.path, place))
      least = gaps.min() else panic("there's a line")
      match flame_at(drawing, place) {
        some(flame) => expect gaps[flame] <= min(least, 22.0) + 0.05
        none => expect least > 22.0
      }
    }
  }
}

test "where lines meet, pointing chooses the elder" {
  set_time_limit(120s)
  drawing = Tree(Chronicle([busy_night()]), each(Shape.wide, Shape.tall), :night(1))
  for limb in drawing.limbs[1..] {
    fork = limb.path[0]
    eldest = drawing.limbs.find_where(other => other.path.has(fork))
    expect flame_at(drawing, fork) == eldest and eldest != limb.flame
  }
}
