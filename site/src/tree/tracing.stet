// Finds the flame that's pointed at.
import ../rules/geometry { Point, distance, distance_to_stretch }
import ./layout { Limb, Tree }

const pointing_distance = 22.0

// The flame whose line is nearest to a place, if that's within reach. A tie goes to the elder.
pub fn flame_at(tree: Tree, place: Point) -> Int? {
  gaps = tree.limbs.map(limb => distance_to(limb, place))
  least = try gaps.min()
  if least <= pointing_distance { tree.limbs[try gaps.find(least)].flame } else { none }
}

fn distance_to(limb: Limb, place: Point) -> F64 {
  var least = distance(place, limb.path[0])
  for at in 1..limb.path.size {
    least = min(least, distance_to_stretch(place, limb.path[at - 1], limb.path[at]))
  }

  least
}
