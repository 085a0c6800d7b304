// Which flames are named on the tree, in what order, and what their names have to keep off.
import ../rules/geometry { distance, point }
import ./layout { Limb, Panel }
import ./patch { Patch }
import ./sheet { Sheet }
import ./tag { Tag }

// Names the limbs that end in one panel. The names stay above the ground, where the page has the
// zoom's buttons.
pub fn name_limbs(edit limbs: List<Limb>, panel: Panel, width: F64, take captions: List<Tag>) {
  var room = Sheet(
    point(4.0, panel.top + 4.0),
    point(width - 4.0, panel.height_of(0) + 10.0),
    captions,
    limbs.flat_map(limb => patches_of(limb, panel)),
  )

  // The survivors come first, so that their names stand in a row.
  named = List
    .filled_by(limbs.size, at => at)
    .filter(at => panel.holds(limbs[at].tip()) and wants_name(limbs[at]))
    .sorted_by(at => not limbs[at].saw_dawn)
  for at in named {
    (owner, tip) = (limbs[at].owner, limbs[at].tip())
    rivals = named.filter(other => limbs[other].owner != owner).map(other => limbs[other].tip())
    limbs[at].tag = room.place(owner.title(), tip, limbs[at].saw_dawn, rivals)
  }
}

fn wants_name(limb: Limb) -> Bool { limb.saw_dawn or limb.owner != :lamplighter }

// What a limb's line and its tip cover.
fn patches_of(limb: Limb, panel: Panel) -> List<Patch> {
  var patches = List<Patch>()
  for at in 1..limb.path.size {
    (from, to) = (limb.path[at - 1], limb.path[at])
    if not panel.holds(to) { continue }
    way = (to - from).normalize() else continue
    half_length = distance(from, to) / 2.0
    patches.push(Patch {
      center: from.mix(to, 0.5),
      way,
      half_length,
      half_width: limb.thickness() / 2.0,
    })
  }

  patches.push(
    if limb.is_alive {
      Patch { center: limb.tip() - point(0.0, 9.0), half_length: 6.0, half_width: 11.0 }
    } else {
      Patch { center: limb.tip(), half_length: limb.dot_radius(), half_width: limb.dot_radius() }
    }
  )
  patches
}
