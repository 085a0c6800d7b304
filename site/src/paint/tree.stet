// Paints the family tree, which grows up from the match through the hours of the night.
import browser
import ../rules/family { Family }
import ../rules/geometry { Point, distance, point }
import ../rules/night { Night, Owner, clock, dawn }
import ./light
import ./name_tags { Tag }
import ./shapes { Pen, disc, line, oval, write }

const ticks_an_hour = dawn / 8
const left_margin = 105.0
const right_margin = 45.0
const top_margin = 100.0
const bottom_margin = 85.0
const widest_lane = 120.0
const curve_steps = 200
const pointing_distance = 22.0

// One flame's line, which runs up from where it leaves its parent.
data Limb { owner: Owner, is_alive: Bool, path: List<Point> = [], tag: Tag? = none }

fn Limb.tip(self) -> Point { @path[@path.size - 1] }

pub type Tree { pub readonly extent: Point, limbs: List<Limb>, last_tick: Int, title: Text }

pub fn Tree.new(night: Night, kin: Family, title: Str) -> Tree {
  extent = if night.shape == :wide { point(920.0, 800.0) } else { point(640.0, 820.0) }
  last_tick = max(1, night.fire.now)

  // With a row at each birth and death, a limb starts exactly on its parent and ends on time.
  ticks = List.filled_by(curve_steps, step => step * last_tick / curve_steps)
    + kin.branches.flat_map(branch => [branch.born, branch.ended])
  rows = ticks.sorted().map(tick => (tick, kin.lanes_at(tick)))
  half_span = rows.flat_map(row => row.1.map(lane => lane.abs())).max() else 0.0
  room = extent.x - left_margin - right_margin
  lane_width = min(widest_lane, room / (2.0 * half_span + 1.0))

  var tree = Tree { extent, limbs: [], last_tick, title }
  for id, branch in kin.branches {
    var limb = Limb {
      owner: night.owner_of_flame(id),
      is_alive: night.fire.flames[id].death is none,
    }

    for (tick, lanes) in rows {
      x = left_margin + room / 2.0 + lanes[id] * lane_width
      if branch.born <= tick <= branch.ended { limb.path.push(point(x, tree.height_of(tick))) }
    }

    tree.limbs.push(limb)
  }

  tree.name_limbs()
  tree
}

fn Tree.name_limbs(edit self) {
  var taken = @limbs.flat_map(limb => limb.path)

  // The survivors come first, since their names have only one place to go.
  for edit limb in @limbs {
    if limb.is_alive {
      limb.tag = name_tags.above_flame(limb.owner.title(), limb.tip(), edit taken)
    }
  }

  for edit limb in @limbs {
    if limb.is_alive or limb.owner == :lamplighter { continue }
    limb.tag = name_tags.place(limb.owner.title(), limb.tip(), edit taken)
  }
}

fn Tree.height_of(self, tick: Int) -> F64 {
  ground = @extent.y - bottom_margin
  ground - (ground - top_margin) * F64(tick) / F64(@last_tick)
}

// The flame whose line passes close to a place.
pub fn Tree.flame_at(self, place: Point) -> Int? {
  gaps = @limbs.map(limb => limb.path.map(spot => distance(spot, place)).min() else F64.infinity())
  least = try gaps.min()
  if least <= pointing_distance { gaps.find(least) } else { none }
}

// `lineage` is picked out in gold, and `growth` goes from 0 to 1 as the tree appears.
pub fn Tree.draw(self, pen: Pen, lineage: [Int], growth: F64) {
  @draw_sky(pen)
  @draw_hours(pen)

  pen.save()
  pen.begin_path()
  pen.rect(0, @height_of(0) * (1.0 - growth), @extent.x, @extent.y)
  pen.clip()
  if @limbs.first() is some(first) { draw_match(pen, first.path[0]) }
  for limb in reverse @limbs {
    line(pen, limb.path, if limb.owner == :lamplighter { 1.5 } else { 3.5 }, color_of(limb))
  }

  @draw_lineage(pen, lineage)
  for limb in @limbs { draw_tip(pen, limb) }
  pen.restore()
}

fn Tree.draw_sky(self, pen: Pen) {
  sky = pen.create_linear_gradient(0, 0, 0, @extent.y)
  is_dawn = @limbs.any(limb => limb.is_alive)
  sky.add_color_stop(0, if is_dawn { "#b3605c" } else { "#0d0f22" })
  sky.add_color_stop(0.14, if is_dawn { "#4d3059" } else { "#10132b" })
  sky.add_color_stop(0.45, "#161a3a")
  sky.add_color_stop(1, "#141226")
  pen.fill_style = sky
  pen.fill_rect(0, 0, @extent.x, @extent.y)
}

fn Tree.draw_hours(self, pen: Pen) {
  for tick in 0..=@last_tick by ticks_an_hour {
    y = @height_of(tick)
    line(pen, [point(left_margin - 12.0, y), point(@extent.x - 24.0, y)], 1.0, "#ffffff12")
    write(pen, clock(tick), point(left_margin - 22.0, y), 15.0, "#cfc8dc", align: :right)
  }

  write(pen, @title, point(24.0, @extent.y - 28.0), 19.0, "#ffc46b", align: :left)
}

// Each ancestor is gilded only up to where the flame left it.
fn Tree.draw_lineage(self, pen: Pen, lineage: [Int]) {
  for (width, color) in [(11.0, "#ffb03a38"), (3.5, "#ffe9b0")] {
    for at, id in lineage {
      top = if at == 0 { 0.0 } else { @limbs[lineage[at - 1]].path[0].y }
      line(pen, @limbs[id].path.filter(spot => spot.y >= top), width, color)
    }
  }
}

fn draw_tip(pen: Pen, limb: Limb) {
  if limb.is_alive {
    light.draw_flame(pen, limb.tip() - point(0.0, 7.0), 1.0, point(0.0, 0.0))
  } else {
    disc(pen, limb.tip(), if limb.owner == :lamplighter { 2.5 } else { 5.0 }, color_of(limb))
  }

  if limb.tag is some(tag) { tag.draw(pen, "hsl({light.hue_of(limb.owner)} 70% 84%)") }
}

fn color_of(limb: Limb) -> Text {
  if limb.owner == :lamplighter { "#b9a98c" } else { "hsl({light.hue_of(limb.owner)} 62% 58%)" }
}

fn draw_match(pen: Pen, head: Point) {
  shapes.glow(pen, head, 90.0, "255 150 50", 0.35)
  line(pen, [head, head + point(0.0, 62.0)], 6.0, "#e0bd85")
  line(pen, [head, head + point(0.0, 24.0)], 6.0, "#4a2d22")
  oval(pen, head + point(0.0, 7.0), 6.0, 9.0, "#e2452f")
}
