// Lays out the family tree, which grows up from the match through the hours of each night.
import ../rules/chronicle { Chapter, Chronicle }
import ../rules/family { Family }
import ../rules/geometry { Point, ease, point }
import ../rules/night { Owner, clock, ticks_an_hour }
import ../rules/square { Shape }
import ./naming
import ./tag { Tag }

pub const left_margin = 105.0
const right_margin = 45.0
const top_margin = 100.0
const bottom_margin = 85.0
const widest_lane = 120.0
const curve_steps = 200
const day_steps = 60
const rightward = point(1.0, 0.0)
const leftward = point(-1.0, 0.0)

// The width and the height of one night's picture.
pub table night_size(shape: Shape) -> Point {
  :wide => point(920.0, 800.0)
  :tall => point(640.0, 820.0)
}

// One flame's line, which runs up from where it leaves its parent.
pub data Limb {
  flame: Int,
  owner: Owner,
  saw_dawn: Bool,
  is_alive: Bool,
  path: List<Point> = [],
  tag: Tag? = none,
}

pub fn Limb.tip(self) -> Point { @path[@path.size - 1] }

pub fn Limb.thickness(self) -> F64 {
  if @owner == :lamplighter { 1.5 } else { 3.5 }
}

pub fn Limb.dot_radius(self) -> F64 {
  if @owner == :lamplighter { 2.5 } else { 5.0 }
}

// One night's part of the picture, which is as large as a single night's whole one.
pub data Panel { number: Int, top: F64, bottom: F64, last_tick: Int, saw_dawn: Bool }

pub fn Panel.height_of(self, tick: Int) -> F64 {
  ground = @bottom - bottom_margin
  ground - (ground - @top - top_margin) * F64(tick) / F64(@last_tick)
}

pub fn Panel.holds(self, place: Point) -> Bool { @top <= place.y < @bottom }

pub fn Panel.hours(self) -> List<Tag> {
  List.filled_by(@last_tick / ticks_an_hour + 1, hour => {
    tick = hour * ticks_an_hour
    Tag { words: clock(tick), start: point(left_margin - 22.0, @height_of(tick)), way: leftward }
  })
}

// What a tree is of, with the number of that night or festival. A morning's tree has just the
// festival's latest night.
pub type Subject = night(Int) | morning(Int) | festival(Int)

pub type Tree {
  pub readonly subject: Subject,
  pub readonly shape: Shape,
  pub readonly extent: Point,
  pub readonly limbs: List<Limb> = [],
  pub readonly panels: List<Panel> = [],
}

// Each night that it shows is on top of the one before.
pub fn Tree.new(chronicle: Chronicle, shape: Shape, subject: Subject) -> Tree {
  (size, count) = (night_size(shape), chronicle.chapters.size)
  first = if subject is :morning(_) { count - 1 } else { 0 }
  var tree = Tree { subject, shape, extent: point(size.x, size.y * F64(count - first)) }
  for at in first..count {
    chapter = chronicle.chapters[at]
    panel = Panel {
      number: at + 1,
      top: size.y * F64(count - at - 1),
      bottom: size.y * F64(count - at),
      last_tick: max(1, chapter.annal.ticks),
      saw_dawn: chapter.annal.saw_dawn,
    }

    tree.graft(limbs_of(chapter, panel, size.x), panel)
  }

  for panel in tree.panels {
    captions = tree.captions(panel)
    naming.name_limbs(edit tree.limbs, panel, size.x, captions)
  }

  tree
}

fn limbs_of(chapter: Chapter, panel: Panel, width: F64) -> List<Limb> {
  night = chapter.annal
  kin = Family(night.flames, night.ticks)

  // With a row at each birth and death, a limb starts exactly on its parent and ends on time.
  ticks = List.filled_by(curve_steps, step => step * panel.last_tick / curve_steps)
    + kin.branches.flat_map(branch => [branch.born, branch.ended])
  rows = ticks.sorted().map(tick => (tick, kin.lanes_at(tick)))
  half_span = rows.flat_map(row => row.1.map(lane => lane.abs())).max() else 0.0
  room = width - left_margin - right_margin
  lane_width = min(widest_lane, room / (2.0 * half_span + 1.0))

  var limbs = List<Limb>()
  for id, branch in kin.branches {
    death = night.flames[id].death
    var limb = Limb {
      flame: chapter.number_of(id),
      owner: night.owner_of_flame(id),
      saw_dawn: death is none or death?.cause == :dawn,
      is_alive: death is none,
    }

    for (tick, lanes) in rows {
      x = left_margin + room / 2.0 + lanes[id] * lane_width
      if branch.born <= tick <= branch.ended { limb.path.push(point(x, panel.height_of(tick))) }
    }

    limbs.push(limb)
  }

  limbs
}

// Adds a night's limbs. After the first night, the first of them is the kept flame's, carrying on.
fn Tree.graft(edit self, take limbs: List<Limb>, panel: Panel) {
  if panel.number > 1 {
    root = limbs[0]
    if @limbs.find_where(limb => limb.flame == root.flame) is some(at) {
      path = @limbs[at].path + across_the_day(@limbs[at].tip(), root.path[0]) + root.path
      @limbs[at] = Limb { ..root, path }
      _ = limbs.remove(0)
    } else {
      limbs[0].path = across_the_day(point(root.path[0].x, panel.bottom), root.path[0]) + root.path
    }
  }

  @limbs.append(limbs)
  @panels.push(panel)
}

// The kept flame rises past the names of those that saw the dawn, and then swings to the middle.
fn across_the_day(from: Point, to: Point) -> List<Point> {
  List.filled_by(day_steps, step => {
    y = from.y + (to.y - from.y) * F64(step) / F64(day_steps)
    point(to.x + (from.x - to.x) * ease(0.0, bottom_margin + 20.0, y - to.y), y)
  })
}

pub fn Tree.night_count(self) -> Int { @panels.size }

// The numbers of the flames that it shows, with the eldest first.
pub fn Tree.flames(self) -> List<Int> { @limbs.map(limb => limb.flame) }

// All the words that a panel's names have to keep off.
fn Tree.captions(self, panel: Panel) -> List<Tag> {
  var tags = panel.hours() + [@title()]
  if @night_label(panel) is some(label) { tags.push(label) }
  tags
}

pub fn Tree.title(self) -> Tag {
  words = match @subject {
    :night(number) => "From a Single Match, night {number}"
    :morning(number) | :festival(number) => "From a Single Match, festival {number}"
  }

  Tag { words, start: point(24.0, @extent.y - 28.0), way: rightward, size: 19.0 }
}

// A single night has no label. With several, it's large enough to read while they're all in view.
pub fn Tree.night_label(self, panel: Panel) -> Tag? {
  if @subject is :night(_) { return none }

  words = "Night {panel.number}"
  if @panels.size == 1 {
    return Tag { words, start: point(20.0, 36.0), way: rightward, size: 24.0 }
  }

  corner = point(@extent.x - 24.0, panel.bottom - 45.0)
  Tag { words, start: corner, way: leftward, size: 20.0 + 10.0 * F64(@panels.size) }
}
