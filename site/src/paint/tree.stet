// Paints the family tree, which grows up from the match through the hours of each night.
import browser
import ../rules/chronicle { Chapter, Chronicle }
import ../rules/family { Family }
import ../rules/geometry { Point, distance, distance_to_stretch, ease, point }
import ../rules/night { Owner, clock, dawn }
import ../rules/square { Shape }
import ./light
import ./name_tags { Patch, Sheet, Tag }
import ./shapes { Pen, disc, line, oval }

const ticks_an_hour = dawn / 8
const left_margin = 105.0
const right_margin = 45.0
const top_margin = 100.0
const bottom_margin = 85.0
const widest_lane = 120.0
const curve_steps = 200
const day_steps = 60
const pointing_distance = 22.0
const rightward = point(1.0, 0.0)
const leftward = point(-1.0, 0.0)

// One flame's line, which runs up from where it leaves its parent.
data Limb {
  flame: Int,
  owner: Owner,
  saw_dawn: Bool,
  is_alive: Bool,
  path: List<Point> = [],
  tag: Tag? = none,
}

fn Limb.tip(self) -> Point { @path[@path.size - 1] }

fn Limb.wants_name(self) -> Bool { @saw_dawn or @owner != :lamplighter }

fn Limb.thickness(self) -> F64 {
  if @owner == :lamplighter { 1.5 } else { 3.5 }
}

fn Limb.dot_radius(self) -> F64 {
  if @owner == :lamplighter { 2.5 } else { 5.0 }
}

// What its line and its tip cover, for names to keep off.
fn Limb.patches_in(self, panel: Panel) -> List<Patch> {
  var patches = List<Patch>()
  for at in 1..@path.size {
    (from, to) = (@path[at - 1], @path[at])
    if not panel.holds(to) { continue }
    way = (to - from).normalize() else continue
    half_length = distance(from, to) / 2.0
    patches.push(Patch {
      center: from.mix(to, 0.5),
      way,
      half_length,
      half_width: @thickness() / 2.0,
    })
  }

  patches.push(
    if @is_alive {
      Patch { center: @tip() - point(0.0, 9.0), half_length: 6.0, half_width: 11.0 }
    } else {
      Patch { center: @tip(), half_length: @dot_radius(), half_width: @dot_radius() }
    }
  )
  patches
}

fn Limb.distance_to(self, place: Point) -> F64 {
  var least = distance(place, @path[0])
  for at in 1..@path.size {
    least = min(least, distance_to_stretch(place, @path[at - 1], @path[at]))
  }

  least
}

// One night's part of the picture, which is as large as a single night's whole one.
data Panel { number: Int, top: F64, bottom: F64, last_tick: Int, saw_dawn: Bool }

fn Panel.height_of(self, tick: Int) -> F64 {
  ground = @bottom - bottom_margin
  ground - (ground - @top - top_margin) * F64(tick) / F64(@last_tick)
}

fn Panel.holds(self, place: Point) -> Bool { @top <= place.y < @bottom }

fn Panel.hours(self) -> List<Tag> {
  List.filled_by(@last_tick / ticks_an_hour + 1, hour => {
    tick = hour * ticks_an_hour
    Tag { words: clock(tick), start: point(left_margin - 22.0, @height_of(tick)), way: leftward }
  })
}

pub type Tree {
  pub readonly shape: Shape,
  pub readonly extent: Point,
  limbs: List<Limb> = [],
  panels: List<Panel> = [],
  title: Text,
  marks_nights: Bool,
}

// It shows one chapter and those after it, each on top of the one before.
pub fn Tree.new(
  chronicle: Chronicle,
  shape: Shape,
  title: Str,
  from: Size = 0,
  marks_nights: Bool = false,
) -> Tree {
  size = if shape == :wide { point(920.0, 800.0) } else { point(640.0, 820.0) }
  count = chronicle.chapters.size
  var tree = Tree { shape, extent: point(size.x, size.y * F64(count - from)), title, marks_nights }
  for at in from..count {
    chapter = chronicle.chapters[at]
    panel = Panel {
      number: at + 1,
      top: size.y * F64(count - at - 1),
      bottom: size.y * F64(count - at),
      last_tick: max(1, chapter.annal.ticks),
      saw_dawn: chapter.annal.saw_dawn,
    }

    tree.graft(limbs_of(chapter, panel, size.x), panel)
  }

  for at in 0..tree.panels.size { tree.name_limbs(tree.panels[at]) }
  tree
}

fn limbs_of(chapter: Chapter, panel: Panel, width: F64) -> List<Limb> {
  night = chapter.annal
  kin = Family(night.flames, night.ticks)

  // With a row at each birth and death, a limb starts exactly on its parent and ends on time.
  ticks = List.filled_by(curve_steps, step => step * panel.last_tick / curve_steps)
    + kin.branches.flat_map(branch => [branch.born, branch.ended])
  rows = ticks.sorted().map(tick => (tick, kin.lanes_at(tick)))
  half_span = rows.flat_map(row => row.1.map(lane => lane.abs())).max() else 0.0
  room = width - left_margin - right_margin
  lane_width = min(widest_lane, room / (2.0 * half_span + 1.0))

  var limbs = List<Limb>()
  for id, branch in kin.branches {
    death = night.flames[id].death
    var limb = Limb {
      flame: chapter.number_of(id),
      owner: night.owner_of_flame(id),
      saw_dawn: death is none or death?.cause == :dawn,
      is_alive: death is none,
    }

    for (tick, lanes) in rows {
      x = left_margin + room / 2.0 + lanes[id] * lane_width
      if branch.born <= tick <= branch.ended { limb.path.push(point(x, panel.height_of(tick))) }
    }

    limbs.push(limb)
  }

  limbs
}

// Names the limbs that end in one panel. The names stay above the ground, where the page has the
// zoom's buttons.
fn Tree.name_limbs(edit self, panel: Panel) {
  var sheet = Sheet(
    point(4.0, panel.top + 4.0),
    point(@extent.x - 4.0, panel.height_of(0) + 10.0),
    panel.hours() + [@title_tag()] + if @marks_nights { [@night_mark(panel)] } else { [] },
    @limbs.flat_map(limb => limb.patches_in(panel)),
  )

  // The survivors come first, so that their names stand in a row.
  named = List
    .filled_by(@limbs.size, at => at)
    .filter(at => panel.holds(@limbs[at].tip()) and @limbs[at].wants_name())
    .sorted_by(at => not @limbs[at].saw_dawn)
  for at in named {
    (owner, tip) = (@limbs[at].owner, @limbs[at].tip())
    rivals = named.filter(other => @limbs[other].owner != owner).map(other => @limbs[other].tip())
    @limbs[at].tag = sheet.place(owner.title(), tip, @limbs[at].saw_dawn, rivals)
  }
}

// Adds a night's limbs. After the first night, the first of them is the kept flame's, carrying on.
fn Tree.graft(edit self, take limbs: List<Limb>, panel: Panel) {
  if panel.number > 1 {
    root = limbs[0]
    if @limbs.find_where(limb => limb.flame == root.flame) is some(at) {
      path = @limbs[at].path + across_the_day(@limbs[at].tip(), root.path[0]) + root.path
      @limbs[at] = Limb { ..root, path }
      _ = limbs.remove(0)
    } else {
      limbs[0].path = across_the_day(point(root.path[0].x, panel.bottom), root.path[0]) + root.path
    }
  }

  @limbs.append(limbs)
  @panels.push(panel)
}

// The kept flame rises past the names of those that saw the dawn, and then swings to the middle.
fn across_the_day(from: Point, to: Point) -> List<Point> {
  List.filled_by(day_steps, step => {
    y = from.y + (to.y - from.y) * F64(step) / F64(day_steps)
    point(to.x + (from.x - to.x) * ease(0.0, bottom_margin + 20.0, y - to.y), y)
  })
}

pub fn Tree.night_count(self) -> Int { @panels.size }

// The numbers of the flames that it shows, with the eldest first.
pub fn Tree.flames(self) -> List<Int> { @limbs.map(limb => limb.flame) }

// The flame whose line is nearest to a place, if that's within reach. A tie goes to the elder.
pub fn Tree.flame_at(self, place: Point) -> Int? {
  gaps = @limbs.map(limb => limb.distance_to(place))
  least = try gaps.min()
  if least <= pointing_distance { @limbs[try gaps.find(least)].flame } else { none }
}

// `lineage` is picked out in gold, and `growth` goes from 0 to 1 as the tree appears.
pub fn Tree.draw(self, pen: Pen, lineage: [Int], growth: F64) {
  for panel in @panels { @draw_sky(pen, panel) }
  for panel in @panels { @draw_hours(pen, panel) }
  @title_tag().draw(pen, "#ffc46b")

  pen.save()
  pen.begin_path()
  pen.rect(0, @panels[0].height_of(0) * (1.0 - growth), @extent.x, @extent.y)
  pen.clip()
  if @panels[0].number == 1 { draw_match(pen, @limbs[0].path[0]) }
  for limb in reverse @limbs { line(pen, limb.path, limb.thickness(), color_of(limb)) }
  @draw_lineage(pen, lineage)
  for limb in @limbs { draw_tip(pen, limb) }
  pen.restore()
}

fn Tree.draw_sky(self, pen: Pen, panel: Panel) {
  sky = pen.create_linear_gradient(0, panel.top, 0, panel.bottom)
  sky.add_color_stop(0, if panel.saw_dawn { "#b3605c" } else { "#0d0f22" })
  sky.add_color_stop(0.14, if panel.saw_dawn { "#4d3059" } else { "#10132b" })
  sky.add_color_stop(0.45, "#161a3a")

  // A later night begins with the last of the day's light.
  if panel.number > 1 { sky.add_color_stop(0.89, "#141226") }
  sky.add_color_stop(1, if panel.number > 1 { "#b3605c" } else { "#141226" })
  pen.fill_style = sky
  pen.fill_rect(0, panel.top, @extent.x, panel.bottom - panel.top)
}

fn Tree.draw_hours(self, pen: Pen, panel: Panel) {
  for hour in panel.hours() {
    y = hour.start.y
    line(pen, [point(left_margin - 12.0, y), point(@extent.x - 24.0, y)], 1.0, "#ffffff12")
    hour.draw(pen, "#cfc8dc")
  }

  if @marks_nights { @night_mark(panel).draw(pen, "#f6e8cd") }
}

fn Tree.title_tag(self) -> Tag {
  Tag { words: @title, start: point(24.0, @extent.y - 28.0), way: rightward, size: 19.0 }
}

// With several nights, the mark is large enough to read while they're all in view.
fn Tree.night_mark(self, panel: Panel) -> Tag {
  words = "Night {panel.number}"
  if @panels.size == 1 {
    return Tag { words, start: point(20.0, 36.0), way: rightward, size: 24.0 }
  }

  corner = point(@extent.x - 24.0, panel.bottom - 45.0)
  Tag { words, start: corner, way: leftward, size: 20.0 + 10.0 * F64(@panels.size) }
}

// Each ancestor is gilded only up to where the flame left it.
fn Tree.draw_lineage(self, pen: Pen, lineage: [Int]) {
  shown = lineage.filter_map(id => @limbs.find_where(limb => limb.flame == id))
  for (width, color) in [(11.0, "#ffb03a38"), (3.5, "#ffe9b0")] {
    for at, id in shown {
      top = if at == 0 { 0.0 } else { @limbs[shown[at - 1]].path[0].y }
      line(pen, @limbs[id].path.filter(spot => spot.y >= top), width, color)
    }
  }
}

fn draw_tip(pen: Pen, limb: Limb) {
  if limb.is_alive {
    light.draw_flame(pen, limb.tip() - point(0.0, 7.0), 1.0, point(0.0, 0.0))
  } else {
    disc(pen, limb.tip(), limb.dot_radius(), color_of(limb))
  }

  if limb.tag is some(tag) { tag.draw(pen, "hsl({light.hue_of(limb.owner)} 70% 84%)") }
}

fn color_of(limb: Limb) -> Text {
  if limb.owner == :lamplighter { "#b9a98c" } else { "hsl({light.hue_of(limb.owner)} 62% 58%)" }
}

fn draw_match(pen: Pen, head: Point) {
  shapes.glow(pen, head, 90.0, "255 150 50", 0.35)
  line(pen, [head, head + point(0.0, 62.0)], 6.0, "#e0bd85")
  line(pen, [head, head + point(0.0, 24.0)], 6.0, "#4a2d22")
  oval(pen, head + point(0.0, 7.0), 6.0, 9.0, "#e2452f")
}
