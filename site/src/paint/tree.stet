// Paints a family tree that has been laid out.
import browser
import ../rules/geometry { Point, point }
import ../tree/layout { Limb, Panel, Tree, left_margin }
import ../tree/tag { Tag }
import ./light
import ./shapes { Pen, disc, line, oval }

// `lineage` is picked out in gold, and `growth` goes from 0 to 1 as the tree appears.
pub fn draw(pen: Pen, tree: Tree, lineage: [Int], growth: F64) {
  for panel in tree.panels { draw_sky(pen, tree, panel) }
  for panel in tree.panels { draw_hours(pen, tree, panel) }
  draw_tag(pen, tree.title(), "#ffc46b")

  pen.save()
  pen.begin_path()
  pen.rect(0, tree.panels[0].height_of(0) * (1.0 - growth), tree.extent.x, tree.extent.y)
  pen.clip()
  if tree.panels[0].number == 1 { draw_match(pen, tree.limbs[0].path[0]) }
  for limb in reverse tree.limbs { line(pen, limb.path, limb.thickness(), color_of(limb)) }
  draw_lineage(pen, tree, lineage)
  for limb in tree.limbs { draw_tip(pen, limb) }
  pen.restore()
}

fn draw_sky(pen: Pen, tree: Tree, panel: Panel) {
  sky = pen.create_linear_gradient(0, panel.top, 0, panel.bottom)
  sky.add_color_stop(0, if panel.saw_dawn { "#b3605c" } else { "#0d0f22" })
  sky.add_color_stop(0.14, if panel.saw_dawn { "#4d3059" } else { "#10132b" })
  sky.add_color_stop(0.45, "#161a3a")

  // A later night begins with the last of the day's light.
  if panel.number > 1 { sky.add_color_stop(0.89, "#141226") }
  sky.add_color_stop(1, if panel.number > 1 { "#b3605c" } else { "#141226" })
  pen.fill_style = sky
  pen.fill_rect(0, panel.top, tree.extent.x, panel.bottom - panel.top)
}

fn draw_hours(pen: Pen, tree: Tree, panel: Panel) {
  for hour in panel.hours() {
    y = hour.start.y
    line(pen, [point(left_margin - 12.0, y), point(tree.extent.x - 24.0, y)], 1.0, "#ffffff12")
    draw_tag(pen, hour, "#cfc8dc")
  }

  if tree.night_label(panel) is some(label) { draw_tag(pen, label, "#f6e8cd") }
}

// Each ancestor is gilded only up to where the flame left it.
fn draw_lineage(pen: Pen, tree: Tree, lineage: [Int]) {
  shown = lineage.filter_map(id => tree.limbs.find_where(limb => limb.flame == id))
  for (width, color) in [(11.0, "#ffb03a38"), (3.5, "#ffe9b0")] {
    for at, id in shown {
      top = if at == 0 { 0.0 } else { tree.limbs[shown[at - 1]].path[0].y }
      line(pen, tree.limbs[id].path.filter(spot => spot.y >= top), width, color)
    }
  }
}

fn draw_tip(pen: Pen, limb: Limb) {
  if limb.is_alive {
    light.draw_flame(pen, limb.tip() - point(0.0, 7.0), 1.0, point(0.0, 0.0))
  } else {
    disc(pen, limb.tip(), limb.dot_radius(), color_of(limb))
  }

  if limb.tag is some(tag) {
    draw_tag(pen, tag, "hsl({light.hue_of(limb.owner)} 70% 84%)")
  }
}

fn color_of(limb: Limb) -> Text {
  if limb.owner == :lamplighter { "#b9a98c" } else { "hsl({light.hue_of(limb.owner)} 62% 58%)" }
}

fn draw_match(pen: Pen, head: Point) {
  shapes.glow(pen, head, 90.0, "255 150 50", 0.35)
  line(pen, [head, head + point(0.0, 62.0)], 6.0, "#e0bd85")
  line(pen, [head, head + point(0.0, 24.0)], 6.0, "#4a2d22")
  oval(pen, head + point(0.0, 7.0), 6.0, 9.0, "#e2452f")
}

// Fonts differ between devices, so one that's too wide is squeezed into the tag's patch.
fn draw_tag(pen: Pen, tag: Tag, color: Str) {
  pen.save()
  pen.translate(tag.start.x, tag.start.y)
  pen.rotate((tag.way.y / tag.way.x).atan())
  align: CanvasTextAlign = if tag.way.x > 0.0 { :left } else { :right }
  shapes.write(
    pen,
    tag.words,
    point(0.0, 0.0),
    tag.size,
    color,
    align: align,
    max_width: tag.length(),
  )
  pen.restore()
}
