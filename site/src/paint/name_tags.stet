// The words on the family tree. Each name is tilted into whatever gap there is beside its tip.
import browser
import ../rules/geometry { Point, direction, distance, distance_to_stretch, point }
import ./shapes { Pen }

const name_size = 15.0
const elbow_room = 20.0

// These are shares of a font's size, and are generous for most serif fonts.
const half_letter_height = 0.53

table letter_width(letter: u8) -> F64 {
  'f' or 'i' or 'j' or 'l' or 'r' or 's' or 't' or 'I' or ' ' or ':' => 0.36
  'm' or 'w' or 'B' or 'C' or 'D' or 'H' or 'K' or 'M' or 'N' => 0.8
  else => 0.53
}

fn length_of(words: Str, size: F64) -> F64 { words.bytes.sum(letter_width) * size }

// A name's distances from its tip, and its directions in degrees clockwise from the right. The
// better ones come first.
const margins = [11.0, 15.0, 20.0, 25.0]

const tilts = [
  0.0, 180.0, -30.0, -150.0, -55.0, -125.0, -75.0, -105.0, -89.0, -15.0, -165.0, -42.0, -138.0,
  -65.0, -115.0, 15.0, 165.0, 30.0, 150.0, 45.0, 135.0, 60.0, 120.0, 75.0, 105.0, 89.0,
  -8.0, -172.0, -22.0, -158.0, -36.0, -144.0, -48.0, -132.0, -60.0, -120.0, -70.0, -110.0, -82.0,
  -97.0,
]

// The same, for a name that stands above a flame at dawn.
const dawn_height = 28.0
const dawn_tilts = [-63.0, -76.0, -89.0, -45.0, -104.0, -117.0, -135.0]

// A rectangle whose length lies along the unit vector `way`.
pub data Patch { center: Point, way: Point = point(1.0, 0.0), half_length: F64, half_width: F64 }

// How far it extends from its center, along a unit vector.
fn Patch.reach(self, axis: Point) -> F64 {
  @half_length * @way.dot(axis).abs() + @half_width * @way.cross(axis).abs()
}

// Two rectangles are apart just when there's a gap between them along one of their sides.
fn Patch.is_apart_from(self, other: Patch) -> Bool {
  @has_gap_along(@way, other)
    or @has_gap_along(@way.perpendicular(), other)
    or @has_gap_along(other.way, other)
    or @has_gap_along(other.way.perpendicular(), other)
}

fn Patch.has_gap_along(self, axis: Point, other: Patch) -> Bool {
  (other.center - @center).dot(axis).abs() > @reach(axis) + other.reach(axis)
}

// A quick test, which rules out most of what's far away.
fn Patch.may_come_within(self, gap: F64, place: Point) -> Bool {
  limit = gap + @half_length + @half_width
  (@center.y - place.y).abs() < limit and (@center.x - place.x).abs() < limit
}

fn Patch.is_between(self, low: Point, high: Point) -> Bool {
  (across, down) = (@reach(point(1.0, 0.0)), @reach(point(0.0, 1.0)))
  low.x + across <= @center.x <= high.x - across and low.y + down <= @center.y <= high.y - down
}

// The words run along the unit vector `way` from `start`, and are turned so as to read rightward.
pub data Tag { words: Text, start: Point, way: Point, size: F64 = name_size }

fn Tag.length(self) -> F64 { length_of(@words, @size) }

fn Tag.patch(self) -> Patch {
  half_length = @length() / 2.0
  center = @start + @way * half_length
  Patch { center, way: @way, half_length, half_width: half_letter_height * @size }
}

fn Patch.is_clear_of(self, tags: [Tag]) -> Bool { tags.all(tag => @is_apart_from(tag.patch())) }

// Fonts differ between devices, so one that's too wide is squeezed into the tag's patch.
pub fn Tag.draw(self, pen: Pen, color: Str) {
  pen.save()
  pen.translate(@start.x, @start.y)
  pen.rotate((@way.y / @way.x).atan())
  align: CanvasTextAlign = if @way.x > 0.0 { :left } else { :right }
  shapes.write(pen, @words, point(0.0, 0.0), @size, color, align: align, max_width: @length())
  pen.restore()
}

// The part of a picture that's between two corners, and all that's in it.
pub type Sheet {
  low: Point,
  high: Point,
  captions: List<Tag>,
  // What the lines, dots, flames and names cover.
  marks: List<Patch>,
  names: List<Tag> = [],
}
  // Every name is wholly on the sheet, and overlaps no caption and no other name.
  claim every name in @names { name.patch().is_between(@low, @high) }
  claim every name in @names { name.patch().is_clear_of(@captions) }
  claim every at, name in @names { name.patch().is_clear_of(@names[..at]) }

pub fn Sheet.new(
  low: Point,
  high: Point,
  take captions: List<Tag>,
  take marks: List<Patch>,
) -> Sheet {
  Sheet { low, high, captions, marks }
}

// Claims a gap beside a tip. In a thicket there may be none. `rivals` are the tips of flames that
// have other names.
pub fn Sheet.place(edit self, words: Str, tip: Point, saw_dawn: Bool, rivals: [Point]) -> Tag? {
  claim match result {
    some(tag) => @names.size == old @names.size + 1 and identical(@names[@names.size - 1], tag)
    none => identical(self, old self)
  }

  reach = dawn_height + length_of(words, name_size) + name_size
  var nearby = @marks.filter(mark => mark.may_come_within(reach, tip))
  for tag in choices_for(words, tip, saw_dawn, rivals.filter(it => distance(it, tip) < reach)) {
    patch = tag.patch()

    // In a thicket a few marks block most choices, so one that blocks is tried first next time.
    if nearby.find_where(mark => not patch.is_apart_from(mark)) is some(at) {
      nearby.insert(0, nearby.remove(at))
    } else if patch.is_between(@low, @high)
        and patch.is_clear_of(@names)
        and patch.is_clear_of(@captions) {
      @names.push(tag)
      @marks.push(patch)
      return tag
    }
  }

  none
}

fn choices_for(words: Str, tip: Point, saw_dawn: Bool, rivals: [Point]) -> List<Tag> {
  var choices = List<Tag>()
  if saw_dawn {
    for tilt in dawn_tilts {
      choices.push(Tag {
        words,
        start: tip - point(0.0, dawn_height),
        way: direction(tilt.to_radians()),
      })
    }
  }

  for margin in margins {
    for tilt in tilts {
      way = direction(tilt.to_radians())
      start = tip + way * margin

      // A name that stands off from its own tip mustn't seem to be another's.
      if margin == margins[0] or rivals.all(rival => distance(rival, start) >= margin) {
        choices.push(Tag { words, start, way })
      }
    }
  }

  // Passing close over another's tip is a last resort, which also leaves that one room for its own.
  choices.filter(tag => not tag.crowds(rivals)) + choices.filter(tag => tag.crowds(rivals))
}

fn Tag.crowds(self, tips: [Point]) -> Bool {
  end = @start + @way * @length()
  tips.any(tip => distance_to_stretch(tip, @start, end) < elbow_room)
}
