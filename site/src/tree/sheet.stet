// Placing one name. It's tilted into whatever gap there is beside its flame's tip.
import ../rules/geometry { Point, direction, distance, distance_to_stretch, point }
import ./patch { Patch }
import ./tag { Tag, length_of, name_size }

const elbow_room = 20.0

// A name's distances from its tip, and its directions in degrees clockwise from the right. The
// better ones come first.
const margins = [11.0, 15.0, 20.0, 25.0]

const tilts = [
  0.0, 180.0, -30.0, -150.0, -55.0, -125.0, -75.0, -105.0, -89.0, -15.0, -165.0, -42.0, -138.0,
  -65.0, -115.0, 15.0, 165.0, 30.0, 150.0, 45.0, 135.0, 60.0, 120.0, 75.0, 105.0, 89.0,
  -8.0, -172.0, -22.0, -158.0, -36.0, -144.0, -48.0, -132.0, -60.0, -120.0, -70.0, -110.0, -82.0,
  -97.0,
]

// The same, for a name that stands above a flame at dawn.
const dawn_height = 28.0
const dawn_tilts = [-63.0, -76.0, -89.0, -45.0, -104.0, -117.0, -135.0]

// The part of a picture that's between two corners, and all that's in it.
pub type Sheet {
  low: Point,
  high: Point,
  captions: List<Tag>,
  // What the lines, dots, flames and names cover.
  taken: List<Patch>,
  names: List<Tag> = [],
}
  // Every name is wholly on the sheet, and overlaps no caption and no other name.
  claim every name in @names { name.patch().is_between(@low, @high) }
  claim every name in @names { is_clear_of(name.patch(), @captions) }
  claim every at, name in @names { is_clear_of(name.patch(), @names[..at]) }

pub fn Sheet.new(
  low: Point,
  high: Point,
  take captions: List<Tag>,
  take taken: List<Patch>,
) -> Sheet {
  Sheet { low, high, captions, taken }
}

fn is_clear_of(area: Patch, tags: [Tag]) -> Bool {
  tags.all(tag => area.is_apart_from(tag.patch()))
}

// Claims a gap beside a tip. In a thicket there may be none. `rivals` are the tips of flames that
// have other names.
pub fn Sheet.place(edit self, words: Str, tip: Point, saw_dawn: Bool, rivals: [Point]) -> Tag? {
  claim match result {
    some(tag) => @names.size == old @names.size + 1 and identical(@names[@names.size - 1], tag)
    none => identical(self, old self)
  }

  reach = dawn_height + length_of(words, name_size) + name_size
  var nearby = @taken.filter(other => other.may_come_within(reach, tip))
  for tag in choices_for(words, tip, saw_dawn, rivals.filter(it => distance(it, tip) < reach)) {
    patch = tag.patch()

    // In a thicket a few patches block most choices, so one that blocks is tried first next time.
    if nearby.find_where(other => not patch.is_apart_from(other)) is some(at) {
      nearby.insert(0, nearby.remove(at))
    } else if patch.is_between(@low, @high)
        and is_clear_of(patch, @names)
        and is_clear_of(patch, @captions) {
      @names.push(tag)
      @taken.push(patch)
      return tag
    }
  }

  none
}

fn choices_for(words: Str, tip: Point, saw_dawn: Bool, rivals: [Point]) -> List<Tag> {
  var choices = List<Tag>()
  if saw_dawn {
    for tilt in dawn_tilts {
      choices.push(Tag {
        words,
        start: tip - point(0.0, dawn_height),
        way: direction(tilt.to_radians()),
      })
    }
  }

  for margin in margins {
    for tilt in tilts {
      way = direction(tilt.to_radians())
      start = tip + way * margin

      // A name that stands off from its own tip mustn't seem to be another's.
      if margin == margins[0] or rivals.all(rival => distance(rival, start) >= margin) {
        choices.push(Tag { words, start, way })
      }
    }
  }

  // Passing close over another's tip is a last resort, which also leaves that one room for its own.
  choices.filter(tag => not crowds(tag, rivals)) + choices.filter(tag => crowds(tag, rivals))
}

fn crowds(tag: Tag, tips: [Point]) -> Bool {
  end = tag.start + tag.way * tag.length()
  tips.any(tip => distance_to_stretch(tip, tag.start, end) < elbow_room)
}
