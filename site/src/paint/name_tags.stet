// The names on the family tree, each tilted into whatever gap there is beside its tip.
import browser
import ../rules/geometry { Point, direction, distance, point }
import ./shapes { Pen }

const letter_size = 15.0
const letter_width = 7.5
const margin = 11.0
const clearance = 9.0

// The directions to try, in degrees clockwise from the right.
const tilts = [0.0, 180.0, -30.0, -150.0, -55.0, -125.0, -75.0, -105.0, -89.0]

pub data Tag { words: Text, start: Point, way: Point }

fn Tag.letters(self) -> List<Point> {
  List.filled_by(@words.size + 1, i => @start + @way * (F64(i) * letter_width))
}

// Living flames are at the top of the tree, where there's only sky above.
pub fn above_flame(words: Str, tip: Point, edit taken: List<Point>) -> Tag {
  tag = Tag { words, start: tip - point(0.0, 28.0), way: direction(-1.1) }
  taken.push(tip.mix(tag.start, 0.5))
  taken.extend(tag.letters())
  tag
}

// Claims a gap beside a tip. In a thicket there may be none.
pub fn place(words: Str, tip: Point, edit taken: List<Point>) -> Tag? {
  for tilt in tilts {
    way = direction(tilt.to_radians())
    tag = Tag { words, start: tip + way * margin, way }
    letters = tag.letters()
    if letters.all(letter => taken.all(spot => distance(letter, spot) > clearance)) {
      taken.extend(letters)
      return tag
    }
  }

  none
}

pub fn Tag.draw(self, pen: Pen, color: Str) {
  pen.save()
  pen.translate(@start.x, @start.y)
  pen.rotate((@way.y / @way.x).atan())
  shapes.write(
    pen,
    @words,
    point(0.0, 0.0),
    letter_size,
    color,
    align: if @way.x > 0.0 { :left } else { :right },
  )
  pen.restore()
}
