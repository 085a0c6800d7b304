// The words on a tree, measured here by a real typeface and not by the layout's own reckoning.
import ../rules/balance { play_festival }
import ../rules/chronicle { Chronicle }
import ../rules/festival { Festival }
import ../rules/square { Shape }
import ./tree { Tree, captions_of, names_of }

// In thousandths of an em, for Times, whose widths the tests' browser has.
table advance(letter: Char) -> F64 {
  ' ' or ','                      => 250.0
  'i' or 'j' or 'l' or 't' or ':' => 278.0
  'f' or 'r' or 'I' or '-'        => 333.0
  's' or 'J'                      => 389.0
  'a' or 'c' or 'e' or 'z'        => 444.0
  'F' or 'P' or 'S'               => 556.0
  'T'                             => 611.0
  'B' or 'C'                      => 667.0
  'D' or 'H' or 'K' or 'N' or 'w' => 722.0
  'm'                             => 778.0
  'M'                             => 889.0
  else                            => 500.0
}

// Words as they're printed. `start` is in the middle of one end, and they run along `way` from it.
pub data Print { words: Text, start: Point, way: Point, size: F64 = 15.0 }

fn Print.length(self) -> F64 {
  var length = 0.0
  for letter in @words.chars { length += advance(letter) * @size / 1000.0 }
  length
}

pub fn Print.covers(self, place: Point, slack: F64 = 0.0) -> Bool {
  offset = place - @start
  -slack <= offset.dot(@way) <= @length() + slack
    and offset.cross(@way).abs() <= @size / 2.0 + slack
}

// Places all over it, at most a unit and a half apart.
fn Print.spots(self) -> List<Point> {
  (along, across) = (@way * @length(), @way.perpendicular() * @size)
  List.filled_by(
    51 * 11,
    i => @start + along * (F64(i / 11) / 50.0) + across * (F64(i % 11) / 10.0 - 0.5),
  )
}

// Says which names are cut off, or are printed over other words.
fn faults_of(drawing: Tree) -> List<Text> {
  names = names_of(drawing)
  var faults = List<Text>()
  for at, name in names {
    spots = name.spots()
    if not spots.all(
      spot => 0.0 <= spot.x <= drawing.extent.x and 0.0 <= spot.y <= drawing.extent.y
    ) {
      faults.push("{name.words} is cut off")
    }

    for other in captions_of(drawing) + names[..at] {
      if distance(name.start, other.start) < 80.0 + other.length()
          and spots.any(spot => other.covers(spot)) {
        faults.push("{name.words} is over {other.words}")
      }
    }
  }

  faults
}

fn tree_of(festival: Festival, from: Size) -> Tree {
  title = "From a Single Match, festival {festival.number}"
  Tree(Chronicle(festival.nights), festival.shape, title, from: from, marks_nights: true)
}

test "the outermost branches are named, inside the picture and clear of the hours" {
  set_time_limit(120s)
  (seed, shape, nights, side, words) = each(
    (5, Shape.tall, 3, 1.0, "Chestnuts"),
    (1, Shape.wide, 1, -1.0, "Fortunes"),
    (1, Shape.wide, 3, -1.0, "Plums"),
  )
  drawing = tree_of(play_festival(seed, shape, nights), nights - 1)
  expect faults_of(drawing) == []
  expect names_of(drawing).max_by(name => name.start.x * side)?.words == words
}
