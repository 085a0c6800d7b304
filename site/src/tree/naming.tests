// The words on a tree, measured here by a real typeface and not by the layout's own reckoning.
import random
import ../rules/annal { Life, Tick, of_lives }
import ../rules/balance { play_festival }
import ../rules/chronicle { Chronicle }
import ../rules/geometry { Point }
import ../rules/market { Trade }
import ../rules/night { clock, dawn }
import ../rules/square { Shape }
import ./layout { Tree }
import ./tracing { is_on_a_line }

// In thousandths of an em, for Times, whose widths the tests' browser has.
table advance(letter: Char) -> F64 {
  ' ' or ','                      => 250.0
  'i' or 'j' or 'l' or 't' or ':' => 278.0
  'f' or 'r' or 'I' or '-'        => 333.0
  's' or 'J'                      => 389.0
  'a' or 'c' or 'e' or 'z'        => 444.0
  'F' or 'P' or 'S'               => 556.0
  'T'                             => 611.0
  'B' or 'C'                      => 667.0
  'D' or 'H' or 'K' or 'N' or 'w' => 722.0
  'm'                             => 778.0
  'M'                             => 889.0
  else                            => 500.0
}

// Words as they're printed. `start` is in the middle of one end, and they run along `way` from it.
pub data Print { words: Text, start: Point, way: Point, size: F64 = 15.0 }

fn Print.length(self) -> F64 {
  var length = 0.0
  for letter in @words.chars { length += advance(letter) * @size / 1000.0 }
  length
}

pub fn Print.covers(self, place: Point, slack: F64 = 0.0) -> Bool {
  offset = place - @start
  -slack <= offset.dot(@way) <= @length() + slack
    and offset.cross(@way).abs() <= @size / 2.0 + slack
}

// Places all over it, at most a unit and a half apart.
fn Print.spots(self) -> List<Point> {
  (along, across) = (@way * @length(), @way.perpendicular() * @size)
  List.filled_by(
    51 * 11,
    i => @start + along * (F64(i / 11) / 50.0) + across * (F64(i % 11) / 10.0 - 0.5),
  )
}

fn unnamed_survivors(drawing: Tree) -> Int {
  drawing.limbs.count(limb => limb.saw_dawn and limb.tag is none)
}

pub fn names_of(drawing: Tree) -> List<Print> {
  drawing.limbs
    .filter_map(limb => limb.tag)
    .map(tag => Print { words: tag.words, start: tag.start, way: tag.way })
}

// The title, the hours and the nights' labels, where a reader sees them.
pub fn captions_of(drawing: Tree) -> List<Print> {
  (east, west, extent) = (point(1.0, 0.0), point(-1.0, 0.0), drawing.extent)
  var prints: List<Print> = [
    Print {
      words: drawing.title().words,
      start: point(24.0, extent.y - 28.0),
      way: east,
      size: 19.0,
    },
  ]
  for panel in drawing.panels {
    for tick in 0..=panel.last_tick by 1800 {
      prints.push(Print {
        words: clock(tick),
        start: point(83.0, panel.height_of(tick)),
        way: west,
      })
    }

    if drawing.subject is :night(_) { continue }
    (words, count) = ("Night {panel.number}", drawing.panels.size)
    prints.push(
      if count == 1 {
        Print { words, start: point(20.0, 36.0), way: east, size: 24.0 }
      } else {
        corner = point(extent.x - 24.0, panel.bottom - 45.0)
        Print { words, start: corner, way: west, size: 20.0 + 10.0 * F64(count) }
      }
    )
  }

  prints
}

// Says which names are cut off, or are printed over other words.
fn faults_of(drawing: Tree) -> List<Text> {
  names = names_of(drawing)
  var faults = List<Text>()
  for at, name in names {
    spots = name.spots()
    if not spots.all(
      spot => 0.0 <= spot.x <= drawing.extent.x and 0.0 <= spot.y <= drawing.extent.y
    ) {
      faults.push("{name.words} is cut off")
    }

    for other in captions_of(drawing) + names[..at] {
      if distance(name.start, other.start) < 80.0 + other.length()
          and spots.any(spot => other.covers(spot)) {
        faults.push("{name.words} is over {other.words}")
      }
    }
  }

  faults
}

test "the outermost branches are named, inside the picture and clear of the hours" {
  set_time_limit(120s)
  (seed, shape, nights, side, words) = each(
    (5, Shape.tall, 3, 1.0, "Chestnuts"),
    (1, Shape.wide, 1, -1.0, "Fortunes"),
    (1, Shape.wide, 3, -1.0, "Plums"),
  )
  drawing = Tree(Chronicle(play_festival(seed, shape, nights).nights), shape, :morning(seed))
  expect faults_of(drawing) == []
  expect names_of(drawing).max_by(name => name.start.x * side)?.words == words
}

// The counts are of the names that each morning had when they could overlap.
test "every name of a played festival can be read, and few are left out to make room" {
  set_time_limit(120s)
  (seed, shape, counts) = each(
    (1, Shape.wide, [35, 35, 32, 37, 36]),
    (2, Shape.wide, [33, 38, 36, 34, 36]),
    (3, Shape.wide, [32, 34, 41, 41, 51]),
    (4, Shape.wide, [32, 37, 38, 38, 44]),
    (5, Shape.wide, [31, 43, 36, 35, 40]),
    (1, Shape.tall, [32, 28, 32, 32, 39]),
    (2, Shape.tall, [26, 31, 34, 30, 34]),
    (3, Shape.tall, [27, 29, 28, 35, 47]),
    (4, Shape.tall, [30, 30, 27, 36, 35]),
    (5, Shape.tall, [30, 34, 33, 37, 44]),
  )
  festival = play_festival(seed, shape, 5)
  expect faults_of(Tree(Chronicle(festival.nights), shape, :festival(seed))) == []
  for at in 0..5 {
    morning = Tree(Chronicle(festival.nights[..at + 1]), shape, :morning(seed))
    expect faults_of(morning) == [] and 10 * names_of(morning).size >= 9 * counts[at]
  }
}

test "no line runs through a name, and every flame that saw a dawn has one" {
  set_time_limit(120s)
  (seed, shape) = (each(1..3), each(Shape.wide, Shape.tall))
  drawing = Tree(Chronicle(play_festival(seed, shape, 3).nights), shape, :festival(seed))
  expect unnamed_survivors(drawing) == 0
  for name in names_of(drawing) {
    for step in 0..=10 {
      along = 6.0 + (name.length() - 12.0) * F64(step) / 10.0
      expect not is_on_a_line(drawing, name.start + name.way * along)
    }
  }
}

// This festival has the longest title.
const longest_number = Int.min_value()

test "every name of any night can be read" (lives: List<Life>, ticks: Tick, shape: Shape) {
  set_time_limit(120s)
  expect faults_of(Tree(Chronicle([of_lives(lives, ticks)]), shape, :festival(longest_number)))
    == []
}

test "every name can be read when nights are crowded from dusk to dawn" {
  set_time_limit(120s)
  (count, shape) = (each(8, 20, 50), each(Shape.wide, Shape.tall))
  var rng = random.new(count)
  nights = List.filled_by(
    5,
    night => of_lives(
      List.filled_by(count, _ => Life {
        parent: u8(rng.below(256)),
        born: u8(rng.below(1 + 60 * night)),
        span: if rng.below(3) == 0 {
          none
        } else {
          u8(rng.below(if night % 2 == 0 { 20 } else { 256 }))
        },
        trade: Trade.all[rng.below(Trade.all.size)],
      }),
      dawn,
    ),
  )
  expect faults_of(Tree(Chronicle(nights), shape, :festival(longest_number))) == []
  for at in 0..5 {
    expect faults_of(Tree(Chronicle(nights[..at + 1]), shape, :morning(longest_number))) == []
  }
}
