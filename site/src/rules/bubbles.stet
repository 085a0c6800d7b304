// The speech bubbles, in which the lanterns ask for what they need.
import ./advice { Need }
import ./geometry { Point, distance, point }
import ./night { Night, Owner }

const tail_half_width = 6.0
const tail_length = 7.0

// A slab with round corners, and a tail whose tip points down at the lantern.
pub data Bubble { owner: Owner, need: Need, words: Text, letter_size: F64, width: F64, tip: Point }

pub fn Bubble.height(self) -> F64 { 1.5 * @letter_size }

pub fn Bubble.corner(self) -> F64 { 0.6 * @letter_size }

// The slab overlaps the tail a little, so that no seam shows.
pub fn Bubble.middle(self) -> Point { @tip - point(0.0, tail_length - 1.0 + @height() / 2.0) }

pub fn Bubble.tail(self) -> List<Point> {
  [@tip, @tip - point(tail_half_width, tail_length), @tip - point(-tail_half_width, tail_length)]
}

pub fn Bubble.covers(self, place: Point) -> Bool {
  offset = place - @middle()

  // The slab is all that's within a corner's radius of a smaller rectangle.
  inner = point(@width / 2.0 - @corner(), @height() / 2.0 - @corner())
  if distance(offset, offset.max(-inner).min(inner)) <= @corner() { return true }

  rise = @tip.y - place.y
  rise <= tail_length and offset.x.abs() <= rise * tail_half_width / tail_length
}

// A later bubble lies on top of an earlier one. `width_of` measures words in letters of a size,
// since that depends on the browser's font.
pub fn showing(night: Night, width_of: fn(Str, F64) -> F64) -> List<Bubble> {
  if night.phase() != :burning { return [] }

  // The tall square is for phones, where everything is drawn at about half size.
  letter_size = if night.shape == :tall { 22.0 } else { 16.0 }
  night.lantern_owners().filter_map(owner => {
    need = try advice.need_of(night, owner)
    words = try words_for(need, owner)
    width = width_of(words, letter_size) + letter_size
    tip = night.candle_of(owner).position - point(0.0, 26.0)
    Bubble { owner, need, words, letter_size, width, tip }
  })
}

fn words_for(need: Need, owner: Owner) -> Str? {
  match (need, owner) {
    (:light, :stall(trade)) => trade.call
    (:light, _) => none
    (:shelter, _) => "Guttering!"
    (:new_candle, _) => "Needs a candle"
    (:trim, _) => "Trim"
  }
}
