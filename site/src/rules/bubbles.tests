import ./night { blow, put_out }
import ./helpers { first_stall, let_pass, struck, with_one_stall_lit }

// This stands in for the browser's font.
pub fn bubbles_in(night: Night) -> List<Bubble> {
  showing(night, (words, size) => 0.45 * size * F64(words.char_count()))
}

fn words_in(night: Night) -> List<Text> { bubbles_in(night).map(bubble => bubble.words) }

test "each lantern asks for what it needs, but a dark shrine has nobody to call for it" {
  var night = with_one_stall_lit()
  expect words_in(night) == []
  blow(edit night, ticks: 50 * 60)
  expect words_in(night) == ["Trim", "Trim"]
  blow(edit night, speed: 80.0)
  expect words_in(night) == ["Guttering!", "Guttering!"]
  put_out(edit night, :shrine)
  expect bubbles_in(night).map(bubble => bubble.owner) == [first_stall(night)]
}

test "nobody calls once the night is over" {
  var night = struck()
  let_pass(edit night, 2)
  expect words_in(night) == ["A light for the plums!"]
  put_out(edit night, :shrine)
  expect words_in(night) == []
}

test "a bubble covers its slab and its tail, and nothing round them" {
  bubble = Bubble {
    owner: :shrine,
    need: :trim,
    words: "Trim",
    letter_size: 20.0,
    width: 100.0,
    tip: point(0.0, 0.0),
  }

  // The slab runs from 6 above the tip to 36, and its corners have a radius of 12.
  inside = [
    (49.0, -21.0), (-49.0, -21.0), (38.0, -35.0), (-38.0, -7.0), (46.0, -32.0), (0.0, -1.0),
    (4.0, -5.0),
  ]
  outside = [
    (51.0, -21.0), (-51.0, -21.0), (0.0, -37.0), (-38.0, -5.0), (47.0, -33.0), (0.0, 1.0),
    (4.0, -4.0),
  ]
  expect inside.filter(((x, y)) => not bubble.covers(point(x, y))) == []
  expect outside.filter(((x, y)) => bubble.covers(point(x, y))) == []
}
