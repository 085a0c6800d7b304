import ./night { blow, put_out }
import ./nights { first_stall, let_pass, struck, with_one_stall_lit }

// This stands in for the browser's font.
pub fn bubbles_in(night: Night) -> List<Bubble> {
  showing(night, (words, size) => 0.45 * size * F64(words.char_count()))
}

fn words_in(night: Night) -> List<Text> { bubbles_in(night).map(bubble => bubble.words) }

test "each lantern asks for what it needs, but a dark shrine has nobody to call for it" {
  var night = with_one_stall_lit()
  expect words_in(night) == []
  blow(edit night, ticks: 50 * 60)
  expect words_in(night) == ["Trim", "Trim"]
  blow(edit night, speed: 80.0)
  expect words_in(night) == ["Guttering!", "Guttering!"]
  put_out(edit night, :shrine)
  expect bubbles_in(night).map(bubble => bubble.owner) == [first_stall(night)]
}

test "nobody calls once the night is over" {
  var night = struck()
  let_pass(edit night, 2)
  expect words_in(night) == ["A light for the plums!"]
  put_out(edit night, :shrine)
  expect words_in(night) == []
}
