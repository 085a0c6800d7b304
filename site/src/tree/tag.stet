// Words on the tree, and how much room they take. That's reckoned without a font, so the layout is
// the same on every device.
import ../rules/geometry { Point }
import ./patch { Patch }

pub const name_size = 15.0

// These are shares of a font's size, and are generous for most serif fonts.
const half_letter_height = 0.53

table letter_width(letter: u8) -> F64 {
  'f' or 'i' or 'j' or 'l' or 'r' or 's' or 't' or 'I' or ' ' or ':' => 0.36
  'm' or 'w' or 'B' or 'C' or 'D' or 'H' or 'K' or 'M' or 'N' => 0.8
  else => 0.53
}

pub fn length_of(words: Str, size: F64) -> F64 { words.bytes.sum(letter_width) * size }

// The words run along the unit vector `way` from `start`, and are turned so as to read rightward.
pub data Tag { words: Text, start: Point, way: Point, size: F64 = name_size }

pub fn Tag.length(self) -> F64 { length_of(@words, @size) }

pub fn Tag.patch(self) -> Patch {
  half_length = @length() / 2.0
  center = @start + @way * half_length
  Patch { center, way: @way, half_length, half_width: half_letter_height * @size }
}
