// Reads a saved picture back. It knows just the kind of PNG that a canvas writes.
import cursor
import gzip
import test_tabs { TestColor }

// There are four bytes for each pixel, which are red, green, blue and alpha.
pub type Pixels { pub readonly width: Int, pub readonly height: Int, bytes: List<u8> }

pub fn Pixels.color_at(self, x: Int, y: Int) -> TestColor {
  require 0 <= x < @width and 0 <= y < @height

  at = 4 * (y * @width + x)
  TestColor { r: @bytes[at], g: @bytes[at + 1], b: @bytes[at + 2], a: @bytes[at + 3] }
}

pub fn decode_png(file: [u8]) -> Pixels {
  var chunks = cursor.new(file), width = 0, height = 0, packed = List<u8>()
  if chunks.bytes(8)[1..4] != "PNG".bytes { panic("it isn't a PNG") }
  while not chunks.is_at_end() {
    size = Int(chunks.be32())
    name = chunks.bytes(4)
    var body = cursor.new(chunks.bytes(size))
    _ = chunks.be32()
    if name == "IDAT".bytes { packed.extend(body.rest) }
    if name == "IHDR".bytes {
      width = body.be32()
      height = body.be32()
      if body.rest != [8, 6, 0, 0, 0] { panic("it isn't plain 8-bit RGBA") }
    }
  }

  Pixels { width, height, bytes: unfiltered(gzip.decompress(packed, format: :zlib), 4 * width) }
}

// Each row starts with the number of a filter, and then has each byte's difference from a guess.
fn unfiltered(rows: [u8], row_size: Int) -> List<u8> {
  var bytes = List<u8>()
  for row in rows.chunks(1 + row_size) {
    for column, difference in row[1..] {
      at = bytes.size
      left = if column >= 4 { Int(bytes[at - 4]) } else { 0 }
      above = if at >= row_size { Int(bytes[at - row_size]) } else { 0 }
      corner = if column >= 4 and at >= row_size { Int(bytes[at - row_size - 4]) } else { 0 }
      bytes.push(u8.wrap(difference + guess(row[0], left, above, corner)))
    }
  }

  bytes
}

fn guess(filter: u8, left: Int, above: Int, corner: Int) -> Int {
  match filter {
    0 => 0
    1 => left
    2 => above
    3 => (left + above) / 2
    4 => [left, above, corner].min_by(near => (left + above - corner - near).abs())
      else panic("there are three")
    else => panic("there's no such filter")
  }
}
