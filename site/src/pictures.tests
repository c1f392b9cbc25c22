// Reads the pixels of a picture that the page has downloaded.
import gzip

pub data Picture { width: Int, height: Int, rows: List<List<u8>> }

// Edges, in pixels from the top left.
pub data Area { left: Int, top: Int, right: Int, bottom: Int }

pub data Color { red: Int, green: Int, blue: Int }

// Takes the one kind of PNG that a canvas writes, which has four bytes for each pixel.
pub fn Picture.from_png(png: [u8]) -> Picture {
  expect png[1..4] == "PNG".bytes and png[24..29] == [8, 6, 0, 0, 0]
  var packed = List<u8>(), at = 8
  while png.be32(at) is some(size) {
    if png[at + 4..at + 8] == "IDAT".bytes { packed.extend(png[at + 8..at + 8 + size]) }
    at += 12 + size
  }

  width = Int(png.be32(16) else panic("a PNG has a header"))
  var rows = List<List<u8>>(), above = List.filled(4 * width, u8(0))
  for filtered in gzip.decompress(packed, format: :zlib).chunks(1 + 4 * width) {
    above = unfiltered(filtered[0], filtered[1..], above)
    rows.push(above)
  }

  Picture { width, height: rows.size, rows }
}

// A PNG keeps each byte as its difference from a guess, which is made from its neighbors.
fn unfiltered(method: u8, differences: [u8], above: [u8]) -> List<u8> {
  var row: List<u8> = copy differences
  for at in 0..row.size {
    (left, corner) = if at < 4 { (0, 0) } else { (Int(row[at - 4]), Int(above[at - 4])) }
    up = Int(above[at])
    guess = match method {
      0 => 0
      1 => left
      2 => up
      3 => (left + up) / 2
      else => [left, up, corner].min_by(it => (left + up - corner - it).abs()) else panic("three")
    }

    row[at] = u8.wrap(guess + row[at])
  }

  row
}

pub fn Picture.color_at(self, x: Int, y: Int) -> Color {
  pixel = @rows[y][4 * x..]
  Color { red: pixel[0], green: pixel[1], blue: pixel[2] }
}

// The smallest area that has every pixel in which the two differ.
pub fn Picture.changes_from(self, other: Picture) -> Area? {
  var found: Area? = none
  for y, row in @rows {
    if row == other.rows[y] { continue }
    for at, byte in row {
      if byte == other.rows[y][at] { continue }
      x = at / 4
      so_far = found else Area { left: x, top: y, right: x, bottom: y }
      found = Area { ..so_far, left: min(so_far.left, x), right: max(so_far.right, x), bottom: y }
    }
  }

  found
}

pub fn Picture.count_in(self, area: Area, is_wanted: fn(Color) -> Bool) -> Int {
  var count = 0
  for y in area.top..area.bottom {
    for x in area.left..area.right {
      if is_wanted(@color_at(x, y)) { count += 1 }
    }
  }

  count
}
