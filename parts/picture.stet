// What an eye retains of one sweep. It belongs to the simulated eye, and the viewer never reads it.

import ./screen { Shade, X, Y, height, width }

// The shades are stored a column at a time, as they arrive.
pub type Picture { shades: List<u8> } where shades.size == width * height

Picture is Equal

pub fn Picture.black() -> Picture {
  claim result.is_black()

  Picture { shades: List.filled(width * height, u8(0)) }
}

pub fn Picture.is_black(self) -> Bool {
  claim result == every x in 0..width {
    every y in 0..height { @shade_at(x, y) == 0 }
  }

  prove every at in 0..@shades.size { @shades[at] == @shade_at(at / height, at % height) }
  @shades.all(shade => shade == 0)
}

pub fn Picture.get(self, x: X, y: Y) -> Shade {
  claim result == @shade_at(x, y)

  @shades[x * height + y]
}

// The shades of one column, from the top down.
pub fn Picture.column(self, x: X) -> [u8] {
  claim result.size == height and every y in 0..height { result[y] == @shade_at(x, y) }

  @shades[x * height..][..height]
}

// Returns all the shades a row at a time, which is the order that image files use.
pub fn Picture.to_rows(self) -> List<u8> {
  claim result.size == width * height
  claim every y in 0..height {
    every x in 0..width { result[y * width + x] == @shade_at(x, y) }
  }

  var rows = List.filled(width * height, u8(0))
  for y in 0..height {
    for x in 0..width { rows[y * width + x] = @shades[x * height + y] }
  }

  rows
}

// Lets a flash fall on column x. If two fall on one column, the eye keeps the brighter shades.
internal fn Picture.expose(edit self, x: X, lights: [u8]) {
  require lights.size == height
  claim every any_x in 0..width {
    every y in 0..height {
      @shade_at(any_x, y)
        == max((old self).shade_at(any_x, y), if any_x == x { lights[y] } else { 0 })
    }
  }

  edit column = @shades[x * height..][..height]
  for y in 0..height { column[y] = max(column[y], lights[y]) }
}

pub spec fn Picture.shade_at(self, x: Int, y: Int) -> u8 { @shades.get(x * height + y) else 0 }
