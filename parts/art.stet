// The pixels of a sprite, stored the way that the lights use them: a column at a time.

import ./screen { Shade }

// Art is painted this many rows at a time, which fills one vector register.
pub const block_rows = 32

// The cell for a pixel that lets what's behind it show. No shade has this value.
pub const clear: u8 = 0xff

// A rectangle of pixels, each of which is a shade or clear. Copies share their pixels.
//
// There's a block of clear cells after every column. So a block that runs past the art's last row
// can be read whole, and the painter never has to clip one.
pub type Art {
  pub readonly width: Size,
  pub readonly height: Size,
  internal cells: Frozen<List<u8>>,
}

// Rows and columns count from 0.
pub type ArtError = uneven_row(Int) | bad_pixel(Int, Int)

ArtError is Shown {
  fn text(self) -> Text {
    match self {
      :uneven_row(y) => "row {y} of the art isn't as wide as row 0"
      :bad_pixel(x, y) => "the pixel at ({x}, {y}) isn't a hex digit or a dot"
    }
  }
}

// Asks `pixel` for the shade at each x and y. None is clear.
pub fn Art.draw(width: Size, height: Size, pixel: fn(Int, Int) -> Shade?) -> Art {
  var cells = List.filled(column_start(width, height), clear)
  for x in 0..width {
    for y in 0..height {
      if pixel(x, y) is some(shade) { cells[column_start(x, height) + y] = shade }
    }
  }

  Art { width, height, cells: Frozen.of(cells) }
}

// Reads one line for each row. A hex digit is a shade, and a dot is clear.
pub fn Art.parse(text: Str) -> Art fails ArtError {
  rows = text.lines()
  width = rows.first()?.size else 0
  for y, row in rows {
    if row.bytes.find_where(c => c != '.' and c.to_digit(16) is none) is some(x) {
      fail :bad_pixel(x, y)
    }

    if row.size != width { fail :uneven_row(y) }
  }

  Art.draw(width, rows.size, (x, y) => rows[y][x].to_digit(16).map(digit => u8(digit)))
}

// Returns none for a pixel that's clear, or outside the art.
pub fn Art.get(self, x: Int, y: Int) -> Shade? {
  if not (0 <= x < @width and 0 <= y < @height) { return none }
  Shade.of(@cells[column_start(x, @height) + y])
}

// Where column x begins in the cells of art that has this height.
internal fn column_start(x: Int, height: Size) -> Int { x * column_stride(height) }

internal fn column_stride(height: Size) -> Int { height + block_rows }
