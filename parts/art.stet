// The pixels of a sprite, stored the way that the lights use them: a column at a time.

import ./screen { Shade }

// Art is painted this many rows at a time, which fills one vector register.
pub const block_rows = 32

// The cell for a pixel that lets what's behind it show. No shade has this value.
pub const clear: u8 = 0xff

// A rectangle of pixels, each of which is a shade or clear. Copies share their pixels.
//
// There's a block of clear cells after every column. So a block that runs past the art's last row
// can be read whole, and the painter never has to clip one.
pub type Art {
  pub readonly width: Size,
  pub readonly height: Size,
  internal readonly cells: Frozen<List<u8>>,

  // The mark of a sprite that has this art. It's here because a new field on Sprite would break the
  // programs that take one apart, whose patterns name every field.
  pub readonly is_kept_in_view: Bool = false,
}
  claim @cells.size == cell_index(@width, 0, @height)
  claim every cell in @cells.value { cell <= 15 or cell == clear }
  claim every x in 0..@width {
    every y in @height..@height + block_rows { @cell(x, y) == clear }
  }

// Rows and columns count from 0.
pub type ArtError = uneven_row(Int) | bad_pixel(Int, Int)

ArtError is Shown {
  fn text(self) -> Text {
    match self {
      :uneven_row(y) => "row {y} of the art isn't as wide as row 0"
      :bad_pixel(x, y) => "the pixel at ({x}, {y}) isn't a hex digit or a dot"
    }
  }
}

// Asks `pixel` for the shade at each x and y. None is clear. It asks once for each, a column at a
// time from the left, and down each column.
pub fn Art.draw(width: Size, height: Size, pixel: fn(Int, Int) -> Shade?) -> Art {
  claim result.width == width and result.height == height and not result.is_kept_in_view
  claim every x in 0..width {
    every y in 0..height { result.pixel(x, y) == pixel(x, y) }
  }

  var cells = List.filled(column_start(width, height), clear)
  for x in 0..width {
    invariant every at in cell_index(x, 0, height)..cells.size { cells[at] == clear }
    invariant every done in 0..x {
      every y in 0..height {
        cells[cell_index(done, y, height)] == (pixel(done, y) else clear)
      }
    }

    for y in 0..height {
      invariant every at in cell_index(x, y, height)..cells.size { cells[at] == clear }
      invariant every row in 0..y {
        cells[cell_index(x, row, height)] == (pixel(x, row) else clear)
      }

      // Drawing this column leaves the earlier ones alone.
      invariant every done in 0..x {
        every row in 0..height {
          cells[cell_index(done, row, height)] == (pixel(done, row) else clear)
        }
      }

      if pixel(x, y) is some(shade) { cells[column_start(x, height) + y] = shade }
    }
  }

  Art { width, height, cells: Frozen.of(cells) }
}

// Reads one line for each row. A hex digit is a shade, and a dot is clear.
pub fn Art.parse(text: Str) -> Art fails ArtError {
  claim if succeeds { not result.is_kept_in_view }
  claim if succeeds {
    result.height == text.lines().size and every y, row in text.lines() {
      row.size == result.width and every x, c in row.bytes { result.pixel(x, y) == c.to_digit(16) }
    }
  }

  // It refuses just the texts that aren't a rectangle of pixels, and names a place that's at fault.
  claim if fails ArtError.uneven_row(y) {
    0 <= y < text.lines().size and text.lines()[y].size != text.lines()[0].size
  }

  claim if fails ArtError.bad_pixel(x, y) {
    text.lines().get(y)?.get(x) is some(c) and not is_pixel(c)
  }

  claim if succeeds {
    every row in text.lines() {
      every c in row.bytes { is_pixel(c) }
    }
  }

  rows = text.lines()
  width = rows.first()?.size else 0
  for y, row in rows {
    if row.bytes.find_where(c => c != '.' and c.to_digit(16) is none) is some(x) {
      fail :bad_pixel(x, y)
    }

    if row.size != width { fail :uneven_row(y) }
  }

  Art.draw(width, rows.size, (x, y) => rows[y][x].to_digit(16).map(digit => u8(digit)))
}

spec fn is_pixel(c: u8) -> Bool { c is '.' | '0'..='9' | 'a'..='f' | 'A'..='F' }

// Returns a copy that marks its sprite to be kept in view, or with `false`, one that doesn't.
pub fn Art.kept_in_view(self, is_kept: Bool = true) -> Art {
  claim result.is_kept_in_view == is_kept and result.width == @width and result.height == @height
  claim every x: Int {
    every y: Int { result.pixel(x, y) == @pixel(x, y) }
  }

  Art { ..self, is_kept_in_view: is_kept }
}

// Returns none for a pixel that's clear, or outside the art.
pub fn Art.get(self, x: Int, y: Int) -> Shade? {
  claim result == @pixel(x, y)

  if not (0 <= x < @width and 0 <= y < @height) { return none }
  Shade.of(@cells[column_start(x, @height) + y])
}

// Where column x begins in the cells of art that has this height.
internal fn column_start(x: Int, height: Size) -> Int { x * column_stride(height) }

internal fn column_stride(height: Size) -> Int { height + block_rows }

// What `get` returns, for any x and y, even those that don't fit in an Int.
pub spec fn Art.pixel(self, x: Int, y: Int) -> Shade? {
  if 0 <= x < @width and 0 <= y < @height and @cell(x, y) <= 15 { @cell(x, y) } else { none }
}

internal spec fn Art.cell(self, x: Int, y: Int) -> u8 {
  @cells.get(cell_index(x, y, @height)) else clear
}

internal spec fn cell_index(x: Int, y: Int, height: Int) -> Int { x * (height + block_rows) + y }
