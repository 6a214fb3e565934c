// Why a layout paints what rules.stet says that an eye should see. It goes in three links:
// - `shade_seen` is `layered`, because the order is from far to near.
// - `layered` is `topmost`, because each placed sprite reads its own art.
// - `topmost` is what's painted, because a column's set only leaves out sprites that miss it.

part of layout

// The order has every sprite once, and each covers all that come before it.
spec fn is_far_to_near(sprites: [Sprite], order: [Int]) -> Bool {
  order.size == sprites.size
    and (every at in order { 0 <= at < sprites.size })
    and (every at in 0..sprites.size { order.has(at) })
    and every later in 0..order.size {
      every earlier in 0..later { covers(sprites, order[later], order[earlier]) }
    }
}

// The shade at (x, y) once the first `count` sprites in an order have been laid over each other.
spec fn layered(
  sprites: [Sprite],
  shifts: [Int],
  order: [Int],
  count: Int,
  eye: Eye,
  x: Int,
  y: Int,
) -> u8 {
  if count <= 0 { return 0 }
  if order.get(count - 1) is some(at)
      and sprites.get(at) is some(sprite)
      and pixel_seen(sprite, shifts, eye, x, y) is some(shade) {
    return shade
  }

  layered(sprites, shifts, order, count - 1, eye, x, y)
}

proof fn last_is_frontmost(
  sprites: [Sprite],
  shifts: [Int],
  order: [Int],
  count: Int,
  eye: Eye,
  x: Int,
  y: Int,
) {
  require is_far_to_near(sprites, order), 0 <= count <= order.size
  require every n in count..order.size { pixel_seen(sprites[order[n]], shifts, eye, x, y) is none }
  claim layered(sprites, shifts, order, count, eye, x, y) == shade_seen(sprites, shifts, eye, x, y)

  if count == 0 {
    // Every sprite is in the order, so every one has been passed over.
    prove every at in 0..sprites.size {
      order.has(at) and pixel_seen(sprites[at], shifts, eye, x, y) is none
    }

    // No sprite has a pixel here.
    black_where_no_sprite_is(sprites, shifts, eye, x, y)
  } else if pixel_seen(sprites[order[count - 1]], shifts, eye, x, y) is none {
    last_is_frontmost(sprites, shifts, order, count - 1, eye, x, y)
  } else {
    near = order[count - 1]

    // Any other sprite is earlier in the order, and so is covered, or has been passed over.
    prove every at in 0..sprites.size {
      order.has(at)
        and (at == near
          or covers(sprites, near, at)
          or pixel_seen(sprites[at], shifts, eye, x, y) is none)
    }

    // This is the last sprite in the order that has a pixel here.
    nearer_covers_farther(sprites, shifts, eye, x, y, near)
  }
}

spec fn Placed.crosses(self, eye: Eye, x: Int) -> Bool {
  @spans[Int(eye)].first <= x < @spans[Int(eye)].end
}

// What the painter puts at (x, y) for this sprite, if anything.
spec fn Placed.pixel(self, eye: Eye, x: Int, y: Int) -> u8? {
  if not (@crosses(eye, x) and @top <= y < @top + @blocks * block_rows) { return none }
  cell = @cells.bytes().get(@origins[Int(eye)] + x * @stride + (y - @top)) else clear
  if cell == clear { none } else { cell }
}

// The origin and span are those of art whose left edge is at `edge`, less its first `skipped` rows.
spec fn is_copy_at(origin: Int, span: Span, art: Art, edge: Int, skipped: Int) -> Bool {
  (every x in 0..width { (span.first <= x < span.end) == (0 <= x - edge < art.width) })
    and (span.end == 0 or origin == cell_index(-edge, skipped, art.height))
}

// A block may run past the art's last row, but only into the clear cells below it.
proof fn reads_its_art<C: Cells>(
  placed: Placed<C>,
  art: Art,
  eye: Eye,
  edge: Int,
  first_row: Int,
  x: X,
  y: Y,
) {
  require placed.cells.bytes() == art.cells.value, placed.stride == art.height + block_rows
  require is_copy_at(
    placed.origins[Int(eye)],
    placed.spans[Int(eye)],
    art,
    edge,
    placed.top - first_row,
  )
  require placed.top == max(first_row, 0)
  require 0
    <= placed.top + placed.blocks * block_rows - min(first_row + art.height, height)
    < block_rows
  claim placed.pixel(eye, x, y) == art.pixel(x - edge, y - first_row)

  if placed.crosses(eye, x) {
    prove placed.origins[Int(eye)] + x * placed.stride + (y - placed.top)
      == cell_index(x - edge, y - first_row, art.height)
  }
}

spec fn Span.has_end_at(self, x: Int) -> Bool { (x == @first) != (x == @end) }

// Each column's set has the positions of the sprites that cross it, and nothing else.
spec fn is_index_of<C: Cells>(crossing: ColumnSets, placed: [Placed<C>]) -> Bool {
  placed.size <= 64 * crossing.words and every eye: Eye {
    every x in 0..width {
      every n: Int {
        crossing.has(eye, x, n) == (0 <= n < placed.size and placed[n].crosses(eye, x))
      }
    }
  }
}

// The shade at (x, y) once the first `count` sprites have been painted in order.
spec fn topmost<C: Cells>(placed: [Placed<C>], count: Int, eye: Eye, x: Int, y: Int) -> u8 {
  if count <= 0 { return 0 }
  if count <= placed.size and placed[count - 1].pixel(eye, x, y) is some(shade) { return shade }
  topmost(placed, count - 1, eye, x, y)
}

spec fn is_painted<C: Cells>(
  lights: [u8],
  placed: [Placed<C>],
  count: Int,
  eye: Eye,
  x: Int,
) -> Bool {
  every y in 0..height { lights.get(y) == topmost(placed, count, eye, x, y) }
}

proof fn misses_change_nothing<C: Cells>(
  placed: [Placed<C>],
  from: Int,
  to: Int,
  eye: Eye,
  x: Int,
) {
  require 0 <= from <= to
  require every n in from..to { n >= placed.size or not placed[n].crosses(eye, x) }
  claim every y in 0..height {
    topmost(placed, to, eye, x, y) == topmost(placed, from, eye, x, y)
  }

  decreases to - from

  if from < to { misses_change_nothing(placed, from, to - 1, eye, x) }
}

proof fn later_ones_dont_count<C: Cells>(earlier: [Placed<C>], placed: [Placed<C>], count: Int) {
  require 0 <= count <= earlier.size <= placed.size
  require every n in 0..count { identical(placed[n], earlier[n]) }
  claim every eye: Eye {
    every x in 0..width {
      every y in 0..height {
        topmost(placed, count, eye, x, y) == topmost(earlier, count, eye, x, y)
      }
    }
  }

  if count > 0 { later_ones_dont_count(earlier, placed, count - 1) }
}
