// Works out where each eye sees each sprite, and paints any one column on demand.

import masks
import ./art { Art, block_rows, cell_index, clear, column_start, column_stride }
import ./cells { Cells }
import ./column_sets { ColumnSets }
import ./rules {
  black_where_no_sprite_is, corner_seen, covers, edge_seen, nearer_covers_farther, pixel_seen,
  shade_seen,
}
import ./screen { Eye, X, Y, height, width }

part layout_proof

// Art whose top left corner is at (x, y) before its depth shifts it. Depth 0 is the nearest. To
// have it slide in from the edges, give it `art.kept_in_view()`.
pub data Sprite { art: Art, x: Int = 0, y: Int = 0, depth: Int = 0 }

// The sprite at this position in the list has a depth that no shift was assigned to.
pub data UnknownDepth { sprite: Int, depth: Int }

UnknownDepth is Shown {
  fn text(self) -> Text { "sprite {@sprite} is at depth {@depth}, which has no shift" }
}

// The shade of each light from the top down, and then room for a block that hangs over the bottom.
pub type Column = [u8; height + block_rows]

// The columns first..end of one eye, which may be none.
type Span { first: u16 = 0, end: u16 = 0 } where first < width and first <= end <= width

// A sprite that at least one eye can see. The eyes share everything but its origin and its span.
type Placed<C: Cells> {
  // In an eye's column x, its visible pixels begin at cells[origins[eye] + x * stride].
  cells: C,
  origins: [Int; 2],
  stride: Size,
  spans: [Span; 2],

  // Its first visible row, and the blocks of rows that it takes from there.
  top: u8,
  blocks: u8,
}
  // Its blocks stay within the lights and within its cells.
  claim @top + @blocks * block_rows <= height + block_rows and @stride <= @cells.bytes().size
  claim every eye in 0..2 {
    every x in Int(@spans[eye].first)..Int(@spans[eye].end) {
      0 <= @origins[eye] + x * @stride <= @cells.bytes().size - @blocks * block_rows
    }
  }

// One frame's sprites, indexed by column. It borrows or shares their pixels, and holds none of its
// own.
pub type Layout<C: Cells> {
  // In the order that they're painted, which is from far to near.
  placed: List<Placed<C>>,

  // The placed sprites that cross each column, so that painting spends no time on the others.
  crossing: ColumnSets,
}
  claim is_index_of(@crossing, @placed)

// `shifts` has the shift for each depth.
pub fn Layout.new(sprites: [Sprite], shifts: [Int]) -> Layout<C> fails UnknownDepth {
  from sprites

  // No column is painted ahead of its sweep.
  claim never uses Placed.paint

  claim fails == sprites.any(sprite => not (0 <= sprite.depth < shifts.size))
  claim if succeeds { result.is_layout_of(sprites, shifts) }

  if sprites.find_where(sprite => not (0 <= sprite.depth < shifts.size)) is some(at) {
    fail UnknownDepth { sprite: at, depth: sprites[at].depth }
  }

  placed = place_all<C>(sprites, shifts)
  crossing = crossing_sets(placed)
  Layout { placed, crossing }
}

// Returns the sprites that can be seen, from far to near.
fn place_all<C: Cells>(sprites: [Sprite], shifts: [Int]) -> List<Placed<C>> {
  from sprites
  proved require every sprite in sprites { 0 <= sprite.depth < shifts.size }
  claim every eye: Eye {
    every x in 0..width {
      every y in 0..height {
        topmost(result, result.size, eye, x, y) == shade_seen(sprites, shifts, eye, x, y)
      }
    }
  }

  order = far_to_near(sprites)
  var placed = List<Placed<C>>()
  for done, at in order {
    invariant every eye: Eye {
      every x in 0..width {
        every y in 0..height {
          topmost(placed, placed.size, eye, x, y)
            == layered(sprites, shifts, order, done, eye, x, y)
        }
      }
    }

    if place<C>(sprites[at], shifts) is some(seen) {
      spec earlier = placed
      placed.push(seen)
      proof later_ones_dont_count(earlier, placed, earlier.size)
    }
  }

  prove every eye: Eye {
    every x in 0..width {
      every y in 0..height {
        layered(sprites, shifts, order, order.size, eye, x, y)
          == shade_seen(sprites, shifts, eye, x, y)
      }
    }
  } by {
    last_is_frontmost(sprites, shifts, order, order.size, eye, x, y)
  }

  placed
}

// Returns none if neither eye can see the sprite.
inline fn place<C: Cells>(sprite: Sprite, shifts: [Int]) -> Placed<C>? {
  from sprite
  claim every eye: Eye {
    every x in 0..width {
      every y in 0..height {
        pixel_seen(sprite, shifts, eye, x, y)
          == if result is some(seen) { seen.pixel(eye, x, y) } else { none }
      }
    }
  }

  shift = shifts[sprite.depth]
  (across, down) = corner(sprite, shift)
  (top, bottom) = try visible_span(down, sprite.art.height, height)
  (left_origin, left_span) = place_copy(sprite.art, left_edge(across, shift, :left), top - down)
  (right_origin, right_span) = place_copy(sprite.art, left_edge(across, shift, :right), top - down)
  if left_span.end == 0 and right_span.end == 0 { return none }
  placed = Placed {
    cells: C.of(sprite.art),
    origins: [left_origin, right_origin],
    stride: column_stride(sprite.art.height),
    spans: [left_span, right_span],
    top: u8(top),
    blocks: u8(bottom - top).ceil_div(block_rows),
  }

  prove every eye: Eye {
    every x in 0..width {
      every y in 0..height {
        pixel_seen(sprite, shifts, eye, x, y) == placed.pixel(eye, x, y)
      }
    }
  } by {
    reads_its_art(placed, sprite.art, eye, edge_seen(across, shift, eye), down, x, y)
  }

  placed
}

// Returns a sprite's x and y after any slide. The eyes share them, so its copies stay a shift
// apart.
inline fn corner(sprite: Sprite, shift: Int) -> (Int, Int) {
  claim result.0 == corner_seen(sprite, shift).0 and result.1 == corner_seen(sprite, shift).1

  if not sprite.art.is_kept_in_view { return (sprite.x, sprite.y) }
  (slid_x(sprite.x, sprite.art.width, shift), slid_y(sprite.y, sprite.art.height))
}

// Returns the position nearest to x that has the most of both copies in the picture. It's x itself
// if the art is wider than the picture, or the copies are too far apart to share a column.
fn slid_x(x: Int, art_width: Size, shift: Int) -> Int {
  // Art with no width fits at a shift of 384 or -384 too. Nobody can see that it slides, but
  // slide_rules.stet has all art slide that has room.
  widest_shift = if art_width == 0 { width } else { width - 1 }
  if art_width > width or not (-widest_shift <= shift <= widest_shift) { return x }

  // The positions at which the first copy touches the left side, and the last touches the right.
  // Between them both are whole, or else one gains just what the other loses.
  (left, right) = (eye_offset(shift, :left), eye_offset(shift, :right))
  at_left_side = -min(left, right)
  at_right_side = width - art_width - max(left, right)
  x.clamp(min(at_left_side, at_right_side), max(at_left_side, at_right_side))
}

// Returns the position nearest to y that has all the art's rows in the picture, or y if none does.
fn slid_y(y: Int, art_height: Size) -> Int {
  if art_height > height { y } else { y.clamp(0, height - art_height) }
}

// Returns one eye's origin and span, for art whose first `skipped` rows are above the picture.
inline fn place_copy(art: Art, edge: i128, skipped: Int) -> (Int, Span) {
  claim is_copy_at(result.0, result.1, art, edge, skipped)

  (first, end) = visible_span(edge, art.width, width) else return (0, Span {})
  origin = column_start(-Int(edge), art.height) + skipped
  (origin, Span { first: u16(first), end: u16(end) })
}

fn crossing_sets<C: Cells>(placed: [Placed<C>]) -> ColumnSets {
  claim is_index_of(result, placed)

  // Only the bits at a span's ends are flipped here, and `fill_spans` sets those between them.
  var crossing = ColumnSets.empty(placed.size)
  for at, sprite in placed {
    invariant every eye: Eye {
      every x in 0..width {
        every n: Int {
          crossing.has(eye, x, n) == (0 <= n < at and placed[n].spans[Int(eye)].has_end_at(x))
        }
      }
    }

    flip_ends(edit crossing, :left, sprite.spans[0], at)
    flip_ends(edit crossing, :right, sprite.spans[1], at)
  }

  crossing.fill_spans()
  prove every x in 0..width {
    every eye: Eye {
      every n: Int {
        crossing.has(eye, x, n) == (0 <= n < placed.size and placed[n].crosses(eye, x))
      }
    }
  }

  crossing
}

inline fn flip_ends(edit crossing: ColumnSets, eye: Eye, span: Span, at: Size) {
  proved require at < 64 * crossing.words

  crossing.flip(eye, span.first, at)
  if span.end < width { crossing.flip(eye, span.end, at) }
}

// Replaces `lights` with column x of an eye's picture.
pub simd fn Layout.paint(self, eye: Eye, x: X, edit lights: Column) {
  claim every y in 0..height { lights[y] == @shade_at(eye, x, y) }

  lights.fill(0)
  for word, bits in @crossing.words_of(eye, x) {
    // The sprites before this word's have all been painted, or else miss this column.
    invariant is_painted(lights, @placed, word * 64, eye, x)

    var remaining = bits
    spec var from = 0
    while remaining != 0 {
      invariant 0 <= from <= 64
      invariant every bit in 0..64 {
        has_bit(remaining, bit) == (bit >= from and has_bit(bits, bit))
      }

      invariant is_painted(lights, @placed, word * 64 + from, eye, x)

      bit = masks.first_set_bit(remaining)
      remaining = masks.clear_first_set_bit(remaining)
      prove every n in word * 64 + from..word * 64 + bit {
        not has_bit(bits, n - word * 64) and not @crossing.has(eye, x, n)
      }

      proof misses_change_nothing(@placed, word * 64 + from, word * 64 + bit, eye, x)
      prove @crossing.has(eye, x, word * 64 + bit)
      @placed[word * 64 + bit].paint(eye, x, edit lights)
      spec from = bit + 1
    }

    proof misses_change_nothing(@placed, word * 64 + from, word * 64 + 64, eye, x)
  }

  proof misses_change_nothing(@placed, @placed.size, @crossing.words * 64, eye, x)
}

inline fn Placed.paint(self, eye: Eye, x: X, edit lights: Column) {
  proved require @crosses(eye, x)
  claim every y in 0..height { lights[y] == (@pixel(eye, x, y) else (old lights)[y]) }

  first_cell = @origins[Int(eye)] + x * @stride
  for block in 0..Int(@blocks) {
    // The rows above this block have been painted, and the rest are as they were.
    invariant every y in 0..height {
      lights[y]
        == if y < @top + block * block_rows {
          @pixel(eye, x, y) else (old lights)[y]
        } else {
          (old lights)[y]
        }
    }

    cells = @cells.bytes()[first_cell + block * block_rows..][..block_rows]
    overlay(edit lights[Int(@top) + block * block_rows..][..block_rows], cells)
  }
}

inline fn overlay(edit under: [u8], cells: [u8]) {
  claim every k in 0..under.size {
    under[k] == if k >= block_rows or cells[k] == clear { (old under)[k] } else { cells[k] }
  }

  for k in 0..block_rows {
    under[k] = if cells[k] == clear { under[k] } else { cells[k] }
  }
}

pub spec fn Layout.shade_at(self, eye: Eye, x: Int, y: Int) -> u8 {
  topmost(@placed, @placed.size, eye, x, y)
}

// For both eyes, it has just the shades that rules.stet gives for these sprites.
pub spec fn Layout.is_layout_of(self, sprites: [Sprite], shifts: [Int]) -> Bool {
  every eye: Eye {
    every x in 0..width {
      every y in 0..height {
        @shade_at(eye, x, y) == shade_seen(sprites, shifts, eye, x, y)
      }
    }
  }
}

// The column where an eye sees a sprite's left edge. It's an i128 so that no position or shift can
// overflow.
fn left_edge(x: Int, shift: Int, eye: Eye) -> i128 {
  claim result == edge_seen(x, shift, eye)

  i128(x) + eye_offset(shift, eye)
}

// How far right of a sprite's x an eye sees it. A positive shift moves the left eye's copy to the
// right, which makes the eyes cross, as they do for something near.
fn eye_offset(shift: Int, eye: Eye) -> Int {
  half = shift >> 1
  match eye {
    :left => shift - half
    :right => -half
  }
}

pub proof fn copies_are_one_shift_apart(x: Int, shift: Int) {
  claim left_edge(x, shift, :left) - left_edge(x, shift, :right) == shift

  // They're centered on x, and the left eye takes an odd column.
  claim 0 <= left_edge(x, shift, :left) + left_edge(x, shift, :right) - 2 * x <= 1
}

// Returns the part of start..start + size that's within 0..limit, or none if that's empty.
inline fn visible_span(start: i128, size: Size, limit: Size) -> (Size, Size)? {
  // What's left after this fits in an Int, whose arithmetic is quicker.
  if not (-size < start < limit) { return none }
  first = max(Int(start), 0)
  end = min(Int(start) + size, limit)
  if first < end { (first, end) } else { none }
}

// Returns the sprites' positions in the list. The sort is stable, so at one depth a later sprite
// is painted over an earlier one.
fn far_to_near(sprites: [Sprite]) -> List<Int> {
  proved require every sprite in sprites { sprite.depth >= 0 }
  claim is_far_to_near(sprites, result)

  var order = List.filled_by(sprites.size, at => at)
  order.sort_by_int(at => -sprites[at].depth)
  order
}
