// What an eye should see, in SPEC.md's terms. The claims about pictures are stated with these, and
// none of it is built. It shares no code with the painter, so that one slip can't change both.

import ./art { Art }
import ./layout { Sprite }
import ./screen { Eye, Shade, height, width }

part slide_rules

// The shade that an eye should see at (x, y): that of the frontmost sprite there, or else black.
pub spec fn shade_seen(sprites: [Sprite], shifts: [Int], eye: Eye, x: Int, y: Int) -> Shade {
  at = frontmost(sprites, shifts, eye, x, y, sprites.size) else return 0
  pixel_seen(sprites[at], shifts, eye, x, y) else 0
}

// The pixel of one sprite that an eye has at (x, y), if nothing covers it.
pub spec fn pixel_seen(sprite: Sprite, shifts: [Int], eye: Eye, x: Int, y: Int) -> Shade? {
  shift = shifts.get(sprite.depth) else 0
  (across, down) = corner_seen(sprite, shift)
  sprite.art.pixel(x - edge_seen(across, shift, eye), y - down)
}

// A sprite's x and y, once a marked one has slid in. Its two copies slide as one rectangle. If the
// art fits the picture but that rectangle doesn't, it slides until it reaches both sides.
pub spec fn corner_seen(sprite: Sprite, shift: Int) -> (Int, Int) {
  if not sprite.art.is_kept_in_view { return (sprite.x, sprite.y) }
  left = edge_seen(sprite.x, shift, :left)
  right = edge_seen(sprite.x, shift, :right)
  (first, end) = (min(left, right), max(left, right) + sprite.art.width)
  across = if end - first > 384 and sprite.art.width <= 384 and -384 < shift < 384 {
    slide_over(first, end, 384)
  } else {
    slide(first, end, 384)
  }

  down = slide(sprite.y, sprite.y + sprite.art.height, 224)
  (sprite.x + across, sprite.y + down)
}

// How far first..end has to move to be within 0..limit, or 0 if it's too long for that.
spec fn slide(first: Int, end: Int, limit: Int) -> Int {
  if end - first > limit { 0 } else { max(-first, 0) - max(end - limit, 0) }
}

// How far first..end, which is longer than 0..limit, has to move to cover all of it.
spec fn slide_over(first: Int, end: Int, limit: Int) -> Int { max(limit - end, 0) - max(first, 0) }

// The right eye sees a sprite half its shift to the left, and the left eye a whole shift from
// there.
pub spec fn edge_seen(x: Int, shift: Int, eye: Eye) -> Int {
  x - shift.floor_div(2) + if eye is :left { shift } else { 0 }
}

// Whether the sprite at position a in the list covers the one at b, wherever they overlap.
pub spec fn covers(sprites: [Sprite], a: Int, b: Int) -> Bool {
  0 <= a < sprites.size
    and 0 <= b < sprites.size
    and (sprites[a].depth < sprites[b].depth or (sprites[a].depth == sprites[b].depth and a > b))
}

// Among the first `count` sprites, the one with a pixel at (x, y) that covers all the others there.
spec fn frontmost(sprites: [Sprite], shifts: [Int], eye: Eye, x: Int, y: Int, count: Int) -> Int? {
  require 0 <= count <= sprites.size
  claim if result is some(front) {
    0 <= front < count and pixel_seen(sprites[front], shifts, eye, x, y) is not none
  }

  claim every at in 0..count {
    if pixel_seen(sprites[at], shifts, eye, x, y) is not none {
      result is some(front) and (front == at or covers(sprites, front, at))
    }
  }

  if count == 0 { return none }
  last = count - 1
  so_far = frontmost(sprites, shifts, eye, x, y, last)
  if pixel_seen(sprites[last], shifts, eye, x, y) is none { return so_far }
  if so_far is some(front) and covers(sprites, front, last) { front } else { last }
}

// Each pixel of a sprite is on the same row for both eyes, and exactly its depth's shift apart.
pub proof fn same_rows_one_shift_apart(sprite: Sprite, shifts: [Int], x: Int, y: Int) {
  require 0 <= sprite.depth < shifts.size

  claim pixel_seen(sprite, shifts, :left, x + shifts[sprite.depth], y)
    == pixel_seen(sprite, shifts, :right, x, y)
}

// A pixel is seen if every other sprite there is farther, or is at its depth and earlier in the
// list.
pub proof fn nearer_covers_farther(
  sprites: [Sprite],
  shifts: [Int],
  eye: Eye,
  x: Int,
  y: Int,
  near: Int,
) {
  require 0 <= near < sprites.size
  require every at, other in sprites {
    pixel_seen(other, shifts, eye, x, y) is none
      or other.depth > sprites[near].depth
      or (other.depth == sprites[near].depth and at <= near)
  }

  claim if pixel_seen(sprites[near], shifts, eye, x, y) is some(shade) {
    shade_seen(sprites, shifts, eye, x, y) == shade
  }
}

pub proof fn black_where_no_sprite_is(sprites: [Sprite], shifts: [Int], eye: Eye, x: Int, y: Int) {
  require every sprite in sprites { pixel_seen(sprite, shifts, eye, x, y) is none }

  claim shade_seen(sprites, shifts, eye, x, y) == 0
}
