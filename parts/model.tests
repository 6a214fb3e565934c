// A plain version of the pictures, written from the spec's words, and scenes to compare it on.

import random
import ./art { Art }
import ./layout { Sprite }
import ./screen { Eye }

// Returns a whole picture, as 384 columns of 224 shades. Each pixel keeps the nearest sprite so
// far, so nothing is sorted or indexed.
pub fn plain_picture(sprites: [Sprite], shifts: [Int], eye: Eye) -> List<u8> {
  var shades = List.filled(384 * 224, u8(0)), depths = List.filled(384 * 224, Int.max_value())
  for sprite in sprites {
    shift = shifts[sprite.depth]
    (corner_x, corner_y) = plain_corner(sprite, shift)
    in_right_eye = i128(corner_x) - shift.floor_div(2)
    left = if eye is :left { in_right_eye + shift } else { in_right_eye }
    for across in 0..sprite.art.width {
      for down in 0..sprite.art.height {
        shade = sprite.art.get(across, down) else continue
        x = left + across
        y = i128(corner_y) + down
        if not (0 <= x < 384 and 0 <= y < 224) { continue }
        at = Int(x * 224 + y)
        if sprite.depth <= depths[at] { (shades[at], depths[at]) = (shade, sprite.depth) }
      }
    }
  }

  shades
}

// A marked sprite tries every position, and takes the nearest of those that show the most of it.
fn plain_corner(sprite: Sprite, shift: Int) -> (Int, Int) {
  if not sprite.art.is_kept_in_view { return (sprite.x, sprite.y) }
  var columns = List<Int>(), rows = List<Int>()
  if sprite.art.width <= 384 and -384 < shift < 384 {
    columns = best_columns(sprite.art.width, shift)
  }

  for y in 0..=224 {
    if y + sprite.art.height <= 224 { rows.push(y) }
  }

  (nearest(columns, sprite.x) else sprite.x, nearest(rows, sprite.y) else sprite.y)
}

// Each x at which the two eyes together see the most columns. Outside these, neither sees any.
fn best_columns(art_width: Size, shift: Int) -> List<Int> {
  var best = List<Int>(), most = 0
  for x in -600..=600 {
    in_right_eye = x - shift.floor_div(2)
    var seen = 0
    for edge in [in_right_eye, in_right_eye + shift] {
      for across in 0..art_width { seen += Int(0 <= edge + across < 384) }
    }

    if seen > most { (best, most) = ([], seen) }
    if seen == most { best.push(x) }
  }

  best
}

fn nearest(choices: [Int], wanted: Int) -> Int? {
  choices.min_by(choice => max(i128(choice) - wanted, i128(wanted) - choice))
}

// Odd, even, zero and negative, and not in order.
pub const mixed_shifts: List<Int> = [31, 8, 0, 13, -1, -20]

// Sprites with holes and black pixels, which pile up at the screen's middle and over its edges.
pub fn random_scene(seed: Int, count: Size) -> List<Sprite> {
  var rng = random.new(seed), sprites = List<Sprite>()
  for _ in 0..count {
    salt = rng.below(1000)
    art = Art.draw(rng.below(24), rng.below(70), (x, y) => {
      n = (x * 7 + y * 13 + x * y + salt) % 23
      if n < 16 { u8(n) } else { none }
    })

    x = rng.below(3) * 192 - 40 + rng.below(60)
    y = rng.below(3) * 112 - 72 + rng.below(80)
    sprites.push(Sprite { art, x, y, depth: rng.below(mixed_shifts.size) })
  }

  sprites
}

// Such a scene, with every other sprite marked to be kept in view.
pub fn half_marked_scene(seed: Int, count: Size) -> List<Sprite> {
  var sprites = random_scene(seed, count)
  for at, edit sprite in sprites { sprite.art = sprite.art.kept_in_view(at % 2 == 0) }
  sprites
}

pub fn solid(width: Size, height: Size, shade: u8) -> Art {
  Art.draw(width, height, (_, _) => shade)
}

// Art that has no black, and looks different if it's moved by a pixel.
pub fn pattern(width: Size, height: Size) -> Art {
  Art.draw(width, height, (x, y) => u8(1 + (x + 4 * y) % 15))
}
