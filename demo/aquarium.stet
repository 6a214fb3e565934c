// The demo's scene: a big fish that swims in a circle, in front of the weeds and then behind them.

import math { tau }
import random
import ../mirrorscope { Art, Shade, Sprite, height, width }

// The scene repeats after this many frames.
pub const frames = 200

// Depth 12 is level with the screen. What's nearer stands out of it.
pub const shifts: List<Int> = List.filled_by(23, depth => 12 - depth)

// Each weed's column, height and depth.
const weeds: List<(Int, Size, Int)> = [
  (30, 90, 19),
  (140, 70, 19),
  (330, 100, 19),
  (105, 140, 13),
  (250, 150, 12),
  (276, 110, 11),
  (48, 150, 3),
  (345, 120, 2),
]

const crab = """
  .c.........c.
  cc.f.....f.cc
  .c.9.....9.c.
  .ccbbbbbbbcc.
  ..bbb000bbb..
  .a.bbbbbbb.a.
  a.a.......a.a
  """

pub fn sprites_at(frame: Int) -> List<Sprite> {
  turn = tau * F64(frame) / F64(frames)
  var sprites: List<Sprite> = [Sprite { art: water(), x: -16, depth: 22 }]

  for (depth, y, shade) in [(20, 150, 4), (14, 172, 6), (7, 196, 8)] {
    sprites.push(Sprite { art: dune(height - y, depth, shade), x: -16, y, depth })
  }

  for (x, tall, depth) in weeds {
    art = weed(tall, 2.0 * turn + F64(x), u8(13 - depth / 3))
    sprites.push(Sprite { art, x: x - 16, y: 236 - 3 * depth - tall, depth })
  }

  minnow = fish(22, -1.0, 8.0 * turn, 9)
  for n in 0..9 {
    x = 400 - (n * 37 % 140 + frame * 440 / frames) % 440
    sprites.push(Sprite {
      art: minnow,
      x,
      y: 18 + n * 7 + wave(3, 4.0 * turn + F64(n)),
      depth: 15 + n % 4,
    })
  }

  for n in 0..12 {
    depth = n * 5 % 17
    y = 210 - (n * 53 + frame * 230 / frames) % 230
    x = 20 + n * 31 + wave(3, 5.0 * turn + F64(n))
    sprites.push(Sprite { art: bubble(13 - depth / 2), x, y, depth })
  }

  sprites.push(Sprite { art: doubled(crab), x: 180 + wave(30, turn), y: 200, depth: 6 })

  // The big fish grows as it comes nearer, and is seen end on as it turns.
  depth = 9 - wave(9, turn + tau / 4.0)
  art = fish(104 - 3 * depth, turn.cos(), 8.0 * turn, u8(15 - depth / 5))
  sprites.push(Sprite {
    art,
    x: 192 + wave(125, turn) - art.width / 2,
    y: 105 - art.height / 2 - depth,
    depth,
  })

  sprites
}

fn wave(size: Int, angle: F64) -> Int { (F64(size) * angle.sin()).round().to_int_clamped() }

// Specks give the eyes something to match on a surface that would otherwise be flat.
fn is_speck(x: Int, y: Int, one_in: Int) -> Bool {
  var rng = random.new(x * height + y)
  rng.below(one_in) == 0
}

fn water() -> Art {
  Art.draw(width + 32, height, (x, y) => {
    in_sunbeam = (x + y / 2) % 96 < 34 - y / 5
    u8(1 + Int(in_sunbeam) + 3 * Int(is_speck(x, y, 211)))
  })
}

fn dune(tall: Size, seed: Int, shade: Int) -> Art {
  Art.draw(width + 32, tall, (x, y) => {
    crest = 9 + wave(6, F64(x) / 37.0 + F64(seed)) + wave(3, F64(x * seed) / 190.0)
    if y < crest { none } else { u8(shade + 2 * Int(y == crest) - 2 * Int(is_speck(x, y, 9))) }
  })
}

fn weed(tall: Size, sway: F64, shade: Shade) -> Art {
  Art.draw(32, tall, (x, y) => {
    from_stem = (x - 16 - wave(2 + 7 * (tall - y) / tall, F64(y) / 14.0 + sway)).abs()
    leaf = min(y / 4, 3 + wave(2, F64(y) / 3.0))
    if from_stem > leaf { none } else if from_stem == 0 { shade - 3 } else { shade }
  })
}

fn bubble(size: Size) -> Art {
  Art.draw(size, size, (x, y) => {
    distance = ((2 * x + 1 - size).pow(2) + (2 * y + 1 - size).pow(2)).isqrt()
    if size - 2 <= distance < size {
      if x + y < size { 15 } else { 9 }
    } else {
      none
    }
  })
}

// `heading` is 1 for a fish that faces right, -1 for one that faces left, and 0 for one seen end
// on.
fn fish(length: Size, heading: F64, flap: F64, shade: Shade) -> Art {
  tall = length * 3 / 5
  long = max(length / 6, (F64(length) * heading.abs().sqrt()).to_int_clamped())
  Art.draw(long, tall, (x, y) => {
    // From the tail at -1 to the nose at 1, and from the top at -1 to the bottom at 1.
    along = (2.0 * (F64(x) + 0.5) / F64(long) - 1.0) * if heading < 0.0 { -1.0 } else { 1.0 }
    down = 2.0 * (F64(y) + 0.5) / F64(tall) - 1.0
    from_eye = (along - 0.66).powi(2) * 2.8 + (down + 0.15).powi(2)
    in_body = ((along - 0.25) / 0.75).powi(2) + (down / 0.7).powi(2) < 1.0
    in_stripe = along < 0.45 and (11.0 * along + 3.0 * down * down).sin() > 0.45
    in_tail = (down - 0.3 * flap.sin() * (along + 0.4)).abs() < -1.2 * (along + 0.38)
    in_fin = -1.0 + 1.6 * (along - 0.05).abs() < down < 0.0 and along > -0.15

    if from_eye < 0.008 { return 0 }
    if from_eye < 0.025 { return 15 }
    if in_body {
      return if in_stripe { shade / 2 } else { shade - 1 }
    }

    if in_tail or in_fin { shade - 3 - u8(y % 2) } else { none }
  })
}

// Reads art from text, at twice the size.
fn doubled(text: Str) -> Art {
  small = Art.parse(text) catch e { panic("{e}") }
  Art.draw(2 * small.width, 2 * small.height, (x, y) => small.get(x / 2, y / 2))
}
