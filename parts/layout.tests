import ./cells { Borrowed, Shared }
import ./model { half_marked_scene, mixed_shifts, pattern, plain_picture, random_scene, solid }

// Returns the first column that differs from the plain version's.
fn first_difference(sprites: [Sprite], shifts: [Int]) -> (Eye, Int)? {
  layout = Layout<Borrowed>.new(sprites, shifts)
  var lights = [u8(9); height + block_rows]
  for eye in Eye.all {
    expected = plain_picture(sprites, shifts, eye)
    for x in 0..width {
      layout.paint(eye, x, edit lights)
      if lights[..height] != expected[x * height..][..height] { return (eye, x) }
    }
  }

  none
}

fn shade_at(sprites: [Sprite], shifts: [Int], eye: Eye, x: X, y: Int) -> u8 {
  var lights = [u8(0); height + block_rows]
  Layout<Borrowed>.new(sprites, shifts).paint(eye, x, edit lights)
  lights[y]
}

test "the left eye takes the odd column of a shift" {
  dot = [Sprite { art: solid(1, 1, 15), x: 100, y: 40 }]
  expect shade_at(dot, [5], :left, 103, 40) == 15 and shade_at(dot, [5], :right, 98, 40) == 15
  expect shade_at(dot, [-5], :left, 98, 40) == 15 and shade_at(dot, [-5], :right, 103, 40) == 15
}

test "a near sprite covers a far one, except where it's clear" {
  near = Sprite { art: Art.parse("f0."), depth: 0 }
  far = Sprite { art: Art.parse("555"), depth: 1 }
  sprites = each([near, far], [far, near])
  eye = each(Eye.all)
  expect [0, 1, 2].map(x => shade_at(sprites, [0, 0], eye, x, 0)) == [15, 0, 5]
}

test "each of many depths covers the next, in whichever order they're listed" {
  // Column x has the sprites at depths x and x + 1.
  stride = each(1, 7, 299)
  sprites = List.filled_by(300, n => {
    depth = n * stride % 300
    Sprite { art: solid(2, 1, u8(1 + depth % 15)), x: depth - 1, depth }
  })

  shifts = List.filled(300, 0)
  expect shade_at(sprites, shifts, :left, 255, 0) == 1
  expect first_difference(sprites, shifts) is none
}

test "at one depth, the later sprite is on top" {
  sprites = [Sprite { art: solid(1, 1, 9) }, Sprite { art: solid(1, 1, 3) }]
  expect shade_at(sprites, [0], each(Eye.all), 0, 0) == 3
}

test "a depth with no shift is refused, even on a sprite that's out of sight" {
  depth = each(-1, 2, Int.min_value(), Int.max_value())
  sprites = [Sprite { art: solid(1, 1, 9) }, Sprite { art: solid(1, 1, 9), y: -50, depth }]
  expect Layout<Borrowed>.new(sprites, [4, 0]) fails UnknownDepth { sprite: 1, depth }
}

test "generated scenes match the plain version" (seed: Int, count: u8) {
  expect first_difference(random_scene(seed, count % 40), mixed_shifts) is none
}

test "crowds that need several words for a column match the plain version" {
  expect first_difference(random_scene(1, each(0, 64, 65, 600)), mixed_shifts) is none
}

test "any position and shift match the plain version" (x: Int, y: Int, shift: Int) {
  expect first_difference([Sprite { art: Art.parse("12\n34"), x, y }], [shift]) is none
}

test "generated scenes with marks match the plain version" (seed: Int, count: u8) {
  expect first_difference(half_marked_scene(seed, count % 40), mixed_shifts) is none
}

test "a marked sprite with any position and shift matches the plain version" (
  x: Int,
  y: Int,
  shift: Int,
) {
  art = Art.parse("12\n34").kept_in_view()
  expect first_difference([Sprite { art, x, y }], [shift]) is none
}

test "marked art that only just fits, or only just doesn't, matches the plain version" {
  shift = each(0, 3, -3, 380)
  spare = each(-1, 0, 1)
  art = pattern(width - shift.abs() - spare, height - spare)
  (x, y) = each((-7, 300), (300, -7))
  expect first_difference([Sprite { art: art.kept_in_view(), x, y }], [shift]) is none
}

// These go a little past the limits for a slide sideways, and past where anything can be seen.
type Width = Int where 0 <= it <= 386
type Shift = Int where -386 <= it <= 386
type Nearby = Int where -700 <= it <= 700

test "marked art of any width, at any shift, matches the plain version" (
  across: Width,
  shift: Shift,
  x: Nearby,
) {
  art = pattern(across, 1).kept_in_view()
  expect first_difference([Sprite { art, x, y: -1 }], [shift]) is none
}

test "marked art at the limits of width and shift matches the plain version" {
  art = pattern(each(1, 2, 383, 384, 385), 1).kept_in_view()
  shift = each(-384, -383, -1, 1, 383, 384)
  expect first_difference([Sprite { art, x: each(-400, 0, 400) }], [shift]) is none
}

test "a huge shift can bring one copy back from far away" {
  sprites = [Sprite { art: solid(1, 1, 7), x: 1 << 62 }]
  expect shade_at(sprites, [Int.max_value()], :right, 1, 0) == 7
  expect first_difference(sprites, [each(Int.max_value(), Int.min_value())]) is none
}

test "art that's larger than the screen is clipped on every side" {
  art = pattern(420, 300)
  expect first_difference([Sprite { art, x: -17, y: -33 }], [9]) is none
}

test "art is painted whole at every offset from a block of rows" {
  art = pattern(2, each(1, 31, 32, 33))
  sprites =
    List.filled_by(100, n => Sprite { art, x: n * 3, y: if n < 50 { n - 34 } else { n + 126 } })
  expect first_difference(sprites, [0]) is none
}

test "a layout that shares its pixels outlasts the sprites" {
  var sprites = random_scene(3, 40), lights = [u8(0); height + block_rows]
  expected = plain_picture(sprites, mixed_shifts, :left)
  layout = Layout<Shared>.new(sprites, mixed_shifts)
  sprites.clear()
  for x in 0..width {
    layout.paint(:left, x, edit lights)
    expect lights[..height] == expected[x * height..][..height]
  }
}
