// How the two eyes' pictures give a sprite its depth.

import ../mirrorscope { Art, Sprite, Swing, Viewer, Y, height }
import ./helpers { lit_pixels }

type SmallShift = Int where -60 <= it <= 60
type InnerX = Int where 30 <= it <= 350

test "a sprite is on the same rows in both eyes, one shift apart, though the mirrors differ" (
  x: InnerX,
  y: Y,
  shift: SmallShift,
) {
  var viewer = Viewer.new([0, shift])
  viewer.set_swing(:left, Swing { reach: 230, period: 20_333 })
  viewer.set_swing(:right, Swing { reach: 380, period: 19_700 })
  viewer.knock(:right, -450)
  frame = viewer.show([Sprite { art: Art.parse("f.f\n.ff"), x, y, depth: 1 }])

  in_right = lit_pixels(frame.right)
  expect in_right.size == if y == height - 1 { 2 } else { 4 }
  expect in_right[0].1 == y and in_right.all(pixel => pixel.2 == 15)
  expect lit_pixels(frame.left)
    == in_right.map(((across, down, shade)) => (across + shift, down, shade))
}

test "each eye sees a different side of what's behind a near sprite" {
  var viewer = Viewer.new([2, 0])
  frame = viewer.show([
    Sprite { art: Art.parse("fff"), x: 1, depth: 0 },
    Sprite { art: Art.parse("12345"), x: 0, depth: 1 },
  ])

  expect frame.status == :lit
  expect frame.left.to_rows()[..6] == [1, 2, 15, 15, 15, 0]
  expect frame.right.to_rows()[..6] == [15, 15, 15, 4, 5, 0]
}
