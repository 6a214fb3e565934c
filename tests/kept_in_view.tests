// Sprites that are marked to be kept in view.

import ../mirrorscope { Art, Frame, Sprite, Viewer }
import ../parts/model { pattern }
import ./helpers { lit_pixels, shown, top_row, top_rows }

fn marked(art: Art, x: Int, y: Int, depth: Int) -> Sprite {
  Sprite { art: art.kept_in_view(), x, y, depth }
}

fn unmarked(art: Art, x: Int, y: Int, depth: Int) -> Sprite { Sprite { art, x, y, depth } }

// Expects both pictures to be those of the same art, unmarked, at `to`, and returns them.
fn expect_slide(art: Art, shift: Int, from: (Int, Int), to: (Int, Int)) -> Frame {
  frame = shown([marked(art, from.0, from.1, 0)], [shift])
  expect frame == shown([unmarked(art, to.0, to.1, 0)], [shift])
  frame
}

// How many columns have any light in them, for the left eye and the right.
fn lit_columns(frame: Frame) -> (Int, Int) {
  var left = 0, right = 0
  for x in 0..384 {
    left += Int(frame.left.column(x).any(shade => shade != 0))
    right += Int(frame.right.column(x).any(shade => shade != 0))
  }

  (left, right)
}

// A marked sprite slides just far enough to be whole in both eyes, if there's room.

test "a marked sprite slides in, where an unmarked one is cut off" {
  expect top_rows(shown([marked(Art.parse("123"), -2, 0, 1)]), 4) == "1230 1230"
  expect top_rows(shown([unmarked(Art.parse("123"), -2, 0, 1)]), 4) == "3000 3000"
}

test "clear pixels count toward a marked sprite's size" {
  expect top_rows(shown([marked(Art.parse("..7"), -2, 0, 1)]), 4) == "0070 0070"
}

test "a marked sprite slides into a corner from any distance" {
  (most, least) = (Int.max_value(), Int.min_value())
  (x, y, column, row) = each((383, 223, 382, 222), (most, most, 382, 222), (least, least, 0, 0))
  frame = shown([marked(Art.parse("12\n34"), x, y, 1)])
  expect lit_pixels(each(frame.left, frame.right))
    == [(column, row, 1), (column, row + 1, 3), (column + 1, row, 2), (column + 1, row + 1, 4)]
}

test "marked art that only just has room slides until it's whole" {
  _ = expect_slide(pattern(384, 2), 0, (50, 0), (0, 0))
  _ = expect_slide(pattern(380, 2), each(4, -4), each((50, -1), (1000, 0)), (2, 0))
}

test "a marked sprite that's already whole doesn't move" {
  _ = expect_slide(Art.parse("1\n2\n3"), 4, (100, 50), (100, 50))
}

test "marked art with no pixels shows nothing" {
  expect shown([marked(pattern(each(0, 3), 0), each(-9, 999), each(-9, 999), 0)]) == shown([])
}

// Its two copies slide together, so they stay its depth's shift apart.

test "a marked sprite keeps its shift as it slides down" {
  frame = shown([marked(Art.parse("1\n2\n3"), 100, -10, 0)])
  expect lit_pixels(frame.left) == [(102, 0, 1), (102, 1, 2), (102, 2, 3)]
  expect lit_pixels(frame.right) == [(98, 0, 1), (98, 1, 2), (98, 2, 3)]
}

test "both copies slide in from the left edge, even if only one eye would lose part of the art" {
  label = [marked(Art.parse("123"), each(1, 0, -50), 0, 0)]
  expect top_rows(shown(label, [4]), 8) == "00001230 12300000"
  expect top_rows(shown(label, [-5]), 8) == "12300000 00000123"
}

test "both copies slide in from the right edge, and stay a shift apart" {
  (shift, in_left, in_right) = each((4, 383, 379), (5, 383, 378), (-5, 378, 383))
  frame = shown([marked(Art.parse("7"), each(382, 900), 0, 0)], [shift])
  expect lit_pixels(frame.left) == [(in_left, 0, 7)]
  expect lit_pixels(frame.right) == [(in_right, 0, 7)]
}

// If its copies can't both be whole, as with a wide caption, it shows all the columns that it can.

test "a wide caption slides in from the right until it shows all the columns that it can" {
  frame = expect_slide(pattern(381, 2), 4, (each(50, 1000, Int.max_value()), 0), (2, 0))
  expect lit_columns(frame) == (380, 381)
}

test "a wide caption slides in from the left until it shows all the columns that it can" {
  frame = expect_slide(pattern(381, 2), 4, (each(-1000, Int.min_value()), 0), (1, 0))
  expect lit_columns(frame) == (381, 380)
}

test "marked art as wide as the picture only slides if that shows more of it" {
  art = pattern(384, 2)
  for x in -2..=2 { _ = expect_slide(art, 4, (x, 0), (x, 0)) }
  expect lit_columns(shown([marked(art, 0, 0, 0)], [4])) == (382, 382)
  _ = expect_slide(art, 4, each((3, 0), (50, -9)), (2, 0))
}

test "the shift's sign decides which eye sees all of a wide caption" {
  (shift, columns) = each((40, (344, 350)), (-40, (350, 344)))
  expect lit_columns(expect_slide(pattern(350, 2), shift, (100, 0), (20, 0))) == columns
}

test "a wide caption with an odd shift slides in from either side" {
  (from, to) = each((900, 2), (-900, -1))
  _ = expect_slide(pattern(382, 2), each(5, -5), (from, 0), (to, 0))
}

test "narrow marked art slides at the largest shift that lets the eyes share a column" {
  frame = expect_slide(Art.parse("123"), 383, (1000, 0), (191, 0))
  expect top_row(frame.left, 384).ends_with("0001") and top_row(frame.right, 4) == "1230"
}

// Each direction is decided separately.

test "a wide caption slides sideways and down at once" {
  _ = expect_slide(pattern(381, 2), each(4, -4), (50, -1), (2, 0))
}

test "marked art that's wider than the picture only slides up or down" {
  (x, shift) = each((-1, 0), (50, 4))
  _ = expect_slide(pattern(385, 2), shift, (x, -1), (x, 0))
}

test "marked art that's higher than the picture only slides sideways" {
  _ = expect_slide(pattern(2, 225), 0, (-5, -1), (0, -1))
  _ = expect_slide(pattern(381, 225), 4, (1000, -1), (2, -1))
}

test "marked art only slides up or down if its shift is 384 either way" {
  _ = expect_slide(Art.parse("123"), each(384, -384), (200, -3), (200, 0))
}

test "a shift that's wider than the picture leaves the copy that can be seen in its column" {
  (x, shift) = each((200, 384), (1 << 62, Int.max_value()), (1 << 62, Int.min_value()))
  frame = expect_slide(Art.parse("7"), shift, (x, -3), (x, 0))
  expect frame.left.is_black() != frame.right.is_black()
}

// Marking a sprite changes nothing but where it is.

fn covered_label() -> List<Sprite> {
  [unmarked(Art.parse("ff"), 4, 0, 0), marked(Art.parse("123456789"), -20, 0, 1)]
}

test "a marked sprite slides behind a nearer one, and pushes nothing aside" {
  expect top_rows(shown(covered_label()), 10) == "123456ff90 12ff567890"
}

test "marked sprites that slide to the same corner cover each other by depth" {
  frame = shown([marked(Art.parse("123"), -50, 0, 0), marked(Art.parse("abcdef"), -9, -9, 1)])
  expect top_rows(frame, 8) == "abcd1230 123def00"
}

test "at one depth, a marked sprite keeps its place in the list" {
  (label, other) = (marked(Art.parse("123"), -9, 0, 1), unmarked(Art.parse("f"), 1, 0, 1))
  expect top_rows(shown([label, other]), 4) == "1f30 1f30"
  expect top_rows(shown([other, label]), 4) == "1230 1230"
}

test "a marked sprite can be taken apart by its four fields, and put together again" {
  Sprite { art, x, y, depth } = marked(Art.parse("123"), -9, 0, 1)
  expect top_rows(shown([Sprite { art, x: x + 1, y, depth }]), 4) == "1230 1230"
}

// Slow frames show it as whole ones do.

test "a slow frame shows a marked sprite as a whole one does" {
  var viewer = Viewer.new([4, 0])
  viewer.start(covered_label())
  viewer.step(12_838)
  pause = viewer.look()
  expect top_row(pause.left.picture, 10) == "1234000000"
  expect top_row(pause.right.picture, 10) == "12ff000000"
  expect viewer.finish() == shown(covered_label())
}

test "a slow frame shows a wide caption as a whole one does" {
  art = pattern(381, 2)
  var viewer = Viewer.new([4])
  viewer.start([marked(art, 1000, 0, 0)])
  viewer.step(12_838)
  pause = viewer.look()
  expect lit_pixels(pause.right.picture)
    == lit_pixels(shown([unmarked(pattern(4, 2), 0, 0, 1)]).right)
  expect pause.left.picture.is_black()
  expect viewer.finish() == shown([unmarked(art, 2, 0, 0)], [4])
}
