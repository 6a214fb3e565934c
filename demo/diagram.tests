import ./aquarium
import ../mirrorscope { Viewer }

// The right mirror is late, so that nothing is the same for both eyes.
fn pause_at(time: Int) -> Pause {
  var viewer = Viewer.new(aquarium.shifts)
  viewer.knock(:right, 400)
  viewer.start(aquarium.sprites_at(10))
  viewer.step(time)
  viewer.look()
}

// Reads a column of the diagram from the level of the pictures' top, at every `scale`th row.
fn read_down(pixels: [u8], x: Int, scale: Int) -> List<u8> {
  List.filled_by(height, y => pixels[(picture_top + scale * y) * diagram_width + x])
}

test "each eye's picture and its two columns read back from the diagram" {
  pause = pause_at(15_004)
  pixels = draw(pause, "")
  for (left, eye) in [(14, pause.left), (554, pause.right)] {
    for x in 0..width {
      expect read_down(pixels, left + x, 1)[..] == eye.picture.column(x)
    }

    expect read_down(pixels, left + last_offset, 2) == eye.last?.lights
    expect read_down(pixels, left + next_offset, 2)
      == (eye.next?.lights else List.filled(height, paper))
  }

  expect pause.left.next?.lights is not none and pause.right.next?.lights is none
}

test "the beam meets the track where the mirror points, and picks out a column that's in the picture" {
  (time, spot, pointers) = each((0, 393, 0), (10_000, 19, 0), (15_005, 206, 2))
  pixels = draw(pause_at(time), "")
  expect pixels[track_top * diagram_width + spot] == beam

  above_picture = pixels[(picture_top - 5) * diagram_width + 14..][..width]
  expect above_picture.count(color => color == beam) == pointers
  expect pointers == 0 or above_picture[192] == beam
}
