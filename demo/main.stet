// Films an aquarium through the viewer, while one mirror drifts and the other gets knocked. It
// saves three GIFs of that in the current folder, and a fourth of two frames in slow motion.

import io
import ./aquarium
import ./diagram { diagram_height, diagram_width }
import ./gif { Color, Gif }
import ./slow_film
import ../mirrorscope { Frame, Picture, Status, Swing, Viewer, height, width }

const knock_frame = 130

// A pixel holds the left eye's shade and the right eye's, which are shown as red and cyan.
const red_and_cyan: List<Color> =
  List.filled_by(256, n => [u8(n / 16 * 17), u8(n % 16 * 17), u8(n % 16 * 17)])

// Only the first 16 are used.
const amber: List<Color> =
  List.filled_by(256, n => [u8(n % 16 * 17), u8(n % 16 * 12), u8(n % 16 * 4)])

fn overlaid(frame: Frame) -> List<u8> {
  var pixels = frame.right.to_rows()
  for at, shade in frame.left.to_rows() { pixels[at] += shade * 16 }
  pixels
}

fn side_by_side(frame: Frame) -> List<u8> {
  left = frame.left.to_rows()
  right = frame.right.to_rows()
  var pixels = List<u8>()
  for y in 0..height {
    pixels.extend(left[y * width..][..width])
    pixels.extend(right[y * width..][..width])
  }

  pixels
}

fn describe(status: Status) -> Text {
  match status {
    :lit => "both eyes are lit"
    :relocking => "both mirrors are back in step, and the lights are waiting"
    :lost(faults) => {
      left = faults.left?.name else "fine"
      right = faults.right?.name else "fine"
      "both eyes are dark (left mirror: {left}, right mirror: {right})"
    }
  }
}

fn slow_motion() -> Gif {
  var slow = Gif.new(diagram_width, diagram_height, diagram.palette(amber))
  for shot in slow_film.shots() {
    slow.add(diagram.draw(shot.pause, shot.caption), shot.centiseconds)
  }

  slow
}

fn main() {
  var viewer = Viewer.new(aquarium.shifts), last_status: Status? = none
  var glasses = Gif.new(width, height, red_and_cyan), pair = Gif.new(2 * width, height, amber)
  var wiggle = Gif.new(width, height, amber)

  for n in 0..aquarium.frames {
    // The flash table makes up for this, so it never shows.
    viewer.set_swing(:left, Swing { reach: 260 + n / 2, period: 20_000 + n })
    if n == knock_frame { viewer.knock(:right, 9000) }

    frame = viewer.show(aquarium.sprites_at(n))
    if last_status != frame.status { Console.print("frame {n}: {describe(frame.status)}") }
    last_status = frame.status

    glasses.add(overlaid(frame), 2)
    pair.add(side_by_side(frame), 2)
    if n == 10 {
      wiggle.add(frame.left.to_rows(), 15)
      wiggle.add(frame.right.to_rows(), 15)
    }
  }

  io.save("glasses.gif", glasses.finish())
  io.save("pair.gif", pair.finish())
  io.save("wiggle.gif", wiggle.finish())
  io.save("slow.gif", slow_motion().finish())
  Console.print("Saved glasses.gif, pair.gif, wiggle.gif and slow.gif.")
}
