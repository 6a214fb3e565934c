// Draws a pause for a visitor: a caption, the clock, and each eye's picture, mirror and columns.

import ./canvas { Canvas, fits }
import ./gif { Color }
import ../mirrorscope { Eye, Pause, Progress, Status, height, width }

pub const diagram_width = 1080
pub const diagram_height = 644

// The first 16 colors of the palette are the lights' shades, and these come after them.
const paper: u8 = 16
const gray: u8 = 17
const white: u8 = 18
const beam: u8 = 19
const alarm: u8 = 20

pub fn palette(shades: [Color]) -> List<Color> {
  var colors = copy shades
  colors[paper] = [28, 34, 48]
  colors[gray] = [120, 132, 152]
  colors[white] = [240, 240, 240]
  colors[beam] = [70, 220, 255]
  colors[alarm] = [255, 100, 100]
  colors
}

const margin = 14
const picture_top = 150

// The two columns stand to the right of their picture, with each light this wide and 2 pixels tall.
const light_width = 46
const last_offset = 400
const next_offset = 462

// The mirror's whole swing is drawn below the picture, as a track at 5/8 of the picture's scale.
const track_top = 446
const pivot_top = 570

pub fn draw(pause: Pause, caption: Str) -> List<u8> {
  require caption.lines().size <= 2
    and caption.lines().all(line => fits(line, diagram_width - margin))

  var canvas = Canvas.new(diagram_width, diagram_height, paper)
  for n, line in caption.lines() { canvas.write(margin, 12 + 22 * n, line, white) }

  canvas.write(margin, 68, "Time: {pause.time.with_commas()} of 20,000 microseconds", gray)
  canvas.write(
    panel_left(:right),
    68,
    describe(pause.status),
    if pause.status is :lit { gray } else { alarm },
  )
  span = diagram_width - 2 * margin
  canvas.fill(margin, 90, span, 8, 0)
  canvas.fill(margin, 90, span * pause.time / 20_000, 8, white)

  draw_eye(edit canvas, :left, pause.left)
  draw_eye(edit canvas, :right, pause.right)
  canvas.pixels
}

fn describe(status: Status) -> Str {
  match status {
    :lit => "Both mirrors are in step"
    :lost(_) => "Out of step: both eyes are dark"
    :relocking => "Back in step: the lights are waiting"
  }
}

fn panel_left(eye: Eye) -> Int { margin + Int(eye) * diagram_width / 2 }

fn draw_eye(edit canvas: Canvas, eye: Eye, progress: Progress) {
  left = panel_left(eye)
  canvas.write(left, 114, "{eye.name} eye: {progress.flashed} of {width} flashed", white)
  for x in 0..width {
    for y, shade in progress.picture.column(x) {
      canvas.fill(left + x, picture_top + y, 1, 1, shade)
    }
  }

  draw_mirror(edit canvas, left, progress.mirror_at)

  draw_holder(edit canvas, left + last_offset, "Last", progress.last?.number)
  if progress.last is some(last) { draw_lights(edit canvas, left + last_offset, last.lights) }

  draw_holder(edit canvas, left + next_offset, "Next", progress.next?.number)
  if progress.next is some(next) {
    if next.lights is some(lights) {
      draw_lights(edit canvas, left + next_offset, lights)
    } else {
      for n, letter in "Being built".char_list() {
        canvas.write(left + next_offset + 18, picture_top + 100 + 22 * n, "{letter}", beam)
      }
    }
  }
}

fn track_x(left: Int, column: Int) -> Int { left + width / 2 + (column - width / 2) * 5 / 8 }

fn draw_mirror(edit canvas: Canvas, left: Int, column: Int) {
  // Lines join the picture's corners to its part of the track.
  below = picture_top + height + 2
  canvas.line((left, below), (track_x(left, 0), track_top), gray)
  canvas.line((left + width - 2, below), (track_x(left, width) - 2, track_top), gray)
  canvas.fill(left, track_top + 2, width, 2, gray)
  canvas.fill(track_x(left, 0), track_top, track_x(left, width) - track_x(left, 0), 6, white)

  // In the picture, the beam goes on to its column. It stops short of the pixels, to hide none.
  (pivot, spot) = (left + width / 2, track_x(left, column))
  canvas.line((pivot, pivot_top), (spot, track_top), beam)
  canvas.fill(spot - 3, track_top - 1, 8, 8, beam)
  if 0 <= column < width {
    canvas.line((spot, track_top), (left + column, below), beam)
    canvas.fill(left + column, picture_top - 12, 2, 10, beam)
  }

  // A mirror turns half as far as its beam.
  tilt = (spot - pivot) / 11
  for layer in 0..3 {
    canvas.line(
      (pivot - 32, pivot_top + layer - tilt),
      (pivot + 32, pivot_top + layer + tilt),
      white,
    )
  }

  canvas.write(left + 24, 606, "Mirror points at column {column}", beam)
}

// An empty place for a column, with its title above and its number below.
fn draw_holder(edit canvas: Canvas, left: Int, title: Str, number: Int?) {
  canvas.write(left, 114, title, white)
  canvas.write(left + 5, 134, "column", gray, scale: 1)
  canvas.fill(left - 1, picture_top - 1, light_width + 2, 2 * height + 2, gray)
  canvas.fill(left, picture_top, light_width, 2 * height, paper)
  canvas.write(left, 606, if number is some(n) { "{n}" } else { "-" }, white)
}

fn draw_lights(edit canvas: Canvas, left: Int, lights: [u8]) {
  for y, shade in lights {
    canvas.fill(left, picture_top + 2 * y, light_width, 2, shade)
  }
}
