// What the tests in this folder share. It uses the package only as a caller can.

import ../mirrorscope {
  Art, Eye, Fault, Faults, Frame, Microseconds, Picture, Progress, Sprite, Status, Swing, Viewer,
}

// The scene of README.md's examples, and a viewer that has its shifts.
pub fn scene() -> List<Sprite> {
  [
    Sprite { art: Art.parse("fff"), x: 4, y: 0, depth: 0 },
    Sprite { art: Art.parse("123456789ab"), x: 0, y: 0, depth: 1 },
  ]
}

pub fn new_viewer() -> Viewer { Viewer.new([4, 0]) }

// A new viewer's first frame.
pub fn shown(sprites: [Sprite], shifts: [Int] = [4, 0]) -> Frame {
  var viewer = Viewer.new(shifts)
  viewer.show(sprites)
}

pub fn usual_frame() -> Frame { shown(scene()) }

// A new viewer that's this far into a slow frame of the scene.
pub fn paused_at(time: Microseconds) -> Viewer {
  var viewer = new_viewer()
  viewer.start(scene())
  viewer.step(time)
  viewer
}

// Shows the scene in some whole frames, and returns their statuses. It expects both eyes to see
// something in the frames that are lit, and neither to in the others.
pub fn watch(edit viewer: Viewer, frames: Int) -> Text {
  var words = List<Text>()
  for _ in 0..frames {
    frame = viewer.show(scene())
    for seen in [frame.left, frame.right] { expect seen.is_black() == (frame.status is not :lit) }
    words.push(match frame.status {
      :lit => "lit"
      :lost(_) => "lost"
      :relocking => "relocking"
    })
  }

  words.join(" ")
}

// The status of a frame in which only this eye's mirror has a fault.
pub fn lost_by(eye: Eye, fault: Fault) -> Status {
  match eye {
    :left => :lost(Faults { left: fault, right: none })
    :right => :lost(Faults { left: none, right: fault })
  }
}

// At a pause, the eye has a black picture and no columns.
pub fn is_dark(eye: Progress) -> Bool {
  eye.picture.is_black() and eye.last is none and eye.next is none
}

// The first `count` shades of a picture's top row, as hex digits.
pub fn top_row(seen: Picture, count: Int) -> Text {
  seen.to_rows()[..count].map(shade => shade.hex(1)).join("")
}

// The left eye's top row, and then the right eye's.
pub fn top_rows(frame: Frame, count: Int) -> Text {
  "{top_row(frame.left, count)} {top_row(frame.right, count)}"
}

// The x, y and shade of each pixel that isn't black, a column at a time.
pub fn lit_pixels(seen: Picture) -> List<(Int, Int, u8)> {
  var pixels = List<(Int, Int, u8)>()
  for x in 0..384 {
    for y, shade in seen.column(x) {
      if shade != 0 { pixels.push((x, y, shade)) }
    }
  }

  pixels
}

// Something to do to a mirror. Each test chooses the ranges that its numbers are drawn from.
pub type Upset<Reach, Period, Delay> = swing(Reach, Period) | knock(Delay) | cover(Bool)

pub fn upset<R: IntRange, P: IntRange, D: IntRange>(
  edit viewer: Viewer,
  eye: Eye,
  change: Upset<R, P, D>,
) {
  match change {
    :swing(reach, period) => {
      viewer.set_swing(eye, Swing { reach: reach.value(), period: period.value() })
    }
    :knock(delay) => viewer.knock(eye, delay.value())
    :cover(is_covered) => viewer.set_sensor_covered(eye, is_covered)
  }
}

// Generic code needs this to read a number from any `Int where …`.
pub trait IntRange { value(self) -> Int }

pub Int is IntRange {
  fn value(self) -> Int { self }
}
