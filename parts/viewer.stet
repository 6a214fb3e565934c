// Puts the mirrors, the controller and the eyes together, and runs them a frame at a time.

import ./flash_table { flash_table }
import ./layout { Layout, Sprite, UnknownDepth }
import ./mirror { Mirror, Swing }
import ./picture { Picture }
import ./scanner { Scanner }
import ./screen { Eye, width }
import ./sync { Fault, Lock, Status, fault_in }
import ./timing { Reading }

// What each eye saw in one swing of the mirrors.
pub data Frame { left: Picture, right: Picture, status: Status }

// The mirrors and the scanners are in the order of `Eye.all`.
pub type Viewer { shifts: List<Int>, mirrors: [Mirror; 2], scanners: [Scanner; 2], lock: Lock }

// `shifts` has a number for each depth, nearest first: how many columns further right the left eye
// sees a sprite than the right eye does. The mirrors are already swinging in step.
pub fn Viewer.new(take shifts: List<Int>) -> Viewer {
  Viewer {
    shifts,
    mirrors: [Mirror {}, Mirror {}],
    scanners: [Scanner.new(:left), Scanner.new(:right)],
    lock: Lock.new(),
  }
}

// Runs one frame. Among sprites at one depth, later ones cover earlier ones.
pub fn Viewer.show(edit self, sprites: [Sprite]) -> Frame fails UnknownDepth {
  claim fails == sprites.any(sprite => not (0 <= sprite.depth < @shifts.size))
  claim if fails { identical(self, old self) }

  // Whatever makes the frame dark makes it dark for both eyes.
  claim if succeeds and result.status is not :lit {
    result.left.is_black() and result.right.is_black()
  }

  // These two go by how the mirrors really move, and not by what the sensors make of it.
  claim if succeeds and (is_astray(old @mirrors[0]) or is_astray(old @mirrors[1])) {
    result.status is :lost(_)
  }

  claim if succeeds and result.status is :lost(faults) {
    may_be_blamed(old @mirrors[0], faults.left) and may_be_blamed(old @mirrors[1], faults.right)
  }

  // It's never dark without a reason.
  claim if succeeds and result.status is :lost(faults) {
    faults.left is not none or faults.right is not none
  }

  claim if succeeds and result.status is :relocking { old @lock.frames_to_wait > 0 }

  scene = Layout.new(sprites, @shifts)
  left = @mirrors[0].sense()
  right = @mirrors[1].sense()
  status = @lock.update(left, right)

  var frame = Frame { left: Picture.black(), right: Picture.black(), status }
  if status is :lit {
    sweep(edit @scanners[0], scene, left, @mirrors[0], edit frame.left)
    sweep(edit @scanners[1], scene, right, @mirrors[1], edit frame.right)
  }

  for edit swinging in @mirrors { swinging.advance() }
  frame
}

// The controller times its flashes by the reading, and the mirror decides where they land.
fn sweep(
  edit scanner: Scanner,
  scene: Layout,
  reading: Reading?,
  actual: Mirror,
  edit seen: Picture,
) {
  proved require fault_in(reading) is none

  times = flash_table(reading else panic("a mirror in step has a reading"))
  scanner.sweep(scene, times, (time, lights) => {
    if actual.column_at(time) is some(x) { seen.expose(x, lights) }
  })
}

// Changes how a mirror swings, from the next frame on.
pub fn Viewer.set_swing(edit self, eye: Eye, swing: Swing) { @mirrors[Int(eye)].swing = swing }

// Makes a mirror late by some microseconds, or early if they're negative. It then works its way
// back to the beat.
pub fn Viewer.knock(edit self, eye: Eye, delay: Int) { @mirrors[Int(eye)].knock(delay) }

pub fn Viewer.set_sensor_covered(edit self, eye: Eye, is_covered: Bool) {
  @mirrors[Int(eye)].is_sensor_covered = is_covered
}

// Returns when each column would flash in the next frame, in microseconds from its beat, or none if
// that eye's mirror is out of step.
pub fn Viewer.flash_times(self, eye: Eye) -> [i32; width]? {
  reading = try @mirrors[Int(eye)].sense()
  if fault_in(reading) is none { flash_table(reading) } else { none }
}

// The limits are written out here as README.md gives them, so that a slip in the controller's own
// constants can't change the claims.
spec fn is_hidden(actual: Mirror) -> Bool { actual.is_sensor_covered or actual.swing.reach <= 224 }
spec fn is_off_pace(actual: Mirror) -> Bool { not (19_600 <= actual.swing.period <= 20_401) }
spec fn is_off_beat(actual: Mirror) -> Bool { not (-500 <= actual.lag <= 500) }

spec fn is_astray(actual: Mirror) -> Bool {
  is_hidden(actual) or is_off_pace(actual) or is_off_beat(actual)
}

// Whether a swing is too fast depends on trigonometry, which is left to the tests.
spec fn may_be_blamed(actual: Mirror, fault: Fault?) -> Bool {
  match fault {
    some(:no_signal) => is_hidden(actual)
    some(:off_pace) => is_off_pace(actual)
    some(:off_beat) => is_off_beat(actual)
    some(:too_fast) | none => not is_astray(actual)
  }
}
