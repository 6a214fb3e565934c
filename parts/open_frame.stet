// A frame that has begun and hasn't finished. It has a clock of its own, and can be stopped at any
// microsecond. A whole frame is one that's finished at once, and a slow one is kept between calls.

import ./cells { Cells }
import ./layout { Layout }
import ./mirror { Mirror }
import ./pause { Pause }
import ./picture { Picture }
import ./scanner { Scanner }
import ./screen { Eye }
import ./sweep { Sweep }
import ./sync { Fault, Faults, Lock, Status, fault_in }
import ./timing { Microseconds, Reading, Time, frame_period }

// The columns that the sweeps flash stay in the viewer's scanners, which are passed in with its
// mirrors, in the order of `Eye.all`.
pub type OpenFrame<C: Cells> {
  pub readonly scene: Layout<C>,
  pub readonly time: Time,
  pub readonly status: Status,

  // These aren't an array, because `finish` could then only copy the pictures out.
  pub readonly left: Sweep,
  pub readonly right: Sweep,
}
  // Both eyes can flash, or else neither can and both are black.
  claim every sweep in [@left, @right] {
    if @status is :lit {
      sweep.times is not none
    } else {
      sweep.times is none and sweep.seen.is_black()
    }
  }

// `status` is what the lock made of the readings.
pub fn OpenFrame.new(
  take scene: Layout<C>,
  status: Status,
  take readings: [Reading?; 2],
  edit scanners: [Scanner; 2],
) -> OpenFrame<C> {
  proved require if status is :lit {
    fault_in(readings[0]) is none and fault_in(readings[1]) is none
  }

  var left = Sweep.dark(), right = Sweep.dark()
  if status is :lit {
    left.begin(readings[0], scene, edit scanners[0])
    right.begin(readings[1], scene, edit scanners[1])
  }

  OpenFrame { scene, time: 0, status, left, right }
}

pub fn OpenFrame.step(
  edit self,
  duration: Microseconds,
  edit scanners: [Scanner; 2],
  mirrors: [Mirror; 2],
) {
  proved require @is_held_by(scanners)
  claim never uses Layout.paint except [Sweep.run_until]

  @time += min(duration, frame_period - @time)
  @left.run_until(@time, @scene, edit scanners[0], mirrors[0])
  @right.run_until(@time, @scene, edit scanners[1], mirrors[1])
}

// Judges a mirror that has just been upset, by its new reading.
pub fn OpenFrame.judge(edit self, eye: Eye, reading: Reading?, edit lock: Lock) {
  if @status is :lost(_) { return }

  var fault: Fault? = fault_in(reading)
  if fault is none and @status is :lit {
    edit sweep = if eye is :left { @left } else { @right }
    sweep.follow(reading)
    if sweep.is_too_late(@time) { fault = :too_fast }
  }

  if fault is none { return }
  @status = lock.lose(match eye {
    :left => Faults { left: fault, right: none }
    :right => Faults { left: none, right: fault }
  })

  @left.go_dark()
  @right.go_dark()
}

pub fn OpenFrame.look(self, scanners: [Scanner; 2], mirrors: [Mirror; 2]) -> Pause {
  Pause {
    time: @time,
    status: @status,
    left: @left.progress(@time, scanners[0], mirrors[0]),
    right: @right.progress(@time, scanners[1], mirrors[1]),
  }
}

// Makes every flash that's left, and returns the left picture, the right one and the status.
pub fn OpenFrame.finish(
  take self,
  edit scanners: [Scanner; 2],
  mirrors: [Mirror; 2],
) -> (Picture, Picture, Status) {
  proved require @is_held_by(scanners)
  claim never uses Layout.paint except [Sweep.run_until]

  @left.run_until(Int.max_value(), @scene, edit scanners[0], mirrors[0])
  @right.run_until(Int.max_value(), @scene, edit scanners[1], mirrors[1])
  (@left.into_picture(), @right.into_picture(), @status)
}

// Each scanner's two columns are the one that flashed last and the one that's next.
pub spec fn OpenFrame.is_held_by(self, scanners: [Scanner; 2]) -> Bool {
  @left.is_held_by(scanners[0], @scene) and @right.is_held_by(scanners[1], @scene)
}

pub spec fn OpenFrame.sweep_of(self, eye: Eye) -> Sweep {
  if eye is :left { @left } else { @right }
}
