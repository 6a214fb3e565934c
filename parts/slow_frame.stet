// A frame that has a clock of its own, and can be stopped at any microsecond.

import ./cells { Shared }
import ./layout { Layout }
import ./mirror { Mirror }
import ./pause { Pause }
import ./picture { Picture }
import ./scanner { Scanner }
import ./screen { Eye }
import ./sweep { Sweep }
import ./sync { Fault, Faults, Lock, Status, fault_in }
import ./timing { Microseconds, Reading, Time, frame_period }

// The sweeps are in the order of `Eye.all`. The columns that they flash stay in the viewer's
// scanners, which are passed in with its mirrors.
pub type SlowFrame {
  pub readonly scene: Layout<Shared>,
  pub readonly time: Time,
  pub readonly status: Status,
  pub readonly sweeps: [Sweep; 2],
}
  // Both eyes can flash, or else neither can and both are black.
  claim every sweep in @sweeps {
    if @status is :lit {
      sweep.times is not none
    } else {
      sweep.times is none and sweep.seen.is_black()
    }
  }

// `status` is what the lock made of the readings.
pub fn SlowFrame.start(
  take scene: Layout<Shared>,
  status: Status,
  left: Reading?,
  right: Reading?,
  edit scanners: [Scanner; 2],
) -> SlowFrame {
  proved require if status is :lit { fault_in(left) is none and fault_in(right) is none }

  var sweeps = [Sweep.dark(), Sweep.dark()]
  if status is :lit {
    sweeps[0].begin(left, scene, edit scanners[0])
    sweeps[1].begin(right, scene, edit scanners[1])
  }

  SlowFrame { scene, time: 0, status, sweeps }
}

pub fn SlowFrame.step(
  edit self,
  duration: Microseconds,
  edit scanners: [Scanner; 2],
  mirrors: [Mirror; 2],
) {
  proved require @is_held_by(scanners)
  claim never uses Layout.paint except [Sweep.run_until]

  @time += min(duration, frame_period - @time)
  @sweeps[0].run_until(@time, @scene, edit scanners[0], mirrors[0])
  @sweeps[1].run_until(@time, @scene, edit scanners[1], mirrors[1])
}

// Judges a mirror that has just been upset, by its new reading.
pub fn SlowFrame.judge(edit self, eye: Eye, reading: Reading?, edit lock: Lock) {
  if @status is :lost(_) { return }

  var fault: Fault? = fault_in(reading)
  if fault is none and @status is :lit {
    edit sweep = @sweeps[Int(eye)]
    sweep.follow(reading)
    if sweep.is_too_late(@time) { fault = :too_fast }
  }

  if fault is none { return }
  @status = lock.lose(match eye {
    :left => Faults { left: fault, right: none }
    :right => Faults { left: none, right: fault }
  })

  @sweeps[0].go_dark()
  @sweeps[1].go_dark()
}

pub fn SlowFrame.look(self, scanners: [Scanner; 2], mirrors: [Mirror; 2]) -> Pause {
  Pause {
    time: @time,
    status: @status,
    left: @sweeps[0].progress(@time, scanners[0], mirrors[0]),
    right: @sweeps[1].progress(@time, scanners[1], mirrors[1]),
  }
}

// Makes every flash that's left, and returns the left picture, the right one and the status.
pub fn SlowFrame.finish(
  take self,
  edit scanners: [Scanner; 2],
  mirrors: [Mirror; 2],
) -> (Picture, Picture, Status) {
  proved require @is_held_by(scanners)
  claim never uses Layout.paint except [Sweep.run_until]

  @sweeps[0].run_until(Int.max_value(), @scene, edit scanners[0], mirrors[0])
  @sweeps[1].run_until(Int.max_value(), @scene, edit scanners[1], mirrors[1])
  (@sweeps[0].seen, @sweeps[1].seen, @status)
}

// Each scanner's two columns are the one that flashed last and the one that's next.
pub spec fn SlowFrame.is_held_by(self, scanners: [Scanner; 2]) -> Bool {
  @sweeps[0].is_held_by(scanners[0], @scene) and @sweeps[1].is_held_by(scanners[1], @scene)
}
