// Decides from the two sensors whether the lights may flash. There's one answer for both eyes.

import ./timing { Reading, frame_period, max_lag, max_period_error, min_crossing }

// Why a mirror is out of step. If several apply, it's the first of these.
pub type Fault =
  // The sensor is covered, or the mirror doesn't swing as far as its gates.
  | no_signal
  // The mirror's period is too far from the frame's.
  | off_pace
  // It's too early or too late.
  | off_beat
  // It swings so wide that it would reach a column before that had been built.
  | too_fast

// Each mirror's fault, if it has one.
pub data Faults { left: Fault?, right: Fault? }

// Both eyes are dark unless this is `:lit`. While it's `:relocking`, the mirrors are in step, but
// haven't been for long enough.
pub type Status = lit | lost(Faults) | relocking

// The good frames that stay dark after a bad one, so that a mirror on the edge of losing step
// doesn't make the picture flicker.
pub const relock_frames = 2

pub type Lock { pub readonly frames_to_wait: Int = 0 } where 0 <= frames_to_wait <= relock_frames

pub fn Lock.new() -> Lock { Lock {} }

pub fn fault_in(reading: Reading?) -> Fault? {
  seen = reading else return :no_signal
  if (2 * seen.half_period() - frame_period).abs() > max_period_error { return :off_pace }
  if seen.lag().abs() > max_lag { return :off_beat }
  if seen.crossing() < min_crossing { return :too_fast }
  none
}

// Takes one frame's readings.
pub fn Lock.update(edit self, left: Reading?, right: Reading?) -> Status {
  spec are_in_step = fault_in(left) is none and fault_in(right) is none

  claim (result is :lit) == (are_in_step and old @frames_to_wait == 0)
  claim (result is :lost(_)) == not are_in_step
  claim @frames_to_wait == if are_in_step { max(old @frames_to_wait - 1, 0) } else { relock_frames }

  faults = Faults { left: fault_in(left), right: fault_in(right) }
  if faults.left is not none or faults.right is not none { return @lose(faults) }
  if @frames_to_wait == 0 { return :lit }
  @frames_to_wait -= 1
  :relocking
}

// Loses the present frame, and starts the wait to relock over again.
pub fn Lock.lose(edit self, faults: Faults) -> Status {
  @frames_to_wait = relock_frames
  :lost(faults)
}
