// A simulated mirror and its sensor. This is the truth that the controller never gets to see.

import math { tau }
import ./screen { X, width }
import ./timing { Reading, frame_period, gate }

// How a mirror swings. `reach` is the columns from the middle to where it turns, and `period` is
// the microseconds that it takes to go there and back on both sides.
pub data Swing { reach: Reach = 300, period: Period = frame_period }

// These go far past what the viewer can follow, and keep every time within the sensor's 32 bits.
pub type Reach = Int where 0 <= it <= 1_000_000_000
pub type Period = Int where 1 <= it <= 1_000_000_000

// How late a mirror is for the beat. A whole frame late is on time again.
pub type Lag = Int where -frame_period / 2 <= it < frame_period / 2

pub data Mirror { swing: Swing = Swing {}, lag: Lag = 0, is_sensor_covered: Bool = false }

// Returns what the sensor reports in this frame, which is nothing if the mirror misses the gates.
pub fn Mirror.sense(self) -> Reading? {
  if @is_sensor_covered or @swing.reach <= gate { return none }

  // The time from a gate to the turn beyond it, which is under a quarter of the period.
  turns = (F64(gate) / F64(@swing.reach)).acos() / tau
  overshoot = (turns * F64(@swing.period)).round().to_int(0, @swing.period)
    else panic("an arc cosine is less than a turn")
  Reading {
    out: i32(@lag - overshoot),
    back: i32(@lag + overshoot),
    across: i32(@lag + @swing.period / 2 - overshoot),
  }
}

// Returns the column where the eye sees a flash, or none if that's outside the picture.
pub fn Mirror.column_at(self, time: i32) -> X? { try @aim(time).to_int(0, width - 1) }

// Returns the column that the mirror points at, even if that's outside the picture.
pub fn Mirror.points_at(self, time: i32) -> Int {
  @aim(time).to_int() else panic("a cosine is at most 1")
}

fn Mirror.aim(self, time: i32) -> F64 {
  angle = tau * F64(Int(time) - @lag) / F64(@swing.period)
  position = F64(@swing.reach) * angle.cos()
  (position + F64(width / 2)).floor()
}

// Makes the mirror later by some microseconds, or earlier if they're negative.
pub fn Mirror.knock(edit self, delay: Int) {
  claim @is_knocked_from(old self, delay)

  half = frame_period / 2
  @lag = (@lag + delay.floor_mod(frame_period) + half) % frame_period - half
}

// Moves on to the next frame. A mirror that's too slow or too quick slips against the beat, and its
// drive then pulls it halfway back.
pub fn Mirror.advance(edit self) {
  claim @is_a_frame_after(old self)

  @knock(@swing.period - frame_period)
  @lag /= 2
}

// No knock can leave a mirror off the beat for good. `frames` is one mirror, frame by frame, while
// it's left alone.
pub proof fn a_mirror_on_pace_finds_the_beat(frames: [Mirror], n: Int) {
  require 0 <= n < frames.size, 19_600 <= frames[0].swing.period <= 20_401
  require every at in 1..frames.size { frames[at].is_a_frame_after(frames[at - 1]) }

  claim frames[n].swing == frames[0].swing
  claim frames[n].lag.abs() <= worst_lag(n)
  claim if n >= 7 or frames[0].lag.abs() <= 500 { frames[n].lag.abs() <= 500 }

  if n > 0 { a_mirror_on_pace_finds_the_beat(frames, n - 1) }
}

// Each is the one before, plus the most that a mirror on pace can slip, halved.
spec fn worst_lag(frames: Int) -> Int {
  [10_000, 5200, 2800, 1600, 1000, 700, 550].get(frames) else 500
}

// The delay has been added to the lag that it had, and nothing else has changed.
pub spec fn Mirror.is_knocked_from(self, before: Mirror, delay: Int) -> Bool {
  self == Mirror { ..before, lag: @lag } and @lag == from_nearest_beat(before.lag + delay)
}

// It has slipped by its period's error and then halved its lag, and nothing else has changed.
pub spec fn Mirror.is_a_frame_after(self, before: Mirror) -> Bool {
  slipped = from_nearest_beat(before.lag + before.swing.period - 20_000)
  self == Mirror { ..before, lag: @lag } and @lag == slipped / 2
}

spec fn from_nearest_beat(time: Int) -> Int {
  claim -10_000 <= result < 10_000 and (time - result) % 20_000 == 0

  (time + 10_000).floor_mod(20_000) - 10_000
}
