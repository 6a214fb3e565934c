// When to flash each column, worked out from a mirror's sensor alone.

import math { pi }
import ./screen { width }
import ./sync { fault_in }
import ./timing { Reading, frame_period, mark }

// The time of each column's flash, from left to right.
pub type FlashTable = [i32; width]

// The mirror moves as a sine, so evenly spaced flashes would stretch the middle of the picture and
// squeeze its sides. This inverts the sine that the reading describes, so that each flash comes as
// the mirror passes the middle of its column.
pub fn flash_table(reading: Reading) -> FlashTable {
  proved require fault_in(reading) is none

  time_per_radian = F64(reading.half_period()) / pi
  overshoot = F64(reading.back - reading.out) / 2.0
  reach = F64(mark) / (overshoot / time_per_radian).cos()

  // Three quarters of a swing after its turn, the mirror is in the middle and moving right.
  middle = F64(reading.lag()) + 1.5 * F64(reading.half_period())

  // The swing is symmetric, so one arc sine serves a column on each side.
  var times = [i32(0); width]
  for step in 0..width / 2 {
    offset = ((F64(step) + 0.5) / reach).asin() * time_per_radian
    times[width / 2 + step] = nearest_tick(middle + offset)
    times[width / 2 - 1 - step] = nearest_tick(middle - offset)
  }

  times
}

fn nearest_tick(time: F64) -> i32 {
  i32((time + 0.5).to_int(0, 2 * frame_period) else panic("a mirror in step sweeps near its frame"))
}
