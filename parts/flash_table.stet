// When to flash each column, worked out from a mirror's sensor alone.

import math { pi }
import ./mirror { Mirror }
import ./screen { width }
import ./sync { fault_in }
import ./timing { Reading, frame_period, gate }

// The time of each column's flash, from left to right.
pub type FlashTable = [i32; width]

// Returns the table for a sensor's reading, or none if its mirror is out of step.
pub fn table_for(reading: Reading?) -> FlashTable? {
  if fault_in(reading) is none { flash_table(try reading) } else { none }
}

// The lag is added last, in whole microseconds, so that it can't change how a time is rounded.
fn flash_table(reading: Reading) -> FlashTable {
  proved require fault_in(reading) is none
  claim every x in 0..width {
    result[x] == times_on_beat(reading.half_period(), reading.back - reading.out)[x] + reading.lag()
  }

  var times = times_on_beat(reading.half_period(), Int(reading.back) - reading.out)
  for edit time in times { time += i32(reading.lag()) }
  times
}

// The table for a mirror that has no lag, and spends `time_outside` beyond each gate.
//
// The mirror moves as a sine, so evenly spaced flashes would stretch the middle of the picture and
// squeeze its sides. This inverts the sine that the reading describes, so that each flash comes as
// the mirror passes the middle of its column.
fn times_on_beat(half_period: Int, time_outside: Int) -> FlashTable {
  claim every time in result { 0 <= time <= 2 * frame_period }

  time_per_radian = F64(half_period) / pi
  overshoot = F64(time_outside) / 2.0
  reach = F64(gate) / (overshoot / time_per_radian).cos()

  // Three quarters of a swing after its turn, the mirror is in the middle and moving right.
  middle = 1.5 * F64(half_period)

  // The swing is symmetric, so one arc sine serves a column on each side.
  var times = [i32(0); width]
  for step in 0..width / 2 {
    offset = ((F64(step) + 0.5) / reach).asin() * time_per_radian
    times[width / 2 + step] = nearest_tick(middle + offset)
    times[width / 2 - 1 - step] = nearest_tick(middle - offset)
  }

  times
}

fn nearest_tick(time: F64) -> i32 {
  i32((time + 0.5).to_int(0, 2 * frame_period) else panic("a mirror in step sweeps near its frame"))
}

// The mirror puts each flash on its own column.
pub spec fn all_land(times: FlashTable, actual: Mirror) -> Bool {
  every x in 0..width { actual.column_at(times[x]) == x }
}

// A lag that's in step changes nothing but when the flashes come. So a test that tries every swing
// with no lag has tried every mirror.
pub proof fn lag_only_delays_the_flashes(late: Mirror, prompt: Mirror) {
  require prompt == Mirror { ..late, lag: 0 }, -500 <= late.lag <= 500

  claim fault_in(late.sense()) == fault_in(prompt.sense())
  claim if late.sense() is some(a) and prompt.sense() is some(b) and fault_in(a) is none {
    if flash_table(a) returns late_times and flash_table(b) returns times {
      every x in 0..width {
        late_times[x] == times[x] + late.lag
          and late.column_at(late_times[x]) == prompt.column_at(times[x])
      }
    }
  }
}
