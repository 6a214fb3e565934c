// Tries every reach and period that could be in step, which is too many for an ordinary test. A lag
// only moves all the times along, so each swing gets just one, and they take turns.

import ../parts/flash_table { flash_table }
import ../parts/mirror { Mirror, Swing }
import ../parts/sync { fault_in }

// Returns what's wrong with the way that the controller treats this mirror.
fn problem_with(mirror: Mirror) -> Text? {
  reading = mirror.sense() else return "the sensor is silent"
  if fault_in(reading) is some(fault) {
    return if fault is :too_fast and mirror.swing.reach > 385 { none } else { "it's {fault.name}" }
  }

  if mirror.swing.reach > 405 { return "it isn't too fast" }
  times = flash_table(reading)
  for x, time in times {
    if mirror.column_at(time) != x { return "flash {x} misses its column" }
    if x > 0 and time - times[x - 1] < 8 { return "there's no time to build column {x}" }
  }

  none
}

fn main() -> u8 {
  for reach in 225..=420 {
    for period in 19_600..=20_401 {
      lag = (reach * 802 + period) % 1001 - 500
      if problem_with(Mirror { swing: Swing { reach, period }, lag }) is some(problem) {
        Log.line("reach {reach}, period {period}, lag {lag}: {problem}")
        return 1
      }
    }
  }

  0
}
