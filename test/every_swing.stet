// Tries every reach and period that could be in step, which is too many for an ordinary test. This
// is the condition that `Viewer.show` needs for its claim about the pictures.
//
// `flash_times_follow_the_mirror` proves that trying a swing with no lag, in a new viewer, covers
// all of its lags in every viewer. Each swing gets one other lag as well, and they take turns.

import ../parts/mirror { Mirror, Swing }
import ../parts/screen { Eye }
import ../parts/sync { fault_in }
import ../parts/viewer { Viewer }

// Returns what's wrong with the way that the viewer treats this swing and lag.
fn problem_with(eye: Eye, swing: Swing, lag: Int) -> Text? {
  mirror = Mirror { swing, lag }
  reading = mirror.sense() else return "the sensor is silent"
  if fault_in(reading) is some(fault) {
    return if fault is :too_fast and swing.reach > 387 { none } else { "it's {fault.name}" }
  }

  if swing.reach > 400 { return "it isn't too fast" }
  var viewer = Viewer.new([])
  viewer.set_swing(eye, swing)
  viewer.knock(eye, lag)
  times = viewer.flash_times(eye) else return "it has no table"
  for x, time in times {
    if mirror.column_at(time) != x { return "flash {x} misses its column" }
    if x > 0 and time - times[x - 1] < 8 { return "there's no time to build column {x}" }
  }

  // Any lag that's in step leaves time to build column 0, and the last flash within the frame.
  if times[0] - lag - 500 < 8 or times[383] - lag + 500 > 20_000 { return "it leaves its frame" }
  none
}

// Every reach up to 2,000, and then steps of a thousandth up to the widest.
fn reaches() -> List<Int> {
  var all = List<Int>(), reach = 225
  while reach < 1_000_000_000 {
    all.push(reach)
    reach += max(1, reach / 1000)
  }

  all + [1_000_000_000]
}

fn main() -> u8 {
  for reach in reaches() {
    for period in 19_600..=20_401 {
      other_lag = (reach * 802 + period) % 1001 - 500
      for (eye, lag) in [(Eye.left, 0), (Eye.right, other_lag)] {
        if problem_with(eye, Swing { reach, period }, lag) is some(problem) {
          Log.line("reach {reach}, period {period}, lag {lag}: {problem}")
          return 1
        }
      }
    }
  }

  0
}
