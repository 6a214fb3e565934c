import ./mirror { Mirror, Swing }
import ./timing { build_time, max_lag, max_period_error }

// Every sensor has reported by this time, so neither eye need flash before both are known to be in
// step.
const decision_time = 10_800

// Returns false if the mirror is out of step, and so has no table.
fn check_table(mirror: Mirror) -> Bool {
  times = table_for(mirror.sense()) else return false
  expect mirror.sense() is some(reading) and reading.across <= decision_time

  var previous = decision_time
  for x, time in times {
    expect mirror.column_at(time) == x
    expect time - previous >= build_time
    previous = time
  }

  true
}

test "flashes are closest together in the middle, where the mirror is fastest" {
  times = table_for(Mirror {}.sense()) else panic("it's in step")

  // The sensor counts whole microseconds, which makes the reach of 300 read as 300.04.
  expect [times[0], times[191], times[192], times[383]] == [12_797, 14_995, 15_005, 17_203]
  expect times[1] - times[0] == 13
}

test "at every reach and the limits of step, each flash hits its column and leaves time to build" {
  period = frame_period + each(-max_period_error, 0, max_period_error + 1)
  lag = each(-max_lag, max_lag)
  for reach in 225..=394 {
    expect check_table(Mirror { swing: Swing { reach, period }, lag }) or reach > 385
  }

  for reach in 395..=420 {
    _ = check_table(Mirror { swing: Swing { reach, period }, lag })
  }
}

type GoodReach = Int where 225 <= it <= 385
type GoodPeriod = Int where 19_600 <= it <= 20_400
type GoodLag = Int where -500 <= it <= 500

test "within the limits of step, each flash hits its column and leaves time to build" (
  reach: GoodReach,
  period: GoodPeriod,
  lag: GoodLag,
) {
  expect check_table(Mirror { swing: Swing { reach, period }, lag })
}

test "a table that isn't corrected misses most columns once the mirror drifts" {
  stale = table_for(Mirror {}.sense()) else panic("it's in step")
  drifted = each(
    Mirror { swing: Swing { reach: 310 } },
    Mirror { swing: Swing { period: 20_020 } },
    Mirror { lag: 15 },
  )

  var misses = 0
  for x, time in stale { misses += Int(drifted.column_at(time) != x) }
  expect misses > 300
}
