// A mirror that swings twice as far as the gates passes them a sixth of a period from its turns.
test "the sensor reports when the mirror passes the gates" {
  mirror = Mirror { swing: Swing { reach: 448, period: 18_000 }, lag: 100 }
  expect mirror.sense() == Reading { out: -2900, back: 3100, across: 6100 }
}

test "the sensor is silent if it's covered, or the mirror doesn't get past the gates" {
  expect Mirror { is_sensor_covered: true }.sense() is none
  expect Mirror { swing: Swing { reach: each(0, 100, 224) } }.sense() is none
  expect Mirror { swing: Swing { reach: 225 } }.sense() is not none
}

test "any mirror can be sensed, flashed at and advanced" (start: Mirror, time: i32, delay: Int) {
  var mirror = copy start
  if mirror.sense() is some(reading) { expect reading.out <= reading.back }
  _ = mirror.column_at(time)
  mirror.knock(delay)
  mirror.advance()
}

test "a mirror points at where its flash is seen, and no further than its reach" (
  mirror: Mirror,
  time: i32,
) {
  expect X.of(mirror.points_at(time)) == mirror.column_at(time)
  expect (mirror.points_at(time) - 192).abs() <= mirror.swing.reach
}

test "the mirror sweeps from left to right, and is fastest in the middle" {
  mirror = Mirror {}
  expect mirror.column_at(10_000) is none and mirror.column_at(20_000) is none

  // 200 microseconds cover 19 columns in the middle, and 15 near an edge.
  expect mirror.column_at(15_001) == 192 and mirror.column_at(15_201) == 210
  expect mirror.column_at(16_980) == 366 and mirror.column_at(17_180) == 381
}

test "the drive pulls a knocked mirror back to the beat" {
  var mirror = Mirror {}, lags = List<Int>()
  mirror.knock(-40)
  for _ in 0..7 {
    lags.push(mirror.lag)
    mirror.advance()
  }

  expect lags == [-40, -20, -10, -5, -2, -1, 0]
}

test "a knock of nearly a frame leaves the mirror a little early" {
  var mirror = Mirror {}
  mirror.knock(19_900)
  expect mirror.lag == -100
}

test "a slow mirror settles behind the beat" {
  var mirror = Mirror { swing: Swing { period: 20_300 } }
  for _ in 0..20 { mirror.advance() }
  expect mirror.lag == 299
}
