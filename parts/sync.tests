import ./mirror { Mirror, Swing }

fn fault_of(reach: Int = 300, period: Int = 20_000, lag: Int = 0) -> Fault? {
  fault_in(Mirror { swing: Swing { reach, period }, lag }.sense())
}

test "each fault begins at the limit that README.md gives" {
  expect fault_of(reach: each(225, 394)) is none
  expect fault_of(reach: 224) == :no_signal and fault_of(reach: 395) == :too_fast
  expect fault_of(lag: each(-500, 500)) is none
  expect fault_of(lag: -501) == :off_beat and fault_of(lag: 501) == :off_beat

  // The sensor times half a swing, so it can't see a period's odd microsecond.
  expect fault_of(period: each(19_600, 20_401)) is none
  expect fault_of(period: 19_599) == :off_pace and fault_of(period: 20_402) == :off_pace
}

test "the limit for too fast wavers, but only by a column" {
  expect fault_of(reach: 394, period: each(20_002, 20_004)) is none
  expect fault_of(reach: 394, period: 20_003) == :too_fast

  var previous = 387, dips = 0
  for period in 19_600..=20_401 {
    var limit = 386
    while fault_of(reach: limit + 1, period) is none { limit += 1 }
    expect (limit - previous).abs() <= 1
    dips += Int(limit < previous)
    previous = limit
  }

  expect dips == 17
}

test "a mirror at twice or half the pace is out of step, though it meets the beat" {
  expect fault_of(period: each(10_000, 40_000)) == :off_pace
}

test "a fault is blamed on the mirror that has it" {
  var lock = Lock.new()
  good = Mirror {}.sense()
  late = Mirror { lag: 900 }.sense()
  expect lock.update(none, good) == :lost(Faults { left: :no_signal, right: none })
  expect lock.update(good, late) == :lost(Faults { left: none, right: :off_beat })
  expect lock.update(late, late) == :lost(Faults { left: :off_beat, right: :off_beat })
}

test "the lights come back on the third good frame in a row" {
  var lock = Lock.new(), lights = ""
  good = Mirror {}.sense()
  for sign in "++-++++-+-++-+++".bytes {
    lights.add(match lock.update(good, if sign == '+' { good } else { none }) {
      :lit => "L"
      :lost(_) => "-"
      :relocking => "r"
    })
  }

  expect lights == "LL-rrLL-r-rr-rrL"
}
