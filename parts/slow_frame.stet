// A frame that has a clock of its own, and can be stopped at any microsecond.

import ./cells { Shared }
import ./flash_table { FlashTable, all_land, table_for }
import ./layout { Layout }
import ./mirror { Mirror }
import ./pause { LastColumn, NextColumn, Pause, Progress }
import ./picture { Picture }
import ./scanner { Scanner }
import ./screen { Eye, height, width }
import ./sync { Fault, Faults, Lock, Status, fault_in }
import ./timing { Microseconds, Reading, Time, build_time, frame_period }

// The sweeps are in the order of `Eye.all`. The columns that they flash stay in the viewer's
// scanners, which are passed in with its mirrors.
pub type SlowFrame {
  pub readonly scene: Layout<Shared>,
  pub readonly time: Time,
  pub readonly status: Status,
  pub readonly sweeps: [Sweep; 2],
}
  // Both eyes can flash, or else neither can and both are black.
  claim every sweep in @sweeps {
    if @status is :lit {
      sweep.times is not none
    } else {
      sweep.times is none and sweep.seen.is_black()
    }
  }

// How far one eye has got.
pub type Sweep {
  // None while the frame is dark.
  pub readonly times: FlashTable? = none,
  pub readonly flashed: Size = 0,

  // When the next column will have been built. A new table doesn't change it.
  pub readonly ready_at: Int = build_time,

  pub readonly seen: Picture,
} where flashed <= width

// `status` is what the lock made of the readings.
pub fn SlowFrame.start(
  take scene: Layout<Shared>,
  status: Status,
  left: Reading?,
  right: Reading?,
  edit scanners: [Scanner; 2],
) -> SlowFrame {
  proved require if status is :lit { fault_in(left) is none and fault_in(right) is none }

  var sweeps = [Sweep { seen: Picture.black() }, Sweep { seen: Picture.black() }]
  if status is :lit {
    sweeps[0].follow(left)
    sweeps[1].follow(right)
    scanners[0].build(scene, 0)
    scanners[1].build(scene, 0)
  }

  SlowFrame { scene, time: 0, status, sweeps }
}

pub fn SlowFrame.step(
  edit self,
  duration: Microseconds,
  edit scanners: [Scanner; 2],
  mirrors: [Mirror; 2],
) {
  proved require @is_held_by(scanners)
  claim never uses Layout.paint except [Sweep.run_until]

  @time += min(duration, frame_period - @time)
  @sweeps[0].run_until(@time, @scene, edit scanners[0], mirrors[0])
  @sweeps[1].run_until(@time, @scene, edit scanners[1], mirrors[1])
}

// Judges a mirror that has just been upset, by its new reading.
pub fn SlowFrame.judge(edit self, eye: Eye, reading: Reading?, edit lock: Lock) {
  if @status is :lost(_) { return }

  var fault: Fault? = fault_in(reading)
  if fault is none and @status is :lit {
    edit sweep = @sweeps[Int(eye)]
    sweep.follow(reading)
    if sweep.is_too_late(@time) { fault = :too_fast }
  }

  if fault is none { return }
  @status = lock.lose(match eye {
    :left => Faults { left: fault, right: none }
    :right => Faults { left: none, right: fault }
  })

  @sweeps[0].go_dark()
  @sweeps[1].go_dark()
}

pub fn SlowFrame.look(self, scanners: [Scanner; 2], mirrors: [Mirror; 2]) -> Pause {
  Pause {
    time: @time,
    status: @status,
    left: @sweeps[0].progress(@time, scanners[0], mirrors[0]),
    right: @sweeps[1].progress(@time, scanners[1], mirrors[1]),
  }
}

// Makes every flash that's left, and returns the left picture, the right one and the status.
pub fn SlowFrame.finish(
  take self,
  edit scanners: [Scanner; 2],
  mirrors: [Mirror; 2],
) -> (Picture, Picture, Status) {
  proved require @is_held_by(scanners)
  claim never uses Layout.paint except [Sweep.run_until]

  @sweeps[0].run_until(Int.max_value(), @scene, edit scanners[0], mirrors[0])
  @sweeps[1].run_until(Int.max_value(), @scene, edit scanners[1], mirrors[1])
  (@sweeps[0].seen, @sweeps[1].seen, @status)
}

// Times the flashes that are left by the reading of a mirror that's in step.
fn Sweep.follow(edit self, reading: Reading?) {
  proved require fault_in(reading) is none

  @times = table_for(reading)
}

fn Sweep.next_due(self) -> i32? {
  if @times is some(times) and @flashed < width { times[@flashed] } else { none }
}

// Whether the next flash can't be made, because its time has gone or its column won't be ready.
fn Sweep.is_too_late(self, now: Time) -> Bool {
  @next_due() is some(due) and (due <= now or due < @ready_at)
}

fn Sweep.go_dark(edit self) {
  @times = none
  @seen = Picture.black()
}

// As in a whole frame, the table times each flash, and the mirror decides where it lands.
fn Sweep.run_until(
  edit self,
  now: Int,
  scene: Layout<Shared>,
  edit scanner: Scanner,
  actual: Mirror,
) {
  proved require @is_held_by(scanner, scene)
  claim @is_held_by(scanner, scene) and scanner.differs_only_in_columns(old scanner)
  claim @has_run_from(old self, now)
  claim if (old self).is_on_course(scene, scanner.eye, actual) {
    @is_on_course(scene, scanner.eye, actual)
  }

  claim never allocates

  // A column isn't built until all those before it have been flashed, and it's the next to flash.
  claim before Layout.paint(_, _, x, _) { x == old @flashed + Mirror.column_at.calls.size }

  while @next_due() is some(due) and due <= now {
    decreases width - @flashed

    if actual.column_at(due) is some(x) { @seen.expose(x, scanner.lights(@flashed)) }
    @flashed += 1
    @ready_at = Int(due) + build_time
    if @flashed < width { scanner.build(scene, @flashed) }
  }
}

fn Sweep.progress(self, now: Time, scanner: Scanner, actual: Mirror) -> Progress {
  Progress {
    mirror_at: actual.points_at(i32(now)),
    flashed: @flashed,
    picture: @seen,
    last: @last_column(scanner),
    next: @next_column(now, scanner),
  }
}

fn Sweep.last_column(self, scanner: Scanner) -> LastColumn? {
  if @times is none or @flashed == 0 { return none }
  LastColumn { number: @flashed - 1, lights: scanner.lights(@flashed - 1) }
}

fn Sweep.next_column(self, now: Time, scanner: Scanner) -> NextColumn? {
  due = try @next_due()
  lights = if now >= @ready_at { copy scanner.lights(@flashed) } else { none }
  NextColumn { number: @flashed, due, lights }
}

// Each scanner's two columns are the one that flashed last and the one that's next.
pub spec fn SlowFrame.is_held_by(self, scanners: [Scanner; 2]) -> Bool {
  @sweeps[0].is_held_by(scanners[0], @scene) and @sweeps[1].is_held_by(scanners[1], @scene)
}

spec fn Sweep.is_held_by(self, scanner: Scanner, scene: Layout<Shared>) -> Bool {
  @times is none
    or ((@flashed == 0 or scanner.holds(scene, @flashed - 1))
      and (@flashed == width or scanner.holds(scene, @flashed)))
}

// It has made the flashes whose times the clock has reached, and no others.
pub spec fn Sweep.has_run_from(self, before: Sweep, now: Int) -> Bool {
  @has_flashed_since(before, now)
    and if @times is some(times) and @flashed < width { times[@flashed] > now }
}

spec fn Sweep.has_flashed_since(self, before: Sweep, now: Int) -> Bool {
  if @flashed == before.flashed { return identical(self, before) }
  times = before.times else return false
  identical(self, Sweep { ..before, flashed: @flashed, ready_at: @ready_at, seen: @seen })
    and @flashed > before.flashed
    and @ready_at == times[@flashed - 1] + 8
    and every x in before.flashed..@flashed { times[x] <= now }
}

// It has the new table, unless it's dark, and what has flashed stays.
pub spec fn Sweep.is_retimed_from(self, before: Sweep, corrected: FlashTable?) -> Bool {
  identical(self, Sweep { ..before, times: if before.times is none { none } else { corrected } })
}

// The eye has seen just the scene's columns that have flashed, and the rest will land as they
// should.
pub spec fn Sweep.is_on_course(self, scene: Layout<Shared>, eye: Eye, actual: Mirror) -> Bool {
  @times is some(times) and all_land(times, actual) and every x in 0..width {
    every y in 0..height {
      @seen.shade_at(x, y) == if x < @flashed { scene.shade_at(eye, x, y) } else { 0 }
    }
  }
}
