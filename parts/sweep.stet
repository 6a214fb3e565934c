// One eye's pass across the picture, in which it flashes a column and then builds the next. Whole
// and slow frames both run it.

import ./cells { Cells }
import ./flash_table { FlashTable, all_land, table_for }
import ./layout { Layout }
import ./mirror { Mirror }
import ./pause { LastColumn, NextColumn, Progress }
import ./picture { Picture }
import ./scanner { Scanner }
import ./screen { Eye, height, width }
import ./sync { fault_in }
import ./timing { Reading, Time, build_time }

// How far one eye has got.
pub type Sweep {
  // None while the frame is dark.
  pub readonly times: FlashTable? = none,
  pub readonly flashed: Size = 0,

  // When the next column will have been built. A new table doesn't change it.
  pub readonly ready_at: Int = build_time,

  pub readonly seen: Picture,
} where flashed <= width

pub fn Sweep.dark() -> Sweep { Sweep { seen: Picture.black() } }

// Gets ready for the first flash.
pub fn Sweep.begin<C: Cells>(
  edit self,
  reading: Reading?,
  scene: Layout<C>,
  edit scanner: Scanner,
) {
  proved require fault_in(reading) is none
  claim never allocates

  // Only the first column is built, and only once.
  claim before Layout.paint(_, _, x, _) { x == 0 and Layout.paint.calls.size == 0 }

  @follow(reading)
  scanner.build(scene, 0)
}

// Times the flashes that are left by the reading of a mirror that's in step.
pub fn Sweep.follow(edit self, reading: Reading?) {
  proved require fault_in(reading) is none

  @times = table_for(reading)
}

fn Sweep.next_due(self) -> i32? {
  if @times is some(times) and @flashed < width { times[@flashed] } else { none }
}

// Whether the next flash can't be made, because its time has gone or its column won't be ready.
pub fn Sweep.is_too_late(self, now: Time) -> Bool {
  @next_due() is some(due) and (due <= now or due < @ready_at)
}

pub fn Sweep.go_dark(edit self) {
  @times = none
  @seen = Picture.black()
}

// Makes the flashes that are due by `now`. The table times each one, and the mirror decides where
// it lands. It's inlined, and sets `ready_at` after its loop, so that whole frames pay nothing for
// being able to stop.
pub inline fn Sweep.run_until<C: Cells>(
  edit self,
  now: Int,
  scene: Layout<C>,
  edit scanner: Scanner,
  actual: Mirror,
) {
  proved require @is_held_by(scanner, scene)
  claim @is_held_by(scanner, scene) and scanner.differs_only_in_columns(old scanner)
  claim @has_run_from(old self, now)
  claim if (old self).is_on_course(scene, scanner.eye, actual) {
    @is_on_course(scene, scanner.eye, actual)
  }

  claim never allocates

  // A column isn't built until all those before it have been flashed, and it's the next to flash.
  claim before Layout.paint(_, _, x, _) { x == old @flashed + Mirror.column_at.calls.size }
  claim before Mirror.column_at { Layout.paint.calls.size == Mirror.column_at.calls.size }

  // Each column is built over the one from two flashes ago, so there's only ever room for two.
  claim before Layout.paint(_, _, x, lights) {
    x < 2 or every y in 0..height { lights[y] == scene.shade_at((old scanner).eye, x - 2, y) }
  }

  // The eye sees each flash where the mirror puts it, and not where it was meant to go.
  claim before Picture.expose(_, x, _) { last Mirror.column_at returned landed and landed == x }

  times = @times else return
  first = @flashed
  while @flashed < width and times[@flashed] <= now {
    decreases width - @flashed

    due = times[@flashed]
    if actual.column_at(due) is some(x) { @seen.expose(x, scanner.lights(@flashed)) }
    @flashed += 1
    if @flashed < width { scanner.build(scene, @flashed) }
  }

  if @flashed > first { @ready_at = Int(times[@flashed - 1]) + build_time }
}

pub fn Sweep.into_picture(take self) -> Picture { take @seen }

pub fn Sweep.progress(self, now: Time, scanner: Scanner, actual: Mirror) -> Progress {
  Progress {
    mirror_at: actual.points_at(i32(now)),
    flashed: @flashed,
    picture: @seen,
    last: @last_column(scanner),
    next: @next_column(now, scanner),
  }
}

fn Sweep.last_column(self, scanner: Scanner) -> LastColumn? {
  if @times is none or @flashed == 0 { return none }
  LastColumn { number: @flashed - 1, lights: scanner.lights(@flashed - 1) }
}

fn Sweep.next_column(self, now: Time, scanner: Scanner) -> NextColumn? {
  due = try @next_due()
  lights = if now >= @ready_at { copy scanner.lights(@flashed) } else { none }
  NextColumn { number: @flashed, due, lights }
}

pub spec fn Sweep.is_held_by<C: Cells>(self, scanner: Scanner, scene: Layout<C>) -> Bool {
  @times is none
    or ((@flashed == 0 or scanner.holds(scene, @flashed - 1))
      and (@flashed == width or scanner.holds(scene, @flashed)))
}

// It has made the flashes whose times the clock has reached, and no others.
pub spec fn Sweep.has_run_from(self, before: Sweep, now: Int) -> Bool {
  @has_flashed_since(before, now)
    and if @times is some(times) and @flashed < width { times[@flashed] > now }
}

spec fn Sweep.has_flashed_since(self, before: Sweep, now: Int) -> Bool {
  if @flashed == before.flashed { return identical(self, before) }
  times = before.times else return false
  identical(self, Sweep { ..before, flashed: @flashed, ready_at: @ready_at, seen: @seen })
    and @flashed > before.flashed
    and @ready_at == times[@flashed - 1] + 8
    and every x in before.flashed..@flashed { times[x] <= now }
}

// It has the new table, unless it's dark, and what has flashed stays.
pub spec fn Sweep.is_retimed_from(self, before: Sweep, corrected: FlashTable?) -> Bool {
  identical(self, Sweep { ..before, times: if before.times is none { none } else { corrected } })
}

// The eye has seen just the scene's columns that have flashed, and the rest will land as they
// should.
pub spec fn Sweep.is_on_course<C: Cells>(self, scene: Layout<C>, eye: Eye, actual: Mirror) -> Bool {
  @times is some(times) and all_land(times, actual) and is_swept_up_to(@seen, scene, eye, @flashed)
}

// The picture has the scene's columns before `end`, and is black from there on.
pub spec fn is_swept_up_to<C: Cells>(seen: Picture, scene: Layout<C>, eye: Eye, end: Int) -> Bool {
  every x in 0..width {
    every y in 0..height {
      seen.shade_at(x, y) == if x < end { scene.shade_at(eye, x, y) } else { 0 }
    }
  }
}
