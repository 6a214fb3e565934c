// Compares slow frames with a plain version, written from the owner's words. It ticks through every
// microsecond, and takes its pixels from pictures that are already finished.

import random
import ../mirrorscope {
  Eye, Fault, Faults, LastColumn, NextColumn, Picture, Progress, Sprite, Status, Swing, Viewer,
}
import ../parts/mirror { Mirror }
import ../parts/model { half_marked_scene, mixed_shifts, plain_picture, random_scene }
import ../parts/sync { fault_in }

// `flashes` has the time at which each column really flashed.
type PlainEye { shades: List<u8>, mirror: Mirror = Mirror {}, flashes: List<Int> = [] }
type Plain { eyes: [PlainEye; 2], time: Int = 0, status: Status = :lit, frames_to_wait: Int = 0 }

// The table that a whole frame would use for this mirror, which has to be in step.
fn PlainEye.times(self) -> [i32; 384] {
  var viewer = Viewer.new([])
  viewer.set_swing(:left, @mirror.swing)
  viewer.knock(:left, @mirror.lag)
  viewer.flash_times(:left) else panic("it's in step")
}

fn PlainEye.built_at(self) -> Int { (@flashes.last() else 0) + 8 }

fn PlainEye.lights(self, x: Int) -> [u8] { @shades[x * 224..][..224] }

fn Plain.lose_if_faulty(edit self, faults: [Fault?; 2]) {
  if faults[0] is none and faults[1] is none { return }
  @status = :lost(Faults { left: faults[0], right: faults[1] })
  @frames_to_wait = 2
}

fn Plain.start(edit self) {
  @time = 0
  for edit eye in @eyes { eye.flashes.clear() }
  @status = if @frames_to_wait > 0 { :relocking } else { :lit }
  @frames_to_wait = max(@frames_to_wait - 1, 0)
  @lose_if_faulty([fault_in(@eyes[0].mirror.sense()), fault_in(@eyes[1].mirror.sense())])
}

fn Plain.step(edit self, duration: Int) {
  end = min(@time + duration, 20_000)
  for edit eye in @eyes {
    if @status is not :lit { break }
    times = eye.times()
    for tick in @time + 1..=end {
      if times.get(eye.flashes.size) == i32(tick) { eye.flashes.push(tick) }
    }
  }

  @time = end
}

// Both mirrors are judged, though only one has changed.
fn Plain.judge(edit self) {
  if @status is not :lost(_) { @lose_if_faulty([@fault_of(@eyes[0]), @fault_of(@eyes[1])]) }
}

fn Plain.fault_of(self, eye: PlainEye) -> Fault? {
  if fault_in(eye.mirror.sense()) is some(fault) { return fault }
  if @status is not :lit { return none }
  due = try eye.times().get(eye.flashes.size)
  if due <= @time or due < eye.built_at() { :too_fast } else { none }
}

fn Plain.expect_picture(self, eye: PlainEye, seen: Picture) {
  black = [u8(0); 224]
  for x in 0..384 {
    expect seen.column(x)
      == if @status is :lit and x < eye.flashes.size { eye.lights(x) } else { black[..] }
  }
}

fn Plain.expect_progress(self, eye: PlainEye, seen: Progress) {
  count = eye.flashes.size
  expect seen.flashed == count and seen.mirror_at == eye.mirror.points_at(i32(@time))
  @expect_picture(eye, seen.picture)

  var last: LastColumn? = none, next: NextColumn? = none
  if @status is :lit and count > 0 {
    last = LastColumn { number: count - 1, lights: eye.lights(count - 1) }
  }

  if @status is :lit and count < 384 {
    lights = if @time >= eye.built_at() { copy eye.lights(count) } else { none }
    next = NextColumn { number: count, due: eye.times()[count], lights }
  }

  expect seen.last == last and seen.next == next
}

// Most upsets are slight and make the next flash later, or few frames would stay lit for long.
fn upset_both(edit rng: random.Rng, edit viewer: Viewer, edit plain: Plain) {
  eye = Eye.all[rng.below(2)]
  edit mirror = plain.eyes[Int(eye)].mirror
  match rng.below(24) {
    0..=15 => {
      delay = if rng.below(20) == 0 { rng.below(1400) - 700 } else { rng.below(30) - 6 }
      mirror.knock(delay)
      viewer.knock(eye, delay)
    }
    16..=20 => {
      mirror.swing = Swing { reach: 298 + rng.below(5), period: 19_998 + rng.below(20) }
      viewer.set_swing(eye, mirror.swing)
    }
    21 => {
      mirror.swing = Swing { reach: 215 + rng.below(190), period: 19_550 + rng.below(900) }
      viewer.set_swing(eye, mirror.swing)
    }
    else => {
      mirror.is_sensor_covered = rng.below(6) == 0
      viewer.set_sensor_covered(eye, mirror.is_sensor_covered)
    }
  }

  plain.judge()
}

// Runs some frames, and returns how each one ended.
fn compare(seed: Int, frames: Int) -> List<Status> {
  sprites: List<Sprite> = random_scene(seed, 30) + half_marked_scene(~seed, 8)
  var rng = random.new(seed), viewer = Viewer.new(mixed_shifts), endings = List<Status>()
  var plain = Plain {
    eyes: [
      PlainEye { shades: plain_picture(sprites, mixed_shifts, :left) },
      PlainEye { shades: plain_picture(sprites, mixed_shifts, :right) },
    ],
  }

  for _ in 0..frames {
    viewer.start(sprites)
    plain.start()
    for turn in 0..rng.below(16) {
      if rng.below(3) == 0 {
        upset_both(edit rng, edit viewer, edit plain)
      } else {
        duration = rng.below(if turn == 0 { 18_000 } else { [10, 20, 4000][rng.below(3)] })
        viewer.step(duration)
        plain.step(duration)
      }

      pause = viewer.look()
      expect pause.time == plain.time and pause.status == plain.status
      plain.expect_progress(plain.eyes[0], pause.left)
      plain.expect_progress(plain.eyes[1], pause.right)
    }

    frame = viewer.finish()
    plain.step(20_000)
    expect frame.status == plain.status
    plain.expect_picture(plain.eyes[0], frame.left)
    plain.expect_picture(plain.eyes[1], frame.right)
    endings.push(frame.status)

    for eye in Eye.all {
      edit mirror = plain.eyes[Int(eye)].mirror
      mirror.advance()
      mirror.is_sensor_covered = false
      viewer.set_sensor_covered(eye, false)
    }
  }

  endings
}

test "whatever is done at the pauses, slow frames match the plain version" (seed: Int) {
  _ = compare(seed, 5)
}

test "a long run of slow frames matches the plain version, and has frames of every kind" {
  endings = compare(1, 200)
  expect endings.count(status => status is :lit) >= 50 and endings.has(:relocking)
  for fault in Fault.all {
    expect endings.any(
      status => status is :lost(faults) and (faults.left == fault or faults.right == fault)
    )
  }
}
