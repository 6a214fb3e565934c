// Slow frames, as a caller sees them. The numbered cases are the owner's.

import ../mirrorscope { Eye, Fault, Progress, Status, Swing, Viewer }
import ../parts/model { mixed_shifts, random_scene }
import ./helpers {
  Upset, lost_by, new_viewer, paused_at, scene, top_row, top_rows, upset, usual_frame, watch,
}

fn is_dark(eye: Progress) -> Bool {
  eye.picture.is_black() and eye.last is none and eye.next is none
}

test "column 0 takes 8 microseconds to build" {
  expect paused_at(each(0, 7)).look().left.next is some(unbuilt) and unbuilt.lights is none
  expect paused_at(8).look().left.next is some(built) and built.lights?.first() == 1
}

test "case 1: nothing flashes until the clock reaches column 0's time" {
  pause = paused_at(12_796).look()
  expect pause.time == 12_796 and pause.status == :lit
  for eye in [pause.left, pause.right] {
    expect eye.flashed == 0 and eye.picture.is_black() and eye.last is none
    expect eye.next is some(next)
      and next.number == 0
      and next.due == 12_797
      and next.lights is not none
  }

  expect paused_at(12_797).look().left.flashed == 1
}

test "case 1: a pause shows the picture so far, the last column and the next" {
  var viewer = paused_at(12_838)
  pause = viewer.look()
  expect top_row(pause.left.picture, 11) == "12340000000"
  expect top_row(pause.right.picture, 11) == "12ff0000000"
  for (eye, top_light) in [(pause.left, 4), (pause.right, 15)] {
    expect eye.flashed == 4
    expect eye.last is some(last) and last.number == 3 and last.lights[0] == top_light
    expect eye.next is some(next) and next.number == 4 and next.due == 12_851
  }

  viewer.step(7)
  building = viewer.look()
  viewer.step(1)
  built = viewer.look()
  expect building.time == 12_845 and built.time == 12_846
  for eye in [building.left, building.right] {
    expect eye.next is some(next) and next.lights is none
  }

  expect built.left.next?.lights?.first() == 5 and built.right.next?.lights?.first() == 15
}

test "case 2: the mirrors can be followed outside the picture, and the clock stops at 20,000" {
  var viewer = paused_at(0)
  for (duration, column) in [(0, 492), (10_000, -108), (5005, 192)] {
    viewer.step(duration)
    expect viewer.look().left.mirror_at == column and viewer.look().right.mirror_at == column
  }

  viewer.step(1_000_000)
  pause = viewer.look()
  expect pause.time == 20_000
  for eye in [pause.left, pause.right] {
    expect eye.flashed == 384 and eye.last?.number == 383 and eye.next is none
  }

  frame = viewer.finish()
  expect frame.status == :lit and frame == usual_frame()
  expect top_rows(frame, 11) == "123456fffab 12fff6789ab"
}

test "the mirrors swing in a dark frame, but there's nothing else to see" {
  var viewer = new_viewer()
  _ = viewer.show(scene())
  viewer.knock(:right, 5000)
  viewer.start(scene())
  viewer.step(15_005)
  pause = viewer.look()
  expect pause.status is :lost(_) and is_dark(pause.left) and is_dark(pause.right)
  expect pause.left.flashed == 0 and pause.right.flashed == 0
  expect pause.left.mirror_at == 192 and pause.right.mirror_at == -108
}

test "case 2: a frame is the same if it's finished at once, or after any steps" {
  (steps, duration) = each((0, 0), (20_000, 1), (1, 1_000_000), (3, Int.max_value()))
  var viewer = new_viewer()
  viewer.start(scene())
  for _ in 0..steps { viewer.step(duration) }
  expect viewer.is_mid_frame()
  expect viewer.finish() == usual_frame()
  expect not viewer.is_mid_frame()
}

test "a slow frame keeps the sprites that it started with" {
  var viewer = new_viewer(), sprites = scene()
  viewer.start(sprites)
  sprites.clear()
  expect viewer.finish() == usual_frame()
}

// Checks that the frame is lost and dark now, and finishes that way.
fn expect_lost(edit viewer: Viewer, status: Status) {
  pause = viewer.look()
  expect pause.status == status and is_dark(pause.left) and is_dark(pause.right)
  frame = viewer.finish()
  expect frame.status == status and frame.left.is_black() and frame.right.is_black()
}

test "case 3: covering a sensor darkens both eyes at once, and uncovering it doesn't undo that" {
  var viewer = new_viewer()
  viewer.knock(:right, 400)
  viewer.start(scene())
  viewer.step(13_000)
  expect viewer.look().left.flashed == 16 and viewer.look().right.flashed == 0

  viewer.set_sensor_covered(:right, true)
  pause = viewer.look()
  expect pause.status == lost_by(:right, :no_signal)
    and is_dark(pause.left)
    and is_dark(pause.right)

  viewer.set_sensor_covered(:right, false)
  expect_lost(edit viewer, lost_by(:right, :no_signal))
  expect watch(edit viewer, 3) == "relocking relocking lit"
}

test "case 4: a small knock only delays that eye's flashes" {
  var viewer = paused_at(15_000)
  expect viewer.look().left.flashed == 192 and viewer.look().right.flashed == 192

  viewer.knock(:left, 100)
  expect viewer.look().left.mirror_at == 182 and viewer.look().left.next?.due == 15_105

  viewer.step(105)
  expect viewer.look().left.flashed == 193 and viewer.look().right.flashed == 202
  expect viewer.finish() == usual_frame()

  viewer.start(scene())
  expect viewer.look().left.next?.due == 12_847
}

test "case 5: a mirror can be knocked early, while its next flash can still be made" {
  (time, delay, due) = each((15_000, -2, 15_003), (5000, -500, 12_297))
  var viewer = paused_at(time)
  viewer.knock(:left, delay)
  expect viewer.look().left.next?.due == due
  expect viewer.finish() == usual_frame()
}

test "case 5: a microsecond more loses the frame" {
  (time, delay, fault) =
    each((15_000, -3, Fault.too_fast), (15_004, -1, Fault.too_fast), (5000, -501, Fault.off_beat))
  var viewer = paused_at(time)
  viewer.knock(:left, delay)
  expect_lost(edit viewer, lost_by(:left, fault))
}

test "case 6: a narrower swing moves the flashes that are left" {
  var viewer = paused_at(16_000)
  viewer.set_swing(:left, Swing { reach: 250 })
  expect viewer.look().left.next is some(next) and next.number == 285 and next.due == 16_220

  viewer.step(1776)
  expect viewer.look().left.next is some(last) and last.number == 383 and last.due == 17_777
  expect viewer.finish() == usual_frame()
}

test "case 6: before the middle, the same change is too fast" {
  var viewer = paused_at(14_000)
  expect viewer.look().left.next?.number == 99
  viewer.set_swing(:left, Swing { reach: 250 })
  expect viewer.flash_times(:left) is some(times) and times[99] == 13_794
  expect_lost(edit viewer, lost_by(:left, :too_fast))
  expect watch(edit viewer, 3) == "relocking relocking lit"
}

test "case 7: a frame can be lost after its last flash" {
  var viewer = paused_at(19_000)
  expect viewer.look().left.picture == usual_frame().left
  expect viewer.look().right.picture == usual_frame().right

  viewer.knock(:left, 2000)
  expect_lost(edit viewer, lost_by(:left, :off_beat))
  expect watch(edit viewer, 4) == "lost relocking relocking lit"
}

test "case 8: a relocking frame has no flash to miss, but a fault loses it" {
  var viewer = new_viewer()
  viewer.set_sensor_covered(:left, true)
  expect watch(edit viewer, 1) == "lost"
  viewer.set_sensor_covered(:left, false)
  expect watch(edit viewer, 1) == "relocking"

  viewer.start(scene())
  viewer.step(15_000)
  viewer.knock(:left, -100)
  pause = viewer.look()
  expect pause.status == :relocking and is_dark(pause.left) and is_dark(pause.right)
  expect pause.left.flashed == 0 and pause.right.flashed == 0

  viewer.set_sensor_covered(:right, true)
  viewer.set_sensor_covered(:right, false)
  expect_lost(edit viewer, lost_by(:right, :no_signal))
  expect watch(edit viewer, 3) == "relocking relocking lit"
}

test "a lost frame keeps its first faults and its count of flashes" {
  var viewer = paused_at(15_000)
  viewer.set_swing(:right, Swing { period: 21_000 })
  viewer.set_sensor_covered(each(Eye.all), true)
  viewer.step(5000)
  expect viewer.look().left.flashed == 192 and viewer.look().right.flashed == 192
  expect_lost(edit viewer, lost_by(:right, :off_pace))
}

test "a column is built 8 microseconds after the flash that really came before it" {
  // Column 191 flashed at 14,995, though the new table has it at 15,095.
  var viewer = paused_at(15_000)
  viewer.knock(:left, 100)
  viewer.step(2)
  expect viewer.look().left.next is some(next) and next.lights is none
  viewer.step(1)
  expect viewer.look().left.next?.lights is not none
}

type MildReach = Int where 215 <= it <= 405
type MildPeriod = Int where 19_550 <= it <= 20_450
type MildDelay = Int where -700 <= it <= 700
type MildUpset = Upset<MildReach, MildPeriod, MildDelay>

type SomeDuration = Int where 0 <= it <= 9000
data Turn { before: (Eye, MildUpset)?, is_slow: Bool, steps: [SomeDuration; 4] }

test "slow and whole frames mix freely" (seed: Int, turns: [Turn; 6]) {
  sprites = random_scene(seed, 8)
  var mixed = Viewer.new(mixed_shifts), whole = Viewer.new(mixed_shifts)
  for turn in turns {
    if turn.before is some((eye, change)) {
      upset(edit mixed, eye, change)
      upset(edit whole, eye, change)
    }

    if turn.is_slow {
      mixed.start(sprites)
      for duration in turn.steps {
        mixed.step(duration)
        _ = mixed.look()
      }
    }

    frame = if turn.is_slow { mixed.finish() } else { mixed.show(sprites) }
    expect frame == whole.show(sprites)
    for eye in Eye.all { expect mixed.flash_times(eye) == whole.flash_times(eye) }
  }
}
