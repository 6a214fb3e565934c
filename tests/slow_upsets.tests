// What happens when a mirror is upset at a pause in a slow frame.

import ../mirrorscope { Eye, Fault, Status, Swing, Viewer }
import ./helpers { is_dark, lost_by, new_viewer, paused_at, scene, top_row, usual_frame, watch }

// Checks that the frame is lost and dark now, and finishes that way.
fn expect_lost(edit viewer: Viewer, status: Status) {
  pause = viewer.look()
  expect pause.status == status and is_dark(pause.left) and is_dark(pause.right)
  frame = viewer.finish()
  expect frame.status == status and frame.left.is_black() and frame.right.is_black()
}

// A mirror that's still in step follows its corrected table, and the frame stays lit.

test "a small knock at a pause only delays that eye's flashes" {
  var viewer = paused_at(15_000)
  expect viewer.look().left.flashed == 192 and viewer.look().right.flashed == 192

  viewer.knock(:left, 100)
  expect viewer.look().left.mirror_at == 182 and viewer.look().left.next?.due == 15_105

  viewer.step(105)
  expect viewer.look().left.flashed == 193 and viewer.look().right.flashed == 202
  expect viewer.finish() == usual_frame()

  viewer.start(scene())
  expect viewer.look().left.next?.due == 12_847
}

test "a mirror can be knocked early at a pause, while its next flash can still be made" {
  (time, delay, due) = each((15_000, -2, 15_003), (5000, -500, 12_297))
  var viewer = paused_at(time)
  viewer.knock(:left, delay)
  expect viewer.look().left.next?.due == due
  expect viewer.finish() == usual_frame()
}

test "a knock of whole frames at a pause changes nothing" {
  var viewer = paused_at(15_000)
  before = viewer.look()
  viewer.knock(:left, 20_000)
  viewer.knock(:right, -40_000)
  expect viewer.look() == before and viewer.look().left.next?.due == 15_005

  frame = viewer.finish()
  expect frame.status == :lit and frame == usual_frame()
}

test "a narrower swing at a pause moves the flashes that are left" {
  var viewer = paused_at(16_000)
  viewer.set_swing(:left, Swing { reach: 250 })
  expect viewer.look().left.next is some(next) and next.number == 285 and next.due == 16_220

  viewer.step(1776)
  expect viewer.look().left.next is some(last) and last.number == 383 and last.due == 17_777
  expect viewer.finish() == usual_frame()
}

test "a mirror moves on at the finish by the period that it was given at a pause" {
  var viewer = paused_at(19_000)
  viewer.set_swing(:left, Swing { reach: 300, period: 20_400 })
  frame = viewer.finish()
  expect frame.status == :lit and frame == usual_frame()

  viewer.set_swing(:left, Swing { reach: 300, period: 20_000 })
  viewer.start(scene())
  pause = viewer.look()
  expect pause.left.next is some(left) and left.number == 0 and left.due == 12_997
  expect pause.right.next is some(right) and right.number == 0 and right.due == 12_797
}

test "a column is built 8 microseconds after the flash that really came before it" {
  // Column 191 flashed at 14,995, though the new table has it at 15,095.
  var viewer = paused_at(15_000)
  viewer.knock(:left, 100)
  viewer.step(2)
  expect viewer.look().left.next is some(next) and next.lights is none
  viewer.step(1)
  expect viewer.look().left.next?.lights is not none
}

// A fault, or a flash that can't be made, loses the frame in both eyes, and it stays lost.

test "covering a sensor darkens both eyes at once, and uncovering it doesn't undo that" {
  var viewer = new_viewer()
  viewer.knock(:right, 400)
  viewer.start(scene())
  viewer.step(13_000)
  expect viewer.look().left.flashed == 16 and viewer.look().right.flashed == 0

  viewer.set_sensor_covered(:right, true)
  pause = viewer.look()
  expect pause.status == lost_by(:right, :no_signal)
    and is_dark(pause.left)
    and is_dark(pause.right)

  viewer.set_sensor_covered(:right, false)
  expect_lost(edit viewer, lost_by(:right, :no_signal))
  expect watch(edit viewer, 3) == "relocking relocking lit"
}

test "a knock that's a microsecond too early for the next flash or the beat loses the frame" {
  (time, delay, fault) =
    each((15_000, -3, Fault.too_fast), (15_004, -1, Fault.too_fast), (5000, -501, Fault.off_beat))
  var viewer = paused_at(time)
  viewer.knock(:left, delay)
  expect_lost(edit viewer, lost_by(:left, fault))
}

test "a narrower swing is too fast if it puts the next flash in the past" {
  var viewer = paused_at(14_000)
  expect viewer.look().left.next?.number == 99
  viewer.set_swing(:left, Swing { reach: 250 })
  expect viewer.flash_times(:left) is some(times) and times[99] == 13_794
  expect_lost(edit viewer, lost_by(:left, :too_fast))
  expect watch(edit viewer, 3) == "relocking relocking lit"
}

test "a frame can be lost after its last flash" {
  var viewer = paused_at(19_000)
  expect viewer.look().left.picture == usual_frame().left
  expect viewer.look().right.picture == usual_frame().right

  viewer.knock(:left, 2000)
  expect_lost(edit viewer, lost_by(:left, :off_beat))
  expect watch(edit viewer, 4) == "lost relocking relocking lit"
}

test "a relocking frame has no flash to miss, but a fault loses it" {
  var viewer = new_viewer()
  viewer.set_sensor_covered(:left, true)
  expect watch(edit viewer, 1) == "lost"
  viewer.set_sensor_covered(:left, false)
  expect watch(edit viewer, 1) == "relocking"

  viewer.start(scene())
  viewer.step(15_000)
  viewer.knock(:left, -100)
  pause = viewer.look()
  expect pause.status == :relocking and is_dark(pause.left) and is_dark(pause.right)
  expect pause.left.flashed == 0 and pause.right.flashed == 0

  viewer.set_sensor_covered(:right, true)
  viewer.set_sensor_covered(:right, false)
  expect_lost(edit viewer, lost_by(:right, :no_signal))
  expect watch(edit viewer, 3) == "relocking relocking lit"
}

test "a lost frame keeps its first faults and its count of flashes" {
  var viewer = paused_at(15_000)
  viewer.set_swing(:right, Swing { period: 21_000 })
  viewer.set_sensor_covered(each(Eye.all), true)
  viewer.step(5000)
  expect viewer.look().left.flashed == 192 and viewer.look().right.flashed == 192
  expect_lost(edit viewer, lost_by(:right, :off_pace))
}

test "losing a frame leaves a copy of the viewer, and a look that was kept, as they were" {
  var viewer = paused_at(12_838)
  kept = viewer.look()
  var copied = copy viewer
  viewer.knock(:right, 2000)
  expect_lost(edit viewer, lost_by(:right, :off_beat))

  frame = copied.finish()
  expect frame.status == :lit and frame == usual_frame()
  expect kept.status == :lit
  expect top_row(kept.left.picture, 11) == "12340000000"
  expect top_row(kept.right.picture, 11) == "12ff0000000"
}
