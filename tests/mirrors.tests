// What happens when a mirror is upset between frames.

import ../mirrorscope { Eye, Fault, Picture, Sprite, Swing, Viewer, width }
import ../parts/model { mixed_shifts, plain_picture, random_scene, solid }
import ./helpers { Upset, lost_by, new_viewer, scene, upset, watch }

// Both eyes go dark together, and stay dark for two good frames more.

test "a knock on either mirror darkens both eyes until it has settled" {
  var viewer = new_viewer()
  expect watch(edit viewer, 1) == "lit"
  viewer.knock(each(Eye.all), each(-2000, 2000))
  expect watch(edit viewer, 6) == "lost lost relocking relocking lit lit"
}

test "both eyes stay dark for as long as either sensor is covered" {
  var viewer = new_viewer()
  eye = each(Eye.all)
  viewer.set_sensor_covered(eye, true)
  expect watch(edit viewer, 5) == "lost lost lost lost lost"
  viewer.set_sensor_covered(eye, false)
  expect watch(edit viewer, 4) == "relocking relocking lit lit"
}

test "a swing that's too narrow, wide, slow or quick darkens both eyes" {
  var viewer = new_viewer()
  viewer.set_swing(
    each(Eye.all),
    each(Swing { reach: 200 }, Swing { reach: 400 }, Swing { period: 20_500 }, Swing { period: 1 }),
  )

  expect watch(edit viewer, 4) == "lost lost lost lost"
}

// What's done to a mirror is done to that one alone.

test "what's done to a mirror is blamed on that mirror" {
  eye = each(Eye.all)
  var slowed = Viewer.new([]), covered = Viewer.new([]), widened = Viewer.new([])
  slowed.set_swing(eye, Swing { period: 21_000 })
  covered.set_sensor_covered(eye, true)
  widened.set_swing(eye, Swing { reach: 400 })
  expect slowed.show([]).status == lost_by(eye, :off_pace)
  expect covered.show([]).status == lost_by(eye, :no_signal)
  expect widened.show([]).status == lost_by(eye, :too_fast)
}

test "a mirror with several faults is blamed for the first in README.md's table" {
  var viewer = new_viewer()
  viewer.set_sensor_covered(:left, true)
  viewer.set_swing(:left, Swing { reach: 500, period: 21_000 })
  viewer.knock(:left, 4000)
  expect viewer.show(scene()).status == lost_by(:left, :no_signal)

  viewer.set_sensor_covered(:left, false)
  expect viewer.show(scene()).status == lost_by(:left, :off_pace)

  viewer.set_swing(:left, Swing { reach: 500, period: 20_000 })
  for fault in [Fault.off_beat, Fault.off_beat, Fault.too_fast] {
    expect viewer.show(scene()).status == lost_by(:left, fault)
  }
}

test "knocks add up, and neither a new swing nor the sensor's cover undoes them" {
  eye = each(Eye.all)
  var viewer = Viewer.new([])
  viewer.knock(eye, 300)
  viewer.knock(eye, 300)
  viewer.set_swing(eye, Swing { reach: 310 })
  viewer.set_sensor_covered(eye, false)
  expect viewer.show([]).status == lost_by(eye, :off_beat)
}

// While a mirror is in step, its table makes up for its drift.

test "a mirror works its way back to the beat while the picture is lit" {
  eye = each(Eye.all)
  var viewer = Viewer.new([])
  viewer.knock(eye, 400)
  for lag in [400, 200, 100, 50] {
    expect viewer.flash_times(eye) is some(times) and times[192] == 15_005 + lag
    expect viewer.show([]).status == :lit
  }
}

test "each eye's flash times follow its own mirror" {
  var viewer = Viewer.new([])
  viewer.knock(:right, 100)
  expect viewer.flash_times(:left) is some(times) and times[192] == 15_005
  expect viewer.flash_times(:right) is some(later) and later[192] == 15_105
  viewer.knock(:right, 1000)
  expect viewer.flash_times(:right) is none
}

// A frame is exactly right, or else black in both eyes.

fn shades_of(seen: Picture) -> List<u8> {
  var shades = List<u8>()
  for x in 0..width { shades.extend(seen.column(x)) }
  shades
}

type RoughReach = Int where 200 <= it <= 420
type RoughPeriod = Int where 19_500 <= it <= 20_500
type RoughDelay = Int where -32_768 <= it <= 32_767
type RoughUpset = Upset<RoughReach, RoughPeriod, RoughDelay>

test "whatever is done to the mirrors, a frame is exact or black, and the picture comes back" (
  seed: Int,
  before_frames: [(Eye, RoughUpset)?; 6],
) {
  sprites = [Sprite { art: solid(450, 3, 2), x: -30, depth: 5 }] + random_scene(seed, 8)
  expected =
    (plain_picture(sprites, mixed_shifts, :left), plain_picture(sprites, mixed_shifts, :right))
  var viewer = Viewer.new(mixed_shifts)
  for before in before_frames {
    if before is some((eye, change)) { upset(edit viewer, eye, change) }
    frame = viewer.show(sprites)
    if frame.status is :lit {
      expect (shades_of(frame.left), shades_of(frame.right)) == expected
    } else {
      expect frame.left.is_black() and frame.right.is_black()
    }
  }

  for eye in Eye.all {
    viewer.set_swing(eye, Swing {})
    viewer.set_sensor_covered(eye, false)
  }

  for _ in 0..7 { _ = viewer.show([]) }
  frame = viewer.show(sprites)
  expect (shades_of(frame.left), shades_of(frame.right)) == expected
}
