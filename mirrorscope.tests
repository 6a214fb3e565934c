import ./parts/model { mixed_shifts, plain_picture, random_scene, solid }
import ./tests/helpers { Upset, lit_pixels, lost_by, new_viewer, upset, watch }

fn shades_of(seen: Picture) -> List<u8> {
  var shades = List<u8>()
  for x in 0..width { shades.extend(seen.column(x)) }
  shades
}

type SmallShift = Int where -60 <= it <= 60
type InnerX = Int where 30 <= it <= 350

test "a sprite is on the same rows in both eyes, one shift apart, though the mirrors differ" (
  x: InnerX,
  y: Y,
  shift: SmallShift,
) {
  var viewer = Viewer.new([0, shift])
  viewer.set_swing(:left, Swing { reach: 230, period: 20_333 })
  viewer.set_swing(:right, Swing { reach: 380, period: 19_700 })
  viewer.knock(:right, -450)
  frame = viewer.show([Sprite { art: Art.parse("f.f\n.ff"), x, y, depth: 1 }])

  in_right = lit_pixels(frame.right)
  expect in_right.size == if y == height - 1 { 2 } else { 4 }
  expect in_right[0].1 == y and in_right.all(pixel => pixel.2 == 15)
  expect lit_pixels(frame.left)
    == in_right.map(((across, down, shade)) => (across + shift, down, shade))
}

test "each eye sees a different side of what's behind a near sprite" {
  var viewer = Viewer.new([2, 0])
  frame = viewer.show([
    Sprite { art: Art.parse("fff"), x: 1, depth: 0 },
    Sprite { art: Art.parse("12345"), x: 0, depth: 1 },
  ])

  expect frame.status == :lit
  expect frame.left.to_rows()[..6] == [1, 2, 15, 15, 15, 0]
  expect frame.right.to_rows()[..6] == [15, 15, 15, 4, 5, 0]
}

test "a knock on either mirror darkens both eyes until it has settled" {
  var viewer = new_viewer()
  expect watch(edit viewer, 1) == "lit"
  viewer.knock(each(Eye.all), each(-2000, 2000))
  expect watch(edit viewer, 6) == "lost lost relocking relocking lit lit"
}

test "both eyes stay dark for as long as either sensor is covered" {
  var viewer = new_viewer()
  eye = each(Eye.all)
  viewer.set_sensor_covered(eye, true)
  expect watch(edit viewer, 5) == "lost lost lost lost lost"
  viewer.set_sensor_covered(eye, false)
  expect watch(edit viewer, 4) == "relocking relocking lit lit"
}

test "a swing that's too narrow, wide, slow or quick darkens both eyes" {
  var viewer = new_viewer()
  viewer.set_swing(
    each(Eye.all),
    each(Swing { reach: 200 }, Swing { reach: 400 }, Swing { period: 20_500 }, Swing { period: 1 }),
  )

  expect watch(edit viewer, 4) == "lost lost lost lost"
}

test "what's done to a mirror is blamed on that mirror" {
  eye = each(Eye.all)
  var slowed = Viewer.new([]), covered = Viewer.new([]), widened = Viewer.new([])
  slowed.set_swing(eye, Swing { period: 21_000 })
  covered.set_sensor_covered(eye, true)
  widened.set_swing(eye, Swing { reach: 400 })
  expect slowed.show([]).status == lost_by(eye, :off_pace)
  expect covered.show([]).status == lost_by(eye, :no_signal)
  expect widened.show([]).status == lost_by(eye, :too_fast)
}

test "knocks add up, and neither a new swing nor the sensor's cover undoes them" {
  eye = each(Eye.all)
  var viewer = Viewer.new([])
  viewer.knock(eye, 300)
  viewer.knock(eye, 300)
  viewer.set_swing(eye, Swing { reach: 310 })
  viewer.set_sensor_covered(eye, false)
  expect viewer.show([]).status == lost_by(eye, :off_beat)
}

test "a mirror works its way back to the beat while the picture is lit" {
  eye = each(Eye.all)
  var viewer = Viewer.new([])
  viewer.knock(eye, 400)
  for lag in [400, 200, 100, 50] {
    expect viewer.flash_times(eye) is some(times) and times[192] == 15_005 + lag
    expect viewer.show([]).status == :lit
  }
}

test "a refused frame takes no time" {
  var viewer = Viewer.new([0])
  viewer.knock(:left, 900)
  expect viewer.show([Sprite { art: solid(1, 1, 1), depth: 1 }]) fails UnknownDepth {
    sprite: 0,
    depth: 1,
  }

  expect viewer.show([]).status == lost_by(:left, :off_beat)
}

test "each eye's flash times follow its own mirror" {
  var viewer = Viewer.new([])
  viewer.knock(:right, 100)
  expect viewer.flash_times(:left) is some(times) and times[192] == 15_005
  expect viewer.flash_times(:right) is some(later) and later[192] == 15_105
  viewer.knock(:right, 1000)
  expect viewer.flash_times(:right) is none
}

type RoughReach = Int where 200 <= it <= 420
type RoughPeriod = Int where 19_500 <= it <= 20_500
type RoughDelay = Int where -32_768 <= it <= 32_767
type RoughUpset = Upset<RoughReach, RoughPeriod, RoughDelay>

test "whatever is done to the mirrors, a frame is exact or black, and the picture comes back" (
  seed: Int,
  before_frames: [(Eye, RoughUpset)?; 6],
) {
  sprites = [Sprite { art: solid(450, 3, 2), x: -30, depth: 5 }] + random_scene(seed, 8)
  expected =
    (plain_picture(sprites, mixed_shifts, :left), plain_picture(sprites, mixed_shifts, :right))
  var viewer = Viewer.new(mixed_shifts)
  for before in before_frames {
    if before is some((eye, change)) { upset(edit viewer, eye, change) }
    frame = viewer.show(sprites)
    if frame.status is :lit {
      expect (shades_of(frame.left), shades_of(frame.right)) == expected
    } else {
      expect frame.left.is_black() and frame.right.is_black()
    }
  }

  for eye in Eye.all {
    viewer.set_swing(eye, Swing {})
    viewer.set_sensor_covered(eye, false)
  }

  for _ in 0..7 { _ = viewer.show([]) }
  frame = viewer.show(sprites)
  expect (shades_of(frame.left), shades_of(frame.right)) == expected
}
