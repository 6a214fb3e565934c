// Stepping through a slow frame, and looking at it. slow_upsets.tests upsets one partway.

import ../mirrorscope { Eye, Viewer }
import ../parts/model { mixed_shifts, random_scene }
import ./helpers {
  Upset, is_dark, new_viewer, paused_at, scene, top_row, top_rows, upset, usual_frame,
}

// A look shows the frame as far as the clock has got.

test "column 0 takes 8 microseconds to build" {
  expect paused_at(each(0, 7)).look().left.next is some(unbuilt) and unbuilt.lights is none
  expect paused_at(8).look().left.next is some(built) and built.lights?.first() == 1
}

test "nothing flashes until the clock reaches column 0's time" {
  pause = paused_at(12_796).look()
  expect pause.time == 12_796 and pause.status == :lit
  for eye in [pause.left, pause.right] {
    expect eye.flashed == 0 and eye.picture.is_black() and eye.last is none
    expect eye.next is some(next)
      and next.number == 0
      and next.due == 12_797
      and next.lights is not none
  }

  expect paused_at(12_797).look().left.flashed == 1
}

test "a pause shows the picture so far, the last column and the next" {
  var viewer = paused_at(12_838)
  pause = viewer.look()
  expect top_row(pause.left.picture, 11) == "12340000000"
  expect top_row(pause.right.picture, 11) == "12ff0000000"
  for (eye, top_light) in [(pause.left, 4), (pause.right, 15)] {
    expect eye.flashed == 4
    expect eye.last is some(last) and last.number == 3 and last.lights[0] == top_light
    expect eye.next is some(next) and next.number == 4 and next.due == 12_851
  }

  viewer.step(7)
  building = viewer.look()
  viewer.step(1)
  built = viewer.look()
  expect building.time == 12_845 and built.time == 12_846
  for eye in [building.left, building.right] {
    expect eye.next is some(next) and next.lights is none
  }

  expect built.left.next?.lights?.first() == 5 and built.right.next?.lights?.first() == 15
}

test "the mirrors can be followed outside the picture, and the clock stops at 20,000" {
  var viewer = paused_at(0)
  for (duration, column) in [(0, 492), (10_000, -108), (5005, 192)] {
    viewer.step(duration)
    expect viewer.look().left.mirror_at == column and viewer.look().right.mirror_at == column
  }

  viewer.step(1_000_000)
  pause = viewer.look()
  expect pause.time == 20_000
  for eye in [pause.left, pause.right] {
    expect eye.flashed == 384 and eye.last?.number == 383 and eye.next is none
  }

  frame = viewer.finish()
  expect frame.status == :lit and frame == usual_frame()
  expect top_rows(frame, 11) == "123456fffab 12fff6789ab"
}

test "the mirrors swing in a dark frame, but there's nothing else to see" {
  var viewer = new_viewer()
  _ = viewer.show(scene())
  viewer.knock(:right, 5000)
  viewer.start(scene())
  viewer.step(15_005)
  pause = viewer.look()
  expect pause.status is :lost(_) and is_dark(pause.left) and is_dark(pause.right)
  expect pause.left.flashed == 0 and pause.right.flashed == 0
  expect pause.left.mirror_at == 192 and pause.right.mirror_at == -108
}

// An undisturbed frame ends as a whole one does.

test "a frame is the same if it's finished at once, or after any steps" {
  (steps, duration) = each((0, 0), (20_000, 1), (1, 1_000_000), (3, Int.max_value()))
  var viewer = new_viewer()
  viewer.start(scene())
  for _ in 0..steps { viewer.step(duration) }
  expect viewer.is_mid_frame()
  expect viewer.finish() == usual_frame()
  expect not viewer.is_mid_frame()
}

test "a slow frame keeps the sprites that it started with" {
  var viewer = new_viewer(), sprites = scene()
  viewer.start(sprites)
  sprites.clear()
  expect viewer.finish() == usual_frame()
}

type MildReach = Int where 215 <= it <= 405
type MildPeriod = Int where 19_550 <= it <= 20_450
type MildDelay = Int where -700 <= it <= 700
type MildUpset = Upset<MildReach, MildPeriod, MildDelay>

type SomeDuration = Int where 0 <= it <= 9000
data Turn { before: (Eye, MildUpset)?, is_slow: Bool, steps: [SomeDuration; 4] }

test "slow and whole frames mix freely" (seed: Int, turns: [Turn; 6]) {
  sprites = random_scene(seed, 8)
  var mixed = Viewer.new(mixed_shifts), whole = Viewer.new(mixed_shifts)
  for turn in turns {
    if turn.before is some((eye, change)) {
      upset(edit mixed, eye, change)
      upset(edit whole, eye, change)
    }

    if turn.is_slow {
      mixed.start(sprites)
      for duration in turn.steps {
        mixed.step(duration)
        _ = mixed.look()
      }
    }

    frame = if turn.is_slow { mixed.finish() } else { mixed.show(sprites) }
    expect frame == whole.show(sprites)
    for eye in Eye.all { expect mixed.flash_times(eye) == whole.flash_times(eye) }
  }
}
