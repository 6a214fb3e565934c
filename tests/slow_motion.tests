// Slow frames, as a caller sees them. The numbered cases are the owner's.

import sim
import tasks
import ../mirrorscope { Art, Eye, Frame, Microseconds, Sprite, Swing, UnknownDepth, Viewer }
import ../parts/model { mixed_shifts, random_scene }

// The scene of README.md's example.
fn scene() -> List<Sprite> {
  [
    Sprite { art: Art.parse("fff"), x: 4, y: 0, depth: 0 },
    Sprite { art: Art.parse("123456789ab"), x: 0, y: 0, depth: 1 },
  ]
}

fn new_viewer() -> Viewer { Viewer.new([4, 0]) }

fn usual_frame() -> Frame {
  var viewer = new_viewer()
  viewer.show(scene())
}

// A new viewer that's this far into a slow frame.
fn paused_at(time: Microseconds) -> Viewer {
  var viewer = new_viewer()
  viewer.start(scene())
  viewer.step(time)
  viewer
}

test "case 2: a frame is the same if it's finished at once, or after any steps" {
  (steps, duration) = each((0, 0), (20_000, 1), (1, 1_000_000), (3, Int.max_value()))
  var viewer = new_viewer()
  viewer.start(scene())
  for _ in 0..steps { viewer.step(duration) }
  expect viewer.is_mid_frame()
  expect viewer.finish() == usual_frame()
  expect not viewer.is_mid_frame()
}

test "a start that's refused takes no time, and starts nothing" {
  var viewer = new_viewer()
  viewer.set_sensor_covered(:left, true)
  expect viewer.start([Sprite { art: Art.parse("1"), depth: 2 }]) fails UnknownDepth {
    sprite: 0,
    depth: 2,
  }

  viewer.set_sensor_covered(:left, false)
  expect not viewer.is_mid_frame()
  expect viewer.show(scene()) == usual_frame()
}

test "a slow frame keeps the sprites that it started with" {
  var viewer = new_viewer(), sprites = scene()
  viewer.start(sprites)
  sprites.clear()
  expect viewer.finish() == usual_frame()
}

type Call = show | start | step | finish

// Makes the call on a copy of the viewer.
fn panics(viewer: Viewer, call: Call) -> Bool {
  tasks.isolated(() => {
    var misused = copy viewer
    match call {
      :show => _ = misused.show([]) catch _ { return false }
      :start => misused.start([]) catch _ {}
      :step => misused.step(1)
      :finish => _ = misused.finish()
    }

    false
  }) catch _ {
    true
  }
}

test "no other frame can begin until a slow one is finished, even once its clock has stopped" {
  sim.allow_panics(1)
  expect panics(paused_at(each(0, 20_000)), each(Call.show, Call.start))
}

test "a frame can't be stepped or finished unless it has been started" {
  sim.allow_panics(1)
  var viewer = paused_at(0)
  _ = viewer.finish()
  expect panics(each(new_viewer(), viewer), each(Call.step, Call.finish))
}

type SomeReach = Int where 215 <= it <= 405
type SomePeriod = Int where 19_550 <= it <= 20_450
type SomeDelay = Int where -700 <= it <= 700
type Upset = swing(SomeReach, SomePeriod) | knock(SomeDelay) | cover(Bool)

fn upset(edit viewer: Viewer, eye: Eye, change: Upset) {
  match change {
    :swing(reach, period) => viewer.set_swing(eye, Swing { reach, period })
    :knock(delay) => viewer.knock(eye, delay)
    :cover(is_covered) => viewer.set_sensor_covered(eye, is_covered)
  }
}

type SomeDuration = Int where 0 <= it <= 9000
data Turn { before: (Eye, Upset)?, is_slow: Bool, steps: [SomeDuration; 4] }

test "slow and whole frames mix freely" (seed: Int, turns: [Turn; 6]) {
  sprites = random_scene(seed, 8)
  var mixed = Viewer.new(mixed_shifts), whole = Viewer.new(mixed_shifts)
  for turn in turns {
    if turn.before is some((eye, change)) {
      upset(edit mixed, eye, change)
      upset(edit whole, eye, change)
    }

    if turn.is_slow {
      mixed.start(sprites)
      for duration in turn.steps { mixed.step(duration) }
    }

    frame = if turn.is_slow { mixed.finish() } else { mixed.show(sprites) }
    expect frame == whole.show(sprites)
    for eye in Eye.all { expect mixed.flash_times(eye) == whole.flash_times(eye) }
  }
}
