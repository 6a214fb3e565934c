// The frames that are refused, and the calls that panic.

import sim
import tasks
import ../mirrorscope { Art, Sprite, UnknownDepth, Viewer }
import ../parts/model { solid }
import ./helpers { lost_by, new_viewer, paused_at, scene, usual_frame }

// A frame is refused if a sprite's depth has no shift.

test "a sprite's depth needs a shift, whether or not it's marked" {
  sprites = [Sprite { art: Art.parse("1").kept_in_view(each(true, false)), x: -5, depth: 2 }]
  var viewer = new_viewer()
  expect viewer.show(sprites) fails UnknownDepth { sprite: 0, depth: 2 }
  expect viewer.start(sprites) fails UnknownDepth { sprite: 0, depth: 2 }
}

test "a start that's refused names the first sprite whose depth has no shift" {
  var viewer = new_viewer(), message = ""
  sprites = [0, 5, -1].map(depth => Sprite { art: solid(1, 1, 1), depth })
  viewer.start(sprites) catch e { message = "{e}" }
  expect message == "sprite 1 is at depth 5, which has no shift"
  expect not viewer.is_mid_frame()
}

test "a refused frame takes no time" {
  var viewer = Viewer.new([0])
  viewer.knock(:left, 900)
  expect viewer.show([Sprite { art: solid(1, 1, 1), depth: 1 }]) fails UnknownDepth {
    sprite: 0,
    depth: 1,
  }

  expect viewer.show([]).status == lost_by(:left, :off_beat)
}

test "a start that's refused takes no time, and starts nothing" {
  var viewer = new_viewer()
  viewer.set_sensor_covered(:left, true)
  expect viewer.start([Sprite { art: Art.parse("1"), depth: 2 }]) fails UnknownDepth {
    sprite: 0,
    depth: 2,
  }

  viewer.set_sensor_covered(:left, false)
  expect not viewer.is_mid_frame()
  expect viewer.show(scene()) == usual_frame()
}

// A call that's made out of turn panics.

type Call = show | start | step | look | finish

// Makes the call on a copy of the viewer.
fn panics(viewer: Viewer, call: Call) -> Bool {
  tasks.isolated(() => {
    var misused = copy viewer
    match call {
      :show => _ = misused.show([]) catch _ { return false }
      :start => misused.start([]) catch _ {}
      :step => misused.step(1)
      :look => _ = misused.look()
      :finish => _ = misused.finish()
    }

    false
  }) catch _ {
    true
  }
}

test "no other frame can begin until a slow one is finished, even once its clock has stopped" {
  sim.allow_panics(1)
  expect panics(paused_at(each(0, 20_000)), each(Call.show, Call.start))
}

test "a frame can't be stepped, looked at or finished unless it has been started" {
  sim.allow_panics(1)
  var viewer = paused_at(0)
  _ = viewer.finish()
  expect panics(each(new_viewer(), viewer), each(Call.step, Call.look, Call.finish))
}
