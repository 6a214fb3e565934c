// The two rules about a slow frame from start to finish. Each is a function that makes the calls
// that a caller would, and is proved to return true. Neither is ever run.

part of viewer

// However a frame is cut into steps, it ends as a whole one does. A look can't change the viewer.
pub fn steps_change_nothing(
  viewer: Viewer,
  sprites: [Sprite],
  steps: [Microseconds],
) -> ProofOnly<Bool> {
  claim if succeeds { result }

  var whole = copy viewer, stepped = copy viewer
  expected = whole.show(sprites)
  prove if viewer.tables_land() and expected.status is :lit {
    is_view_of(expected.left, sprites, viewer.shifts, :left)
      and is_view_of(expected.right, sprites, viewer.shifts, :right)
  }

  stepped.start(sprites)
  for duration in steps {
    invariant if viewer.tables_land() { stepped.is_on_course(sprites) }

    stepped.step(duration)
  }

  frame = stepped.finish()

  proof_only(
    frame.status == expected.status
      and identical(stepped, Viewer { ..whole, scanners: stepped.scanners })
      and if viewer.tables_land() or frame.status is not :lit {
        look_alike(frame.left, expected.left) and look_alike(frame.right, expected.right)
      },
  )
}

pub type Action = step(Microseconds) | swing(Eye, Swing) | knock(Eye, Int) | cover(Eye, Bool)

// Whatever is done at the pauses, a frame ends lit, with the right pictures, or black in both eyes.
pub fn a_frame_is_right_or_black(
  take viewer: Viewer,
  sprites: [Sprite],
  actions: [Action],
) -> ProofOnly<Bool> {
  claim if succeeds { result }

  spec shifts = viewer.shifts
  spec var all_landed = viewer.tables_land()
  viewer.start(sprites)
  for action in actions {
    invariant viewer.shifts == shifts
    invariant if all_landed { viewer.is_on_course(sprites) }

    match action {
      :step(duration) => viewer.step(duration)
      :swing(eye, swing) => viewer.set_swing(eye, swing)
      :knock(eye, delay) => viewer.knock(eye, delay)
      :cover(eye, is_covered) => viewer.set_sensor_covered(eye, is_covered)
    }

    spec all_landed = all_landed and viewer.tables_land()
  }

  frame = viewer.finish()
  proof_only(
    if frame.status is :lit {
      if all_landed {
        is_view_of(frame.left, sprites, shifts, :left)
          and is_view_of(frame.right, sprites, shifts, :right)
      }
    } else {
      frame.left.is_black() and frame.right.is_black()
    }
  )
}

spec fn look_alike(a: Picture, b: Picture) -> Bool {
  every x in 0..width {
    every y in 0..height { a.shade_at(x, y) == b.shade_at(x, y) }
  }
}
