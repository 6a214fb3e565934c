// A frame that's run in steps, and can be looked at between them.

part of viewer

// Starts a slow frame, with its clock at 0. It's refused just as `show` would be.
pub fn Viewer.start(edit self, sprites: [Sprite]) fails UnknownDepth {
  claim fails == sprites.any(sprite => not (0 <= sprite.depth < @shifts.size))
  claim if fails { identical(self, old self) }
  claim not (old self).is_mid_frame()
  claim if succeeds {
    @slow is some(slow)
      and slow.time == 0
      and every sweep in [slow.left, slow.right] { sweep.flashed == 0 and sweep.ready_at == 8 }
  }

  claim if succeeds and (old self).tables_land() { @is_on_course(sprites) }
  claim identical(self, Viewer { ..old self, scanners: @scanners, lock: @lock, slow: @slow })
  claim every eye in 0..2 { @scanners[eye].differs_only_in_columns(old @scanners[eye]) }
  claim before Layout.paint(_, _, x, _) { x == 0 }

  claim never panics except [Mirror.sense, tables.nearest_tick, frame_is_unfinished]
  claim before frame_is_unfinished { (old self).is_mid_frame() }
  claim terminates

  @slow = Box.of(@open_frame<Shared>(sprites))
}

// Moves the slow frame's clock on, as far as 20,000, and makes the flashes that it reaches.
pub fn Viewer.step(edit self, duration: Microseconds) {
  claim old @slow is some(before)
    and @slow is some(after)
    and after.time == min(before.time + duration, 20_000)
    and after.status == before.status
    and identical(after.scene, before.scene)
    and every eye: Eye {
      after.sweep_of(eye).has_run_from(before.sweep_of(eye), after.time)
    }

  claim identical(self, Viewer { ..old self, scanners: @scanners, slow: @slow })
  claim every eye in 0..2 { @scanners[eye].differs_only_in_columns(old @scanners[eye]) }

  claim never panics except [no_frame_is_started]
  claim before no_frame_is_started { not (old self).is_mid_frame() }
  claim terminates

  edit slow = @slow else no_frame_is_started()
  slow.step(duration, edit @scanners, @mirrors)
}

// Returns the slow frame as it stands.
pub fn Viewer.look(self) -> Pause {
  claim @slow is some(slow) and result.time == slow.time and result.status == slow.status
  claim @shows_its_columns(:left, result.left) and @shows_its_columns(:right, result.right)
  claim if result.status is not :lit {
    result.left.picture.is_black() and result.right.picture.is_black()
  }

  // So the lights can only come from the scanners.
  claim never uses Layout.paint

  claim never panics except [Mirror.points_at, no_frame_is_started]
  claim before no_frame_is_started { not @is_mid_frame() }

  slow = @slow else no_frame_is_started()
  slow.look(@scanners, @mirrors)
}

// Runs what's left of the slow frame.
pub fn Viewer.finish(edit self) -> Frame {
  claim old @slow is some(slow) and result.status == slow.status
  claim if result.status is not :lit { result.left.is_black() and result.right.is_black() }
  claim every eye: Eye {
    if old @slow is some(slow)
        and slow.sweep_of(eye).is_on_course(slow.scene, eye, (old self).mirror_of(eye)) {
      is_swept_up_to(result.picture_of(eye), slow.scene, eye, width)
    }
  }

  claim @mirrors[0].is_a_frame_after(old @mirrors[0])
    and @mirrors[1].is_a_frame_after(old @mirrors[1])

  // Nothing else is kept for the next frame, so no picture can be.
  claim identical(self, Viewer { ..old self, mirrors: @mirrors, scanners: @scanners, slow: none })
  claim every eye in 0..2 { @scanners[eye].differs_only_in_columns(old @scanners[eye]) }

  claim never panics except [no_frame_is_started]
  claim before no_frame_is_started { not (old self).is_mid_frame() }
  claim terminates

  slow = @slow.take() else no_frame_is_started()
  @close_frame(take slow.value)
}

fn no_frame_is_started() -> never { panic("no slow frame has been started") }
