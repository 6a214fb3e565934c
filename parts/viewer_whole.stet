// A frame that's run in one call.

part of viewer

// Runs one frame. Among sprites at one depth, later ones cover earlier ones. It panics if a slow
// frame hasn't been finished.
pub fn Viewer.show(edit self, sprites: [Sprite]) -> Frame fails UnknownDepth {
  claim fails == sprites.any(sprite => not (0 <= sprite.depth < @shifts.size))
  claim if fails { identical(self, old self) }
  claim not (old self).is_mid_frame()

  // The error names the first sprite whose depth has no shift.
  claim if fails UnknownDepth { sprite: at, depth } {
    sprites.get(at)?.depth == depth
      and @shifts.get(depth) is none
      and every earlier in sprites[..at] { @shifts.get(earlier.depth) is not none }
  }

  // The first two exceptions are where the results of trigonometry become integers.
  claim never panics except [Mirror.sense, tables.nearest_tick, frame_is_unfinished]
  claim before frame_is_unfinished { (old self).is_mid_frame() }
  claim terminates

  // In a lit frame, each eye sees just what rules.stet says, if its flashes land on their columns.
  // That they always do depends on trigonometry, and is left to test/every_swing.stet.
  claim if succeeds and result.status is :lit {
    every eye: Eye {
      if (old self).flash_times(eye) is some(times) and all_land(times, (old self).mirror_of(eye)) {
        is_view_of(result.picture_of(eye), sprites, @shifts, eye)
      }
    }
  }

  // It's lit whenever both mirrors have a table of flash times, and it isn't waiting to relock.
  claim if succeeds {
    (result.status is :lit)
      == ((old self).flash_times(:left) is not none
        and (old self).flash_times(:right) is not none
        and old @lock.frames_to_wait == 0)
  }

  // Whatever makes the frame dark makes it dark for both eyes.
  claim if succeeds and result.status is not :lit {
    result.left.is_black() and result.right.is_black()
  }

  // These two go by how the mirrors really move, and not by what the sensors make of it.
  claim if succeeds and (is_astray(old @mirrors[0]) or is_astray(old @mirrors[1])) {
    result.status is :lost(_)
  }

  claim if succeeds and result.status is :lost(faults) {
    may_be_blamed(old @mirrors[0], faults.left) and may_be_blamed(old @mirrors[1], faults.right)
  }

  // It's never lost without a reason.
  claim if succeeds and result.status is :lost(faults) {
    faults.left is not none or faults.right is not none
  }

  // After a lost frame, it waits for two good ones.
  claim if succeeds {
    match result.status {
      :lost(_) => @lock.frames_to_wait == 2
      :relocking => @lock.frames_to_wait == old @lock.frames_to_wait - 1
      :lit => @lock.frames_to_wait == 0 and old @lock.frames_to_wait == 0
    }
  }

  // Both mirrors move on, whether or not the frame is lit.
  claim if succeeds {
    @mirrors[0].is_a_frame_after(old @mirrors[0]) and @mirrors[1].is_a_frame_after(old @mirrors[1])
  }

  // Nothing else is kept for the next frame, so no picture can be.
  claim identical(self, Viewer { ..old self, mirrors: @mirrors, scanners: @scanners, lock: @lock })
  claim every eye in 0..2 { @scanners[eye].differs_only_in_columns(old @scanners[eye]) }

  // Nothing is painted or seen but by a sweep, whose claims say how.
  claim never uses Layout.paint except [Sweep.begin, Sweep.run_until]
  claim never uses Picture.expose except [Sweep.run_until]

  frame = @open_frame<Borrowed>(sprites)
  prove frame.scene.is_layout_of(sprites, @shifts)
  @close_frame(frame)
}
