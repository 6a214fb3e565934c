// The words that the viewer's claims are stated in. None of this is built.

part of viewer

// The pictures.

spec fn Frame.picture_of(self, eye: Eye) -> Picture {
  if eye is :left { @left } else { @right }
}

// The picture is just what rules.stet says that this eye should see. A frame keeps a layout and not
// its sprites, so the proofs get here in two links: `Layout.is_layout_of` ties the sprites to the
// layout, and `is_swept_up_to` ties the layout to the picture.
spec fn is_view_of(seen: Picture, sprites: [Sprite], shifts: [Int], eye: Eye) -> Bool {
  every x in 0..width {
    every y in 0..height {
      seen.shade_at(x, y) == shade_seen(sprites, shifts, eye, x, y)
    }
  }
}

// Each mirror that has a table puts those flashes on their own columns. This is the condition of
// `show`'s claim too, and test/every_swing.stet tests it.
spec fn Viewer.tables_land(self) -> Bool {
  every eye: Eye {
    @flash_times(eye) returns _
      and if @flash_times(eye) is some(times) { all_land(times, @mirror_of(eye)) }
  }
}

// The slow frame is of these sprites, and if it's lit, it's right so far and its flashes will land.
spec fn Viewer.is_on_course(self, sprites: [Sprite]) -> Bool {
  slow = @slow else return false
  slow.scene.is_layout_of(sprites, @shifts)
    and if slow.status is :lit {
      every eye: Eye {
        slow.sweep_of(eye).is_on_course(slow.scene, eye, @mirror_of(eye))
      }
    }
}

// What a look shows.

// The last column and the next are there just when they should be, and have the lights that the
// scanner holds, which are those columns of the scene.
spec fn Viewer.shows_its_columns(self, eye: Eye, seen: Progress) -> Bool {
  slow = @slow else return false
  sweep = slow.sweep_of(eye)
  seen.flashed == sweep.flashed
    and seen.picture == sweep.seen
    and (seen.last is not none) == (slow.status is :lit and seen.flashed > 0)
    and (seen.next is not none) == (slow.status is :lit and seen.flashed < width)
    and (if seen.last is some(last) {
      last.number == seen.flashed - 1 and @is_real_column(eye, last.number, last.lights)
    })
    and if seen.next is some(next) {
      next.number == seen.flashed
        and sweep.times is some(times)
        and next.due == times[next.number]
        and (next.lights is none) == (slow.time < sweep.ready_at)
        and if next.lights is some(lights) { @is_real_column(eye, next.number, lights) }
    }
}

spec fn Viewer.is_real_column(self, eye: Eye, x: X, lights: [u8]) -> Bool {
  slow = @slow else return false
  lights == @scanners[Int(eye)].lights(x)
    and every y in 0..height { lights.get(y) == slow.scene.shade_at(eye, x, y) }
}

// The mirrors, and what an upset does.

spec fn Viewer.mirror_of(self, eye: Eye) -> Mirror {
  if eye is :left { @mirrors[0] } else { @mirrors[1] }
}

spec fn other_eye(eye: Eye) -> Eye {
  if eye is :left { :right } else { :left }
}

// In a slow frame, an upset also has that frame judged again, which can set the wait to relock.
spec fn Viewer.differs_only_in_mirror(self, before: Viewer, eye: Eye) -> Bool {
  @mirror_of(other_eye(eye)) == before.mirror_of(other_eye(eye))
    and if before.slow is none {
      identical(self, Viewer { ..before, mirrors: @mirrors })
    } else {
      identical(self, Viewer { ..before, mirrors: @mirrors, lock: @lock, slow: @slow })
    }
}

// What an upset does to a slow frame, if there is one. `corrected` is the mirror's new table.
spec fn Viewer.is_judged_from(self, earlier: Viewer, eye: Eye, corrected: FlashTable?) -> Bool {
  before = earlier.slow else return @slow is none
  after = @slow else return false
  if before.status is :lost(_) { return identical(after, before) and @lock == earlier.lock }

  was = before.sweep_of(eye)
  survives = corrected is some(times)
    and (before.status is :relocking
      or was.flashed == width
      or (times[was.flashed] > before.time and times[was.flashed] >= was.ready_at))

  if after.time != before.time or not identical(after.scene, before.scene) { return false }
  if survives {
    after.status == before.status
      and @lock == earlier.lock
      and identical(after.sweep_of(other_eye(eye)), before.sweep_of(other_eye(eye)))
      and after.sweep_of(eye).is_retimed_from(was, corrected)
  } else {
    :lost(faults) = after.status else return false
    (own, other) = if eye is :left {
      (faults.left, faults.right)
    } else {
      (faults.right, faults.left)
    }

    own is not none
      and may_be_blamed(@mirror_of(eye), own)
      and other is none
      and @lock.frames_to_wait == 2
  }
}

// The faults.

// The limits are written out here as README.md gives them, so that a slip in the controller's own
// constants can't change the claims.
spec fn is_hidden(actual: Mirror) -> Bool { actual.is_sensor_covered or actual.swing.reach <= 224 }
spec fn is_off_pace(actual: Mirror) -> Bool { not (19_600 <= actual.swing.period <= 20_401) }
spec fn is_off_beat(actual: Mirror) -> Bool { not (-500 <= actual.lag <= 500) }

spec fn is_astray(actual: Mirror) -> Bool {
  is_hidden(actual) or is_off_pace(actual) or is_off_beat(actual)
}

// A mirror is blamed for the first fault that it has. Whether a swing is too fast depends on
// trigonometry, which is left to the tests.
spec fn may_be_blamed(actual: Mirror, fault: Fault?) -> Bool {
  match fault {
    some(:no_signal) => is_hidden(actual)
    some(:off_pace) => is_off_pace(actual) and not is_hidden(actual)
    some(:off_beat) => is_off_beat(actual) and not is_hidden(actual) and not is_off_pace(actual)
    some(:too_fast) | none => not is_astray(actual)
  }
}
