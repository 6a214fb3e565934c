// Puts the mirrors, the controller and the eyes together, and runs them a frame at a time.

import ./cells { Borrowed, Cells, Shared }
import ./flash_table as tables { FlashTable, all_land, table_for }
import ./layout { Layout, Sprite, UnknownDepth }
import ./mirror { Mirror, Swing }
import ./open_frame { OpenFrame }
import ./pause { Pause, Progress }
import ./picture { Picture }
import ./rules { shade_seen }
import ./scanner { Scanner }
import ./screen { Eye, X, height, width }
import ./sweep { Sweep }
import ./sync { Fault, Lock, Status }
import ./timing { Microseconds }

part slow_rules

// What each eye saw in one swing of the mirrors.
pub data Frame { left: Picture, right: Picture, status: Status }

// The mirrors and the scanners are in the order of `Eye.all`.
pub type Viewer {
  shifts: List<Int>,
  mirrors: [Mirror; 2],
  scanners: [Scanner; 2],
  lock: Lock,

  // The frame that has been started, until it's finished. Without the Box, whole frames of large
  // sprites measured a fifth slower.
  slow: Box<OpenFrame<Shared>>? = none,
}
  claim @scanners[0].eye == :left and @scanners[1].eye == :right
  claim if @slow is some(slow) { slow.is_held_by(@scanners) }

// `shifts` has a number for each depth, nearest first: how many columns further right the left eye
// sees a sprite than the right eye does. The mirrors are already swinging in step.
pub fn Viewer.new(take shifts: List<Int>) -> Viewer {
  claim result.shifts == old shifts and result.lock.frames_to_wait == 0
  claim every actual in result.mirrors {
    actual.swing == Swing { reach: 300, period: 20_000 }
      and actual.lag == 0
      and not actual.is_sensor_covered
  }

  Viewer {
    shifts,
    mirrors: [Mirror {}, Mirror {}],
    scanners: [Scanner.new(:left), Scanner.new(:right)],
    lock: Lock.new(),
  }
}

// Runs one frame. Among sprites at one depth, later ones cover earlier ones. It panics if a slow
// frame hasn't been finished.
pub fn Viewer.show(edit self, sprites: [Sprite]) -> Frame fails UnknownDepth {
  claim fails == sprites.any(sprite => not (0 <= sprite.depth < @shifts.size))
  claim if fails { identical(self, old self) }
  claim not (old self).is_mid_frame()

  // The error names the first sprite whose depth has no shift.
  claim if fails UnknownDepth { sprite: at, depth } {
    sprites.get(at)?.depth == depth
      and @shifts.get(depth) is none
      and every earlier in sprites[..at] { @shifts.get(earlier.depth) is not none }
  }

  // The first two exceptions are where the results of trigonometry become integers.
  claim never panics except [Mirror.sense, tables.nearest_tick, frame_is_unfinished]
  claim before frame_is_unfinished { (old self).is_mid_frame() }
  claim terminates

  // In a lit frame, each eye sees just what rules.stet says, if its flashes land on their columns.
  // That they always do depends on trigonometry, and is left to test/every_swing.stet.
  claim if succeeds and result.status is :lit {
    every eye: Eye {
      if (old self).flash_times(eye) is some(times) and all_land(times, (old self).mirror_of(eye)) {
        is_view_of(if eye is :left { result.left } else { result.right }, sprites, @shifts, eye)
      }
    }
  }

  // It's lit whenever both mirrors have a table of flash times, and it isn't waiting to relock.
  claim if succeeds {
    (result.status is :lit)
      == ((old self).flash_times(:left) is not none
        and (old self).flash_times(:right) is not none
        and old @lock.frames_to_wait == 0)
  }

  // Whatever makes the frame dark makes it dark for both eyes.
  claim if succeeds and result.status is not :lit {
    result.left.is_black() and result.right.is_black()
  }

  // These two go by how the mirrors really move, and not by what the sensors make of it.
  claim if succeeds and (is_astray(old @mirrors[0]) or is_astray(old @mirrors[1])) {
    result.status is :lost(_)
  }

  claim if succeeds and result.status is :lost(faults) {
    may_be_blamed(old @mirrors[0], faults.left) and may_be_blamed(old @mirrors[1], faults.right)
  }

  // It's never lost without a reason.
  claim if succeeds and result.status is :lost(faults) {
    faults.left is not none or faults.right is not none
  }

  // After a lost frame, it waits for two good ones.
  claim if succeeds {
    match result.status {
      :lost(_) => @lock.frames_to_wait == 2
      :relocking => @lock.frames_to_wait == old @lock.frames_to_wait - 1
      :lit => @lock.frames_to_wait == 0 and old @lock.frames_to_wait == 0
    }
  }

  // Both mirrors move on, whether or not the frame is lit.
  claim if succeeds {
    @mirrors[0].is_a_frame_after(old @mirrors[0]) and @mirrors[1].is_a_frame_after(old @mirrors[1])
  }

  // Nothing else is kept for the next frame, so no picture can be.
  claim identical(self, Viewer { ..old self, mirrors: @mirrors, scanners: @scanners, lock: @lock })
  claim every eye in 0..2 { @scanners[eye].differs_only_in_columns(old @scanners[eye]) }

  // Nothing is painted or seen but by a sweep, whose claims say how.
  claim never uses Layout.paint except [Sweep.begin, Sweep.run_until]
  claim never uses Picture.expose except [Sweep.run_until]

  frame = @open_frame<Borrowed>(sprites)
  @close_frame(frame)
}

// Every frame begins here. Whole and slow ones differ only in how they hold the sprites' pixels,
// which is for the speed that cells.stet describes.
inline fn Viewer.open_frame<C: Cells>(edit self, sprites: [Sprite]) -> OpenFrame<C>
    fails UnknownDepth {
  from sprites

  if @is_mid_frame() { frame_is_unfinished() }
  scene = Layout<C>.new(sprites, @shifts)
  readings = [@mirrors[0].sense(), @mirrors[1].sense()]
  status = @lock.update(readings[0], readings[1])
  OpenFrame.new(scene, status, readings, edit @scanners)
}

// Every frame ends here, with the flashes that are left. Then the mirrors move on.
fn Viewer.close_frame<C: Cells>(edit self, take frame: OpenFrame<C>) -> Frame {
  proved require not @is_mid_frame() and frame.is_held_by(@scanners)

  (left, right, status) = frame.finish(edit @scanners, @mirrors)
  for edit swinging in @mirrors { swinging.advance() }
  Frame { left, right, status }
}

// Starts a slow frame, with its clock at 0. It's refused just as `show` would be.
pub fn Viewer.start(edit self, sprites: [Sprite]) fails UnknownDepth {
  claim fails == sprites.any(sprite => not (0 <= sprite.depth < @shifts.size))
  claim if fails { identical(self, old self) }
  claim not (old self).is_mid_frame()
  claim if succeeds {
    @slow is some(slow)
      and slow.time == 0
      and every sweep in [slow.left, slow.right] { sweep.flashed == 0 and sweep.ready_at == 8 }
  }

  claim if succeeds and (old self).tables_land() { @is_on_course(sprites) }
  claim identical(self, Viewer { ..old self, scanners: @scanners, lock: @lock, slow: @slow })
  claim every eye in 0..2 { @scanners[eye].differs_only_in_columns(old @scanners[eye]) }
  claim before Layout.paint(_, _, x, _) { x == 0 }

  claim never panics except [Mirror.sense, tables.nearest_tick, frame_is_unfinished]
  claim before frame_is_unfinished { (old self).is_mid_frame() }
  claim terminates

  @slow = Box.of(@open_frame<Shared>(sprites))
}

// Whether a slow frame has been started, and hasn't been finished.
pub fn Viewer.is_mid_frame(self) -> Bool { @slow is not none }

// Moves the slow frame's clock on, as far as 20,000, and makes the flashes that it reaches.
pub fn Viewer.step(edit self, duration: Microseconds) {
  claim old @slow is some(before)
    and @slow is some(after)
    and after.time == min(before.time + duration, 20_000)
    and after.status == before.status
    and identical(after.scene, before.scene)
    and every eye: Eye {
      after.sweep_of(eye).has_run_from(before.sweep_of(eye), after.time)
    }

  claim identical(self, Viewer { ..old self, scanners: @scanners, slow: @slow })
  claim every eye in 0..2 { @scanners[eye].differs_only_in_columns(old @scanners[eye]) }

  claim never panics except [no_frame_is_started]
  claim before no_frame_is_started { not (old self).is_mid_frame() }
  claim terminates

  edit slow = @slow else no_frame_is_started()
  slow.step(duration, edit @scanners, @mirrors)
}

// Returns the slow frame as it stands.
pub fn Viewer.look(self) -> Pause {
  claim @slow is some(slow) and result.time == slow.time and result.status == slow.status
  claim @shows_its_columns(:left, result.left) and @shows_its_columns(:right, result.right)
  claim if result.status is not :lit {
    result.left.picture.is_black() and result.right.picture.is_black()
  }

  // So the lights can only come from the scanners.
  claim never uses Layout.paint

  claim never panics except [Mirror.points_at, no_frame_is_started]
  claim before no_frame_is_started { not @is_mid_frame() }

  slow = @slow else no_frame_is_started()
  slow.look(@scanners, @mirrors)
}

// Runs what's left of the slow frame.
pub fn Viewer.finish(edit self) -> Frame {
  claim old @slow is some(slow) and result.status == slow.status
  claim if result.status is not :lit { result.left.is_black() and result.right.is_black() }
  claim every eye: Eye {
    if old @slow is some(slow)
        and slow.sweep_of(eye).is_on_course(slow.scene, eye, (old self).mirror_of(eye)) {
      every x in 0..width {
        every y in 0..height {
          (if eye is :left { result.left } else { result.right }).shade_at(x, y)
            == slow.scene.shade_at(eye, x, y)
        }
      }
    }
  }

  claim @mirrors[0].is_a_frame_after(old @mirrors[0])
    and @mirrors[1].is_a_frame_after(old @mirrors[1])

  // Nothing else is kept for the next frame, so no picture can be.
  claim identical(self, Viewer { ..old self, mirrors: @mirrors, scanners: @scanners, slow: none })
  claim every eye in 0..2 { @scanners[eye].differs_only_in_columns(old @scanners[eye]) }

  claim never panics except [no_frame_is_started]
  claim before no_frame_is_started { not (old self).is_mid_frame() }
  claim terminates

  slow = @slow.take() else no_frame_is_started()
  @close_frame(take slow.value)
}

// This can't be a failure, or a `require`, since either would ask more of the programs that only
// call `show`.
fn frame_is_unfinished() -> never { panic("a frame can't begin until the slow one is finished") }

fn no_frame_is_started() -> never { panic("no slow frame has been started") }

// Changes how a mirror swings. Like the next two, it takes effect at once in a slow frame.
pub fn Viewer.set_swing(edit self, eye: Eye, swing: Swing) {
  claim @mirror_of(eye) == Mirror { ..(old self).mirror_of(eye), swing }
  claim @differs_only_in_mirror(old self, eye)
  claim if @flash_times(eye) returns corrected { @is_judged_from(old self, eye, corrected) }
  claim never panics except [Mirror.sense, tables.nearest_tick]

  @upset(eye, Mirror { ..@mirrors[Int(eye)], swing })
}

// Makes a mirror late by some microseconds, or early if they're negative. It then works its way
// back to the beat.
pub fn Viewer.knock(edit self, eye: Eye, delay: Int) {
  claim @mirror_of(eye).is_knocked_from((old self).mirror_of(eye), delay)
  claim @differs_only_in_mirror(old self, eye)
  claim if @flash_times(eye) returns corrected { @is_judged_from(old self, eye, corrected) }
  claim never panics except [Mirror.sense, tables.nearest_tick]

  var knocked = copy @mirrors[Int(eye)]
  knocked.knock(delay)
  @upset(eye, knocked)
}

pub fn Viewer.set_sensor_covered(edit self, eye: Eye, is_covered: Bool) {
  claim @mirror_of(eye) == Mirror { ..(old self).mirror_of(eye), is_sensor_covered: is_covered }
  claim @differs_only_in_mirror(old self, eye)
  claim if @flash_times(eye) returns corrected { @is_judged_from(old self, eye, corrected) }
  claim never panics except [Mirror.sense, tables.nearest_tick]

  @upset(eye, Mirror { ..@mirrors[Int(eye)], is_sensor_covered: is_covered })
}

fn Viewer.upset(edit self, eye: Eye, changed: Mirror) {
  claim never panics except [Mirror.sense, tables.nearest_tick]
  claim never uses Layout.paint

  @mirrors[Int(eye)] = changed
  if edit @slow is some(slow) { slow.judge(eye, changed.sense(), edit @lock) }
}

// Returns when each column would flash in the next frame, in microseconds from its beat, or none if
// that eye's mirror is out of step. During a slow frame, it's that frame's table as it stands.
pub fn Viewer.flash_times(self, eye: Eye) -> [i32; width]? { table_for(@mirrors[Int(eye)].sense()) }

// A table depends on its own mirror and nothing else, and a lag that's in step only delays it. So
// what test/every_swing.stet finds for a new viewer's left eye holds for either eye of any viewer.
pub proof fn flash_times_follow_the_mirror(used: Viewer, eye: Eye, tested: Viewer) {
  require tested.mirror_of(:left) == Mirror { ..used.mirror_of(eye), lag: 0 }
  require not is_off_beat(used.mirror_of(eye))

  spec actual = used.mirror_of(eye)

  claim if used.flash_times(eye) returns late and tested.flash_times(:left) returns prompt {
    (late is none) == (prompt is none)
      and if late is some(times) and prompt is some(on_beat) {
        every x in 0..width {
          times[x] == on_beat[x] + actual.lag
            and actual.column_at(times[x]) == tested.mirror_of(:left).column_at(on_beat[x])
        }
      }
  }

  // `flash_times` only passes a reading to the table, so this is all there is to it.
  tables.lag_only_delays_the_flashes(actual, tested.mirror_of(:left))
}

spec fn is_view_of(seen: Picture, sprites: [Sprite], shifts: [Int], eye: Eye) -> Bool {
  every x in 0..width {
    every y in 0..height {
      seen.shade_at(x, y) == shade_seen(sprites, shifts, eye, x, y)
    }
  }
}

// The last column and the next are there just when they should be, and have the lights that the
// scanner holds, which are those columns of the scene.
spec fn Viewer.shows_its_columns(self, eye: Eye, seen: Progress) -> Bool {
  slow = @slow else return false
  sweep = slow.sweep_of(eye)
  seen.flashed == sweep.flashed
    and seen.picture == sweep.seen
    and (seen.last is not none) == (slow.status is :lit and seen.flashed > 0)
    and (seen.next is not none) == (slow.status is :lit and seen.flashed < width)
    and (if seen.last is some(last) {
      last.number == seen.flashed - 1 and @is_real_column(eye, last.number, last.lights)
    })
    and if seen.next is some(next) {
      next.number == seen.flashed
        and sweep.times is some(times)
        and next.due == times[next.number]
        and (next.lights is none) == (slow.time < sweep.ready_at)
        and if next.lights is some(lights) { @is_real_column(eye, next.number, lights) }
    }
}

spec fn Viewer.is_real_column(self, eye: Eye, x: X, lights: [u8]) -> Bool {
  slow = @slow else return false
  lights == @scanners[Int(eye)].lights(x)
    and every y in 0..height { lights.get(y) == slow.scene.shade_at(eye, x, y) }
}

spec fn Viewer.mirror_of(self, eye: Eye) -> Mirror {
  if eye is :left { @mirrors[0] } else { @mirrors[1] }
}

spec fn other_eye(eye: Eye) -> Eye {
  if eye is :left { :right } else { :left }
}

// In a slow frame, an upset also has that frame judged again, which can set the wait to relock.
spec fn Viewer.differs_only_in_mirror(self, before: Viewer, eye: Eye) -> Bool {
  @mirror_of(other_eye(eye)) == before.mirror_of(other_eye(eye))
    and if before.slow is none {
      identical(self, Viewer { ..before, mirrors: @mirrors })
    } else {
      identical(self, Viewer { ..before, mirrors: @mirrors, lock: @lock, slow: @slow })
    }
}

// What an upset does to a slow frame, if there is one. `corrected` is the mirror's new table.
spec fn Viewer.is_judged_from(self, earlier: Viewer, eye: Eye, corrected: FlashTable?) -> Bool {
  before = earlier.slow else return @slow is none
  after = @slow else return false
  if before.status is :lost(_) { return identical(after, before) and @lock == earlier.lock }

  was = before.sweep_of(eye)
  survives = corrected is some(times)
    and (before.status is :relocking
      or was.flashed == width
      or (times[was.flashed] > before.time and times[was.flashed] >= was.ready_at))

  if after.time != before.time or not identical(after.scene, before.scene) { return false }
  if survives {
    after.status == before.status
      and @lock == earlier.lock
      and identical(after.sweep_of(other_eye(eye)), before.sweep_of(other_eye(eye)))
      and after.sweep_of(eye).is_retimed_from(was, corrected)
  } else {
    :lost(faults) = after.status else return false
    (own, other) = if eye is :left {
      (faults.left, faults.right)
    } else {
      (faults.right, faults.left)
    }

    own is not none
      and may_be_blamed(@mirror_of(eye), own)
      and other is none
      and @lock.frames_to_wait == 2
  }
}

// The limits are written out here as README.md gives them, so that a slip in the controller's own
// constants can't change the claims.
spec fn is_hidden(actual: Mirror) -> Bool { actual.is_sensor_covered or actual.swing.reach <= 224 }
spec fn is_off_pace(actual: Mirror) -> Bool { not (19_600 <= actual.swing.period <= 20_401) }
spec fn is_off_beat(actual: Mirror) -> Bool { not (-500 <= actual.lag <= 500) }

spec fn is_astray(actual: Mirror) -> Bool {
  is_hidden(actual) or is_off_pace(actual) or is_off_beat(actual)
}

// A mirror is blamed for the first fault that it has. Whether a swing is too fast depends on
// trigonometry, which is left to the tests.
spec fn may_be_blamed(actual: Mirror, fault: Fault?) -> Bool {
  match fault {
    some(:no_signal) => is_hidden(actual)
    some(:off_pace) => is_off_pace(actual) and not is_hidden(actual)
    some(:off_beat) => is_off_beat(actual) and not is_hidden(actual) and not is_off_pace(actual)
    some(:too_fast) | none => not is_astray(actual)
  }
}
