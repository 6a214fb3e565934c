// Puts the mirrors, the controller and the eyes together, and runs them a frame at a time. This
// file has the viewer's state, and the steps that begin and end every frame. In its parts:
// - viewer_whole, viewer_slow and viewer_upsets have a caller's other calls, with their claims.
// - viewer_terms defines the words that those claims use.
// - slow_rules and table_rules prove the rules that span several calls.

import ./cells { Borrowed, Cells, Shared }
import ./flash_table as tables { FlashTable, all_land, table_for }
import ./layout { Layout, Sprite, UnknownDepth }
import ./mirror { Mirror, Swing }
import ./open_frame { OpenFrame }
import ./pause { Pause, Progress }
import ./picture { Picture }
import ./rules { shade_seen }
import ./scanner { Scanner }
import ./screen { Eye, X, height, width }
import ./sweep { Sweep, is_swept_up_to }
import ./sync { Fault, Lock, Status }
import ./timing { Microseconds }

part viewer_whole, viewer_slow, viewer_upsets, viewer_terms, slow_rules, table_rules

// What each eye saw in one swing of the mirrors.
pub data Frame { left: Picture, right: Picture, status: Status }

// The mirrors and the scanners are in the order of `Eye.all`.
pub type Viewer {
  shifts: List<Int>,
  mirrors: [Mirror; 2],
  scanners: [Scanner; 2],
  lock: Lock,

  // The frame that has been started, until it's finished. Without the Box, whole frames of large
  // sprites measured a fifth slower.
  slow: Box<OpenFrame<Shared>>? = none,
}
  claim @scanners[0].eye == :left and @scanners[1].eye == :right
  claim if @slow is some(slow) { slow.is_held_by(@scanners) }

// `shifts` has a number for each depth, nearest first: how many columns further right the left eye
// sees a sprite than the right eye does. The mirrors are already swinging in step.
pub fn Viewer.new(take shifts: List<Int>) -> Viewer {
  claim result.shifts == old shifts and result.lock.frames_to_wait == 0
  claim every actual in result.mirrors {
    actual.swing == Swing { reach: 300, period: 20_000 }
      and actual.lag == 0
      and not actual.is_sensor_covered
  }

  Viewer {
    shifts,
    mirrors: [Mirror {}, Mirror {}],
    scanners: [Scanner.new(:left), Scanner.new(:right)],
    lock: Lock.new(),
  }
}

// Whether a slow frame has been started, and hasn't been finished.
pub fn Viewer.is_mid_frame(self) -> Bool { @slow is not none }

// Returns when each column would flash in the next frame, in microseconds from its beat, or none if
// that eye's mirror is out of step. During a slow frame, it's that frame's table as it stands.
pub fn Viewer.flash_times(self, eye: Eye) -> [i32; width]? { table_for(@mirrors[Int(eye)].sense()) }

// Every frame begins here. Whole and slow ones differ only in how they hold the sprites' pixels,
// which is for the speed that cells.stet describes.
inline fn Viewer.open_frame<C: Cells>(edit self, sprites: [Sprite]) -> OpenFrame<C>
    fails UnknownDepth {
  from sprites

  if @is_mid_frame() { frame_is_unfinished() }
  scene = Layout<C>.new(sprites, @shifts)
  readings = [@mirrors[0].sense(), @mirrors[1].sense()]
  status = @lock.update(readings[0], readings[1])
  OpenFrame.new(scene, status, readings, edit @scanners)
}

// Every frame ends here, with the flashes that are left. Then the mirrors move on. Unless this and
// `open_frame` are inlined, bench/main.stet measures crowded whole frames up to a tenth slower.
inline fn Viewer.close_frame<C: Cells>(edit self, take frame: OpenFrame<C>) -> Frame {
  proved require not @is_mid_frame() and frame.is_held_by(@scanners)

  (left, right, status) = frame.finish(edit @scanners, @mirrors)
  for edit swinging in @mirrors { swinging.advance() }
  Frame { left, right, status }
}

// This can't be a failure, or a `require`, since either would ask more of the programs that only
// call `show`.
fn frame_is_unfinished() -> never { panic("a frame can't begin until the slow one is finished") }
