// A simulated stereo viewer. Each eye has one column of lights, and a swinging mirror that sweeps
// it across the view. Make a `Viewer`, and give its `show` a list of sprites for each frame. To
// watch one in slow motion, `start` it, `step` it and `finish` it.

pub module

import ./parts/art
import ./parts/layout
import ./parts/mirror
import ./parts/pause
import ./parts/picture
import ./parts/screen
import ./parts/sync
import ./parts/timing
import ./parts/viewer

pub type Viewer = viewer.Viewer

// What goes in.
pub type Art = art.Art
pub type ArtError = art.ArtError
pub type Shade = screen.Shade
pub type Sprite = layout.Sprite
pub type UnknownDepth = layout.UnknownDepth

// What comes out.
pub const width = screen.width
pub const height = screen.height
pub type X = screen.X
pub type Y = screen.Y
pub type Frame = viewer.Frame
pub type Picture = picture.Picture
pub type Status = sync.Status
pub type Faults = sync.Faults
pub type Fault = sync.Fault

// A frame in slow motion.
pub type Time = timing.Time
pub type Microseconds = timing.Microseconds
pub type Pause = pause.Pause
pub type Progress = pause.Progress
pub type LastColumn = pause.LastColumn
pub type NextColumn = pause.NextColumn

// What can be done to the mirrors.
pub type Eye = screen.Eye
pub type Swing = mirror.Swing
pub type Reach = mirror.Reach
pub type Period = mirror.Period
