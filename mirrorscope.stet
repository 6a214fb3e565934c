// A simulated stereo viewer. Each eye has one column of lights, and a swinging mirror that sweeps
// it across the view.

pub module

import ./parts/art
import ./parts/layout
import ./parts/screen

pub const width = screen.width
pub const height = screen.height

pub type Eye = screen.Eye
pub type Shade = screen.Shade
pub type Art = art.Art
pub type ArtError = art.ArtError
pub type Sprite = layout.Sprite
pub type UnknownDepth = layout.UnknownDepth
