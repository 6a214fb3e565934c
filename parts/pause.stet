// What a caller can read while a slow frame is stopped. It's a copy, so it doesn't change as the
// frame goes on.

import ./picture { Picture }
import ./screen { X }
import ./sync { Status }
import ./timing { Time }

pub data Pause { time: Time, status: Status, left: Progress, right: Progress }

// One eye's part of a pause. Unless the frame is lit, its picture is black and it has no columns.
pub data Progress {
  // The column that the mirror points at, which may be outside the picture.
  mirror_at: Int,

  // How many columns have flashed, and what the eye has seen of them.
  flashed: Int,
  picture: Picture,

  last: LastColumn?,
  next: NextColumn?,
}

// Lights are listed from the top down.
pub data LastColumn { number: X, lights: List<u8> }

// It flashes when the clock reaches `due`, and has no lights while it's still being built.
pub data NextColumn { number: X, due: Int, lights: List<u8>? }
