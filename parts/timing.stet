// The numbers that the mirrors and their controller are both built to.
//
// A time is in microseconds from the frame clock's beat, when a mirror should be turning at the far
// right. A position is in columns from the middle of the picture. A frame goes like this:
//
//            left gate   picture   right gate
//                |     [         ]     |
//                                      1 ->  .      the sensor sees the mirror go out,
//                                      2 <- '       and come back,
//          .  <- 3                                  and cross the other gate.
//           '  ->      [ flashes ]                  The lights flash as it returns.

// There are 50 frames a second.
pub const frame_period = 20_000

// What a slow frame's clock can show, and how far it can be stepped.
pub type Time = Int where 0 <= it <= frame_period
pub type Microseconds = Int where it >= 0

// How far the sensor's two gates are from the middle. It times the mirror through each. They're
// outside the picture, so any mirror that the sensor can see swings wide enough to draw all of it.
pub const gate = 224

// When the sensor saw its mirror pass the gates: 1, 2 and 3 above.
pub data Reading { out: i32, back: i32, across: i32 }

// The time that's allowed for building a column, and so the least that there can be between
// flashes.
pub const build_time = 8

// How far a mirror may be from the beat, and its period from the frame's, while it's in step.
pub const max_lag = 500
pub const max_period_error = 400

// A mirror that takes this long from gate to gate leaves `build_time` between all of its flashes,
// at any period that's in step.
pub const min_crossing = 3850

// A reading spans half a swing, since 1 and 3 are at the same point on opposite sides.
pub fn Reading.half_period(self) -> Int { Int(@across) - @out }

// When the mirror turned, which was halfway between going out and coming back.
pub fn Reading.lag(self) -> Int { (Int(@out) + @back) / 2 }

pub fn Reading.crossing(self) -> Int { Int(@across) - @back }
