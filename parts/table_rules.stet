// The rule that lets a test of one new viewer's flash tables stand for all viewers. It's never run.

part of viewer

// A table depends on its own mirror and nothing else, and a lag that's in step only delays it. So
// what test/every_swing.stet finds for a new viewer's left eye holds for either eye of any viewer.
pub proof fn flash_times_follow_the_mirror(used: Viewer, eye: Eye, tested: Viewer) {
  require tested.mirror_of(:left) == Mirror { ..used.mirror_of(eye), lag: 0 }
  require not is_off_beat(used.mirror_of(eye))

  spec actual = used.mirror_of(eye)

  claim if used.flash_times(eye) returns late and tested.flash_times(:left) returns prompt {
    (late is none) == (prompt is none)
      and if late is some(times) and prompt is some(on_beat) {
        every x in 0..width {
          times[x] == on_beat[x] + actual.lag
            and actual.column_at(times[x]) == tested.mirror_of(:left).column_at(on_beat[x])
        }
      }
  }

  // `flash_times` only passes a reading to the table, so this is all there is to it.
  tables.lag_only_delays_the_flashes(actual, tested.mirror_of(:left))
}
