// What a caller can do to a mirror, between frames or at a pause.

part of viewer

// Changes how a mirror swings. Like the next two, it takes effect at once in a slow frame.
pub fn Viewer.set_swing(edit self, eye: Eye, swing: Swing) {
  claim @mirror_of(eye) == Mirror { ..(old self).mirror_of(eye), swing }
  claim @differs_only_in_mirror(old self, eye)
  claim if @flash_times(eye) returns corrected { @is_judged_from(old self, eye, corrected) }
  claim never panics except [Mirror.sense, tables.nearest_tick]

  @upset(eye, Mirror { ..@mirrors[Int(eye)], swing })
}

// Makes a mirror late by some microseconds, or early if they're negative. It then works its way
// back to the beat.
pub fn Viewer.knock(edit self, eye: Eye, delay: Int) {
  claim @mirror_of(eye).is_knocked_from((old self).mirror_of(eye), delay)
  claim @differs_only_in_mirror(old self, eye)
  claim if @flash_times(eye) returns corrected { @is_judged_from(old self, eye, corrected) }
  claim never panics except [Mirror.sense, tables.nearest_tick]

  var knocked = copy @mirrors[Int(eye)]
  knocked.knock(delay)
  @upset(eye, knocked)
}

pub fn Viewer.set_sensor_covered(edit self, eye: Eye, is_covered: Bool) {
  claim @mirror_of(eye) == Mirror { ..(old self).mirror_of(eye), is_sensor_covered: is_covered }
  claim @differs_only_in_mirror(old self, eye)
  claim if @flash_times(eye) returns corrected { @is_judged_from(old self, eye, corrected) }
  claim never panics except [Mirror.sense, tables.nearest_tick]

  @upset(eye, Mirror { ..@mirrors[Int(eye)], is_sensor_covered: is_covered })
}

fn Viewer.upset(edit self, eye: Eye, changed: Mirror) {
  claim never panics except [Mirror.sense, tables.nearest_tick]
  claim never uses Layout.paint

  @mirrors[Int(eye)] = changed
  if edit @slow is some(slow) { slow.judge(eye, changed.sense(), edit @lock) }
}
