// The story that slow.gif tells: one frame runs to its end, and a second is knocked dark partway.

import ./aquarium
import ../mirrorscope { Pause, Viewer }

// One picture of the film, and how long it's shown for.
pub data Shot { pause: Pause, caption: Text, centiseconds: u16 }

// Long enough to read a caption.
const reading_time: u16 = 500

type Filming { viewer: Viewer, shots: List<Shot> = [] }

pub fn shots() -> List<Shot> {
  var film = Filming { viewer: Viewer.new(aquarium.shifts) }

  film.viewer.start(aquarium.sprites_at(10))
  film.play(
    "Frame 1, in slow motion. Each eye has just one column of lights, and a mirror.\n"
      + "The mirror swings, and moves the place where the eye sees those lights.",
    until: 12_500,
    step: 250,
  )

  film.play(
    "On the mirror's way back, the lights flash once for each column of the picture.\n"
      + "The eye keeps what it has seen, so the picture grows from left to right.",
    until: 15_000,
    step: 50,
  )

  film.play(
    "Slower still. The viewer keeps only two columns for each eye, enlarged here.\n"
      + "One flashed last. The next takes 8 microseconds to build, and then flashes.",
    until: 15_040,
    step: 1,
    centiseconds: 20,
  )

  film.play(
    "The two pictures differ a little: near things are further right for the left eye.\n"
      + "That difference is what you see as depth.",
    until: 17_240,
    step: 50,
  )

  film.play("Both pictures are complete. All of this happens 50 times a second.", 20_000, 230)
  _ = film.viewer.finish()

  film.viewer.start(aquarium.sprites_at(11))
  film.play("Frame 2 begins in the same way.", until: 12_500, step: 500)
  film.play("This time, we will knock the right mirror partway across.", until: 15_000, step: 50)
  film.hold("Stopped halfway. Watch the right mirror: here comes the knock.")
  film.viewer.knock(:right, 2000)
  film.play(
    "Knocked. The right mirror is 2,000 microseconds late, and out of step.\n"
      + "Both eyes go dark at once, so that one is never lit alone.",
    until: 20_000,
    step: 200,
  )

  film.hold("Frame 2 ends dark. The picture comes back once the mirror has settled.")
  _ = film.viewer.finish()
  film.shots
}

fn Filming.hold(edit self, caption: Str, centiseconds: u16 = reading_time) {
  @shots.push(Shot { pause: @viewer.look(), caption, centiseconds })
}

// Stops for the caption to be read, and then takes a shot after each step.
fn Filming.play(edit self, caption: Str, until: Int, step: Int, centiseconds: u16 = 7) {
  @hold(caption)
  for _ in @viewer.look().time..until by step {
    @viewer.step(step)
    @hold(caption, centiseconds)
  }
}
