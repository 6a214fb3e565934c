// Runs a frame in 20,000 steps, with few sprites and with very many. A step that did a frame's work
// again, such as laying out the sprites, would take minutes.

import random
import ../mirrorscope { Art, Sprite, Viewer, height, width }

fn scatter(count: Size) -> List<Sprite> {
  art = Art.draw(8, 8, (x, y) => if x == y { none } else { u8(x + y) })
  var rng = random.new(1)
  List.filled_by(count, n => Sprite {
    art,
    x: rng.below(width),
    y: rng.below(height),
    depth: n % 3,
  })
}

fn main() -> u8 {
  for count in [2, 100_000] {
    sprites = scatter(count)
    var viewer = Viewer.new([6, 3, 0])
    whole = viewer.show(sprites)

    began = Clock.monotonic()
    viewer.start(sprites)
    for _ in 0..20_000 { viewer.step(1) }
    pause = viewer.look()
    slow = viewer.finish()
    took = Clock.monotonic() - began

    if slow != whole or pause.left.picture != whole.left or pause.right.picture != whole.right {
      Log.line("{count} sprites: the slow frame differs from the whole one")
      return 1
    }

    if took > 1s {
      Log.line("{count} sprites: the steps took {took}")
      return 1
    }
  }

  0
}
