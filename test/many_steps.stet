// Runs a frame in 20,000 steps, with few sprites and with very many. A step that did a frame's work
// again, such as laying out the sprites, would take minutes. The many are also run marked.

import random
import ../mirrorscope { Art, Sprite, Viewer, height, width }

fn scatter(count: Size, is_marked: Bool) -> List<Sprite> {
  art = Art.draw(8, 8, (x, y) => if x == y { none } else { u8(x + y) }).kept_in_view(is_marked)
  var rng = random.new(1)
  List.filled_by(count, n => Sprite {
    art,
    x: rng.below(width),
    y: rng.below(height),
    depth: n % 3,
  })
}

fn main() -> u8 {
  for (count, is_marked) in [(2, false), (100_000, false), (100_000, true)] {
    sprites = scatter(count, is_marked)
    var viewer = Viewer.new([6, 3, 0])
    whole = viewer.show(sprites)

    began = Clock.monotonic()
    viewer.start(sprites)
    for _ in 0..20_000 { viewer.step(1) }
    pause = viewer.look()
    slow = viewer.finish()
    took = Clock.monotonic() - began

    if slow != whole or pause.left.picture != whole.left or pause.right.picture != whole.right {
      Log.line("{count} sprites: the slow frame differs from the whole one")
      return 1
    }

    if took > 1s {
      Log.line("{count} sprites: the steps took {took}")
      return 1
    }
  }

  0
}
