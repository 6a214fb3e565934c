// Times whole frames, then slow ones, and then looking. The real viewer would have 20 ms a frame.

import random
import extra/timing
import ../mirrorscope { Art, Sprite, Swing, Viewer, height, width }

const depths = 32

fn scatter(count: Size, across: Size, down: Size) -> List<Sprite> {
  art = Art.draw(across, down, (x, y) => if (x + y) % 5 == 0 { none } else { u8((x ^ y) % 16) })
  var rng = random.new(1)
  List.filled_by(count, _ => Sprite {
    art,
    x: rng.below(width) - across / 2,
    y: rng.below(height) - down / 2,
    depth: rng.below(depths),
  })
}

// Looks after every step, and reads each look beside the one before it.
fn watch(edit viewer: Viewer, sprites: [Sprite]) -> Int {
  viewer.start(sprites)
  var previous = viewer.look(), changes = 0
  for _ in 0..20_000 {
    viewer.step(1)
    pause = viewer.look()
    changes += Int(pause.left.picture.get(200, 100) != previous.left.picture.get(200, 100))
    changes += Int(pause.right.picture.get(200, 100) != previous.right.picture.get(200, 100))
    previous = pause
  }

  _ = viewer.finish()
  changes
}

fn main() {
  scenes = [
    ("no sprites", scatter(0, 0, 0)),
    ("100 of 32x32", scatter(100, 32, 32)),
    ("1,000 of 16x16", scatter(1000, 16, 16)),
    ("32 of 384x224", scatter(32, width, height)),
    ("100,000 of 8x8", scatter(100_000, 8, 8)),
  ]

  // The mirrors drift in every frame, so no flash table could be used twice.
  reaches = timing.inputs(List.filled_by(16, n => 280 + n))
  var viewer = Viewer.new(List.filled_by(depths, depth => 16 - depth))
  report = timing.run((edit bench) => {
    for (name, sprites) in scenes {
      bench.time(name, reaches, reach => {
        viewer.set_swing(:left, Swing { reach })
        viewer.set_swing(:right, Swing { reach: reach + 40 })
        viewer.show(sprites).left.get(200, 100)
      })
    }

    for (name, sprites) in scenes {
      bench.time("{name}, in 20,000 steps", reaches, reach => {
        viewer.set_swing(:left, Swing { reach })
        viewer.start(sprites)
        for _ in 0..20_000 { viewer.step(1) }
        viewer.finish().left.get(200, 100)
      })
    }

    (name, sprites) = scenes[1]
    bench.time("{name}, with 20,000 looks", reaches, reach => {
      viewer.set_swing(:left, Swing { reach })
      watch(edit viewer, sprites)
    })
  })

  Console.print(report.text())
}
