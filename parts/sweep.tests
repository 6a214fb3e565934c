import ./cells { Borrowed }
import ./model { mixed_shifts, plain_picture, random_scene }

test "a sweep flashes each column once at its time, and is left with only the last two" {
  eye = each(Eye.all)
  sprites = random_scene(7, 80)
  scene = Layout<Borrowed>.new(sprites, mixed_shifts)
  expected = plain_picture(sprites, mixed_shifts, eye)
  times = table_for(Mirror {}.sense()) else panic("it's in step")

  var sweep = Sweep.dark(), scanner = Scanner.new(eye)
  sweep.begin(Mirror {}.sense(), scene, edit scanner)
  for x, time in times {
    sweep.run_until(time - 1, scene, edit scanner, Mirror {})
    expect sweep.flashed == x and sweep.seen.column(x).all(shade => shade == 0)
    sweep.run_until(time, scene, edit scanner, Mirror {})
    expect sweep.flashed == x + 1 and sweep.seen.column(x) == expected[x * height..][..height]
  }

  expect concat([scanner.lights(382), scanner.lights(383)])[..] == expected[382 * height..]
}
