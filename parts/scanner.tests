import ./model { mixed_shifts, plain_picture, random_scene }

test "a sweep flashes each column once at its time, and is left with only the last two" {
  eye = each(Eye.all)
  sprites = random_scene(7, 80)
  var times = [i32(0); width]
  for x in 0..width { times[x] = i32(1000 + 10 * x) }

  var scanner = Scanner.new(eye), flashed_at = List<i32>(), flashed = List<u8>()
  scanner.sweep(Layout<Borrowed>.new(sprites, mixed_shifts), times, (x, time, lights) => {
    expect x == flashed_at.size
    flashed_at.push(time)
    flashed.extend(lights)
  })

  expect flashed_at[..] == times[..]
  expect flashed == plain_picture(sprites, mixed_shifts, eye)
  expect concat([scanner.columns[0][..height], scanner.columns[1][..height]])[..]
    == flashed[382 * height..]
}
