import random

// A plain reader of GIF's LZW, written from the format's description.
fn expand(bytes: [u8]) -> List<u8> {
  var pixels = List<u8>(), runs = List<List<u8>>(), previous = List<u8>(), bits = 9, at = 0
  loop {
    var code = 0
    for k in 0..bits {
      code |= ((Int(bytes[(at + k) / 8]) >> ((at + k) % 8)) & 1) << k
    }

    at += bits
    if code == 257 { return pixels }
    if code == 256 {
      (runs, previous, bits) = (List.filled_by(258, n => [u8.wrap(n)]), [], 9)
      continue
    }

    run = if code == runs.size { previous + [previous[0]] } else { copy runs[code] }
    if previous.size > 0 and runs.size < 4096 { runs.push(previous + [run[0]]) }
    if runs.size == 1 << bits and bits < 12 { bits += 1 }
    pixels.extend(run)
    previous = run
  }
}

test "compressed pixels read back the same" (first: u8, rest: List<u8>) {
  pixels: List<u8> = [first] + rest
  expect expand(compress(pixels)) == pixels
}

test "compressed pixels read back as the codes widen, and after the table has filled" {
  var rng = random.new(1)
  noise = List.filled_by(20_000, _ => u8(rng.below(256)))
  for size in 250..265 { expect expand(compress(noise[..size]))[..] == noise[..size] }
  expect expand(compress(noise)) == noise
}

test "a file has its header, its frames and its trailer" {
  var gif = Gif.new(2, 1, [[0; 3]; 256])
  gif.add([7, 7], 5)
  bytes = gif.finish()
  expect bytes.starts_with("GIF89a") and bytes.le16(6) == 2 and bytes.le16(8) == 1
  expect bytes[800..].starts_with([0x21, 0xf9, 4, 0, 5, 0])
  expect bytes[818..] == [8, 5, 0x00, 0x0f, 0x1c, 0x08, 0x08, 0, 0x3b]
}
