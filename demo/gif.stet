// Writes a looping animated GIF, so that the demo's pictures can be opened in any browser.

// Red, green and blue.
pub type Color = [u8; 3]

pub type Gif { width: u16, height: u16, bytes: List<u8> }

pub fn Gif.new(width: u16, height: u16, palette: [Color]) -> Gif {
  require palette.size == 256

  var bytes = copy "GIF89a".bytes
  bytes.put_le16(width)
  bytes.put_le16(height)
  bytes.extend([0xf7, 0, 0])  // A table of 256 colors follows.
  for color in palette { bytes.extend(color) }

  // Loop forever.
  bytes.extend([0x21, 0xff, 11])
  bytes.extend("NETSCAPE2.0")
  bytes.extend([3, 1, 0, 0, 0])
  Gif { width, height, bytes }
}

// Adds a frame, whose pixels are given a row at a time.
pub fn Gif.add(edit self, pixels: [u8], centiseconds: u16) {
  require pixels.size == Int(@width) * @height, pixels.size > 0

  @bytes.extend([0x21, 0xf9, 4, 0])
  @bytes.put_le16(centiseconds)
  @bytes.extend([0, 0])

  @bytes.extend([0x2c, 0, 0, 0, 0])
  @bytes.put_le16(@width)
  @bytes.put_le16(@height)
  @bytes.extend([0, 8])  // There's no local palette, and a pixel has 8 bits.
  for chunk in compress(pixels).chunks(255) {
    @bytes.push(u8(chunk.size))
    @bytes.extend(chunk)
  }

  @bytes.push(0)
}

pub fn Gif.finish(take self) -> List<u8> { @bytes + [0x3b] }

const clear_code = 256
const end_code = 257
const first_run_code = 258
const code_limit = 4096

// Packs codes into bytes, low bits first.
type Packer { bytes: List<u8> = [], pending: Int = 0, pending_bits: Int = 0 }

fn Packer.put(edit self, code: Int, bits: Int) {
  @pending |= code << @pending_bits
  @pending_bits += bits
  while @pending_bits >= 8 {
    @bytes.push(u8.wrap(@pending))
    @pending >>= 8
    @pending_bits -= 8
  }
}

// GIF's form of LZW. Each code stands for a run of pixels that has been seen before.
fn compress(pixels: [u8]) -> List<u8> {
  var out = Packer {}, longer = Map<(Int, u8), Int>(), run = Int(pixels[0])
  out.put(clear_code, code_bits(0))
  for pixel in pixels[1..] {
    if longer.get((run, pixel)) is some(code) {
      run = code
      continue
    }

    out.put(run, code_bits(longer.size))
    if first_run_code + longer.size < code_limit {
      longer.put((run, pixel), first_run_code + longer.size)
    } else {
      out.put(clear_code, code_bits(longer.size))
      longer.clear()
    }

    run = pixel
  }

  out.put(run, code_bits(longer.size))
  out.put(end_code, code_bits(min(longer.size + 1, code_limit - first_run_code)))
  out.put(0, 7)
  out.bytes
}

// A code has just enough bits for the highest one that has been assigned.
fn code_bits(runs: Size) -> Int { u64(end_code + runs).bit_width() }
