// Boxes, lines and lettering on a film's frame. A pixel is a position in the film's palette.

// The pixels are a row at a time. Drawing outside them is a mistake, and panics.
pub type Canvas { width: Size, pub readonly pixels: List<u8> }

pub fn Canvas.new(width: Size, height: Size, color: u8) -> Canvas {
  Canvas { width, pixels: List.filled(width * height, color) }
}

pub fn Canvas.fill(edit self, x: Int, y: Int, across: Int, down: Int, color: u8) {
  require x >= 0, x + across <= @width

  for row in y..y + down { @pixels[row * @width + x..][..across].fill(color) }
}

// Joins two points with a line that's two pixels thick.
pub fn Canvas.line(edit self, start: (Int, Int), end: (Int, Int), color: u8) {
  (across, down) = (end.0 - start.0, end.1 - start.1)
  steps = max(max(across.abs(), down.abs()), 1)
  for n in 0..=steps {
    @fill(start.0 + across * n / steps, start.1 + down * n / steps, 2, 2, color)
  }
}

// Writes in capitals. Each letter takes 6 by 7 dots, and a dot is `scale` pixels square.
pub fn Canvas.write(edit self, x: Int, y: Int, text: Str, color: u8, scale: Int = 2) {
  require fits(text, @width - x, scale)

  for at, letter in text.upper_ascii().bytes {
    n = letters.find(letter) else panic("the font has it")
    for down in 0..7 {
      for across, dot in font[n / 14 * 8 + down].bytes[n % 14 * 6..][..5] {
        if dot == '#' {
          @fill(x + (at * 6 + across) * scale, y + down * scale, scale, scale, color)
        }
      }
    }
  }
}

// Whether the font has all of the text's letters, and they take no more than `room` pixels.
pub fn fits(text: Str, room: Int, scale: Int = 2) -> Bool {
  text.size * 6 * scale <= room and text.upper_ascii().bytes.all(letter => letters.has(letter))
}

const letters = "ABCDEFGHIJKLMNOPQRSTUVWXYZ0123456789.,:-' "

const font: List<Text> = font_sheet.lines().map(line => copy line)

const font_sheet = """
  .###. ####. .###. ####. ##### ##### .###. #...# .###. ..### #...# #.... #...# #...#
  #...# #...# #...# #...# #.... #.... #...# #...# ..#.. ...#. #..#. #.... ##.## #...#
  #...# #...# #.... #...# #.... #.... #.... #...# ..#.. ...#. #.#.. #.... #.#.# ##..#
  ##### ####. #.... #...# ####. ####. #.### ##### ..#.. ...#. ##... #.... #.#.# #.#.#
  #...# #...# #.... #...# #.... #.... #...# #...# ..#.. ...#. #.#.. #.... #...# #..##
  #...# #...# #...# #...# #.... #.... #...# #...# ..#.. #..#. #..#. #.... #...# #...#
  #...# ####. .###. ####. ##### #.... .#### #...# .###. .##.. #...# ##### #...# #...#

  .###. ####. .###. ####. .#### ##### #...# #...# #...# #...# #...# ##### .###. ..#..
  #...# #...# #...# #...# #.... ..#.. #...# #...# #...# #...# #...# ....# #...# .##..
  #...# #...# #...# #...# #.... ..#.. #...# #...# #...# .#.#. .#.#. ...#. #..## ..#..
  #...# ####. #...# ####. .###. ..#.. #...# #...# #.#.# ..#.. ..#.. ..#.. #.#.# ..#..
  #...# #.... #.#.# #.#.. ....# ..#.. #...# #...# #.#.# .#.#. ..#.. .#... ##..# ..#..
  #...# #.... #..#. #..#. ....# ..#.. #...# .#.#. #.#.# #...# ..#.. #.... #...# ..#..
  .###. #.... .##.# #...# ####. ..#.. .###. ..#.. .#.#. #...# ..#.. ##### .###. .###.

  .###. ##### ...#. ##### ..##. ##### .###. .###. ..... ..... ..... ..... ..#.. .....
  #...# ...#. ..##. #.... .#... ....# #...# #...# ..... ..... .##.. ..... ..#.. .....
  ....# ..#.. .#.#. ####. #.... ...#. #...# #...# ..... ..... .##.. ..... .#... .....
  ...#. ...#. #..#. ....# ####. ..#.. .###. .#### ..... ..... ..... .###. ..... .....
  ..#.. ....# ##### ....# #...# .#... #...# ....# ..... .##.. .##.. ..... ..... .....
  .#... #...# ...#. #...# #...# .#... #...# ...#. .##.. ..#.. .##.. ..... ..... .....
  ##### .###. ...#. .###. .###. .#... .###. .##.. .##.. .#... ..... ..... ..... .....
  """
