fn Canvas.rows(self) -> List<Text> {
  @pixels.chunks(@width).map(row => row.map(pixel => if pixel == 0 { "." } else { "#" }).join(""))
}

test "a line joins its ends, whichever comes first" {
  var canvas = Canvas.new(5, 4, 0)
  (start, end) = each(((0, 0), (2, 2)), ((2, 2), (0, 0)))
  canvas.line(start, end, 1)
  expect canvas.rows() == ["##...", "###..", ".###.", "..##."]
}

test "letters are found in each part of the sheet" {
  var canvas = Canvas.new(18, 7, 0)
  canvas.write(0, 0, "lT7", 1, scale: 1)
  expect canvas.rows() == [
    "#.....#####.#####.",
    "#.......#.......#.",
    "#.......#......#..",
    "#.......#.....#...",
    "#.......#....#....",
    "#.......#....#....",
    "#####...#....#....",
  ]
}

test "no two letters look alike" {
  var seen = Set<List<u8>>()
  for letter in letters.chars {
    var canvas = Canvas.new(12, 14, 0)
    canvas.write(0, 0, "{letter}", 1)
    seen.add(canvas.pixels)
  }

  expect seen.size == letters.size
}

expect fits("lT7", 18, 1) and not fits("l5T7", 18, 1) and not fits("#", 18, 1)
