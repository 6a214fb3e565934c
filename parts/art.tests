test "a hex digit is a shade, and a dot is clear" {
  art = Art.parse("0.f\n9A.\n")
  expect art.width == 3 and art.height == 2
  expect [art.get(0, 0), art.get(1, 0), art.get(2, 0)] == [some(0), none, some(15)]
  expect [art.get(0, 1), art.get(1, 1), art.get(2, 1)] == [some(9), some(10), none]
}

test "a line of art can end in CR LF" {
  art = Art.parse("12\r\n34\r\n")
  expect art.width == 2 and art.height == 2 and art.get(1, 1) == 4
}

test "empty text is art with no pixels" {
  art = Art.parse("")
  expect art.width == 0 and art.height == 0 and art.get(0, 0) is none
}

test "art is unmarked at first, and marking a copy leaves it that way" {
  art = each(Art.parse("1."), Art.draw(2, 1, (x, _) => if x == 0 { 1 } else { none }))
  marked = art.kept_in_view()
  expect marked.is_kept_in_view and not art.is_kept_in_view
  expect marked.width == 2 and marked.get(0, 0) == 1 and marked.get(1, 0) is none
  expect marked.kept_in_view(false) == art
}

expect Art.parse("11\n1") fails :uneven_row(1)
expect Art.parse("11\n11\n111") fails :uneven_row(2)
expect Art.parse("111\n11g") fails :bad_pixel(2, 1)
expect Art.parse("1é") fails :bad_pixel(1, 0)
expect "{ArtError.bad_pixel(2, 1)}" == "the pixel at (2, 1) isn't a hex digit or a dot"

// The message that a text is refused with, if it is.
fn refusal_of(text: Str) -> Text? {
  _ = Art.parse(text) catch e { return "{e}" }
  none
}

test "an empty line between rows is refused as a row of the wrong width" {
  expect refusal_of("12\n\n34") == "row 1 of the art isn't as wide as row 0"
}

test "a row that has a bad pixel and the wrong width is refused for the pixel" {
  expect refusal_of("11\n1g1") == "the pixel at (1, 1) isn't a hex digit or a dot"
}

test "any text is read or refused" (text: Text) {
  art = Art.parse(text) catch _ { return }
  expect art.height == text.lines().size
}

type Side = Int where 0 <= it <= 6

test "art gives back what was drawn, and nothing outside it" (
  width: Side,
  height: Side,
  pixels: [Shade?; 36],
) {
  art = Art.draw(width, height, (x, y) => pixels[y * 6 + x])
  for x in -1..=6 {
    for y in -1..=6 {
      is_inside = 0 <= x < width and 0 <= y < height
      expect art.get(x, y) == if is_inside { pixels[y * 6 + x] } else { none }
    }
  }
}

// `draw`'s claim can't cover a function that has state, such as one that draws random numbers.
test "a function is asked once for each pixel, down each column, and its answers are kept" (
  width: Side,
  height: Side,
  answers: [Shade?; 36],
) {
  var asked = List<(Int, Int)>()
  art = Art.draw(width, height, (x, y) => {
    asked.push((x, y))
    answers[asked.size - 1]
  })

  expect asked == List.filled_by(width * height, n => (n / height, n % height))
  for n, (x, y) in asked { expect art.get(x, y) == answers[n] }
}
