import ../mirrorscope { Art, Faults, Sprite }

test "the left eye is red for the glasses, and on the left of the pair" {
  var viewer = Viewer.new([2])
  frame = viewer.show([Sprite { art: Art.parse("f"), x: 1, y: 1 }])
  expect overlaid(frame)[width..][..3].map(n => red_and_cyan[n])
    == [[0, 255, 255], [0, 0, 0], [255, 0, 0]]

  row = side_by_side(frame)[2 * width..][..2 * width]
  expect row[2] == 15 and row[width] == 15 and row.count(shade => shade != 0) == 2
}

expect describe(:lost(Faults { left: none, right: :off_beat }))
  == "both eyes are dark (left mirror: fine, right mirror: off_beat)"
