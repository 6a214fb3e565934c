import ../mirrorscope { Viewer }

test "the scene can be shown all the way round, and differs between the eyes" {
  var viewer = Viewer.new(shifts)
  frame = viewer.show(sprites_at(each(0, 50, 100, 150, frames - 1)))
  expect frame.status == :lit and frame.left != frame.right
}
