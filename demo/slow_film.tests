import ./diagram
import ../mirrorscope { Faults }

test "one frame runs to its end, and a second is knocked dark halfway" {
  pauses = shots().map(shot => shot.pause)
  second = pauses.find_last_where(pause => pause.time == 0) else panic("it has a start")
  var viewer = Viewer.new(aquarium.shifts)
  whole = viewer.show(aquarium.sprites_at(10))
  end = pauses[second - 1]
  expect end.time == 20_000 and (end.left.picture, end.right.picture) == (whole.left, whole.right)

  knock = pauses.find_where(pause => pause.status is not :lit) else panic("it has a knock")
  expect knock > second and pauses[knock - 1].left.flashed == 192
  expect pauses[knock].time == pauses[knock - 1].time and pauses.last()?.time == 20_000
  for pause in pauses[knock..] {
    expect pause.status == :lost(Faults { left: none, right: :off_beat })
  }
}

test "every caption fits the diagram and its font, and waits to be read" {
  var previous = ""
  for shot in shots() {
    if shot.caption == previous { continue }
    previous = shot.caption
    expect shot.centiseconds == reading_time and shot.caption.lines().size <= 2
    _ = diagram.draw(shot.pause, shot.caption)
  }
}
