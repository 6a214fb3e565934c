test "a flash lights one column, which can be read in three ways" {
  var picture = Picture.black(), lights = [u8(0); height]
  expect picture.is_black()
  lights[5] = 9
  picture.expose(383, lights)

  expect not picture.is_black()
  expect picture.get(383, 5) == 9 and picture.column(383) == lights[..]
  rows = picture.to_rows()
  expect rows.size == 384 * 224 and rows[5 * 384 + 383] == 9 and rows.count(s => s != 0) == 1
}

test "a second flash on a column can't darken it" {
  var picture = Picture.black()
  picture.expose(0, [7; height])
  picture.expose(0, [3; height])
  expect picture.get(0, 223) == 7
}
