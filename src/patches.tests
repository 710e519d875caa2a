import ./samples { strip, wall }

test "a pixel shows once every grove in front of it is cut" {
  // The third grove is behind the landmark, and the wall that stays hides its last column.
  cleared = canvas.paint([wall(2, 8, 50, is_landmark: true), wall(7, 10, 20)], strip)
  groves: List<List<Shape>> = [[wall(0, 4, 30)], [wall(3, 6, 40)], [wall(0, 10, 60)]]
  found = find(cleared, groves)
  expect List.filled_by(8, bits => pixels_left(found, Choice { bits: u16(bits) }))
    == [2, 4, 6, 10, 2, 4, 6, 10]
}

test "the last grove hides the landmark where it's exactly as near" {
  var groves = List.filled(max_groves, List<Shape>())
  groves[max_groves - 1] = [wall(0, 10, 50)]
  found = find(canvas.paint([wall(2, 8, 50, is_landmark: true)], strip), groves)
  expect pixels_left(found, Choice { bits: 0x7fff }) == 0
  expect pixels_left(found, Choice { bits: 0x8000 }) == 12
}
