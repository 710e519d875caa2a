import ./samples { strip, wall }

test "a nearer wall hides the landmark, whichever is drawn first" {
  landmark = wall(2, 8, 50, is_landmark: true)
  expect paint([landmark], strip).landmark_pixels() == 12
  expect paint([landmark, wall(0, 4, 49.999)], strip).landmark_pixels() == 8
  expect paint([wall(0, 4, 49.999), landmark], strip).landmark_pixels() == 8
}

test "a wall that's farther away, or behind the driver, hides nothing" {
  shapes: List<Shape> = [wall(0, 10, -5), wall(2, 8, 50, is_landmark: true), wall(0, 10, 50.001)]
  expect paint(shapes, strip).landmark_pixels() == 12
}

test "scenery wins an exact tie, whichever is drawn first" {
  expect paint([wall(0, 10, 50), wall(2, 8, 50, is_landmark: true)], strip).landmark_pixels() == 0
  expect paint([wall(2, 8, 50, is_landmark: true), wall(0, 10, 50)], strip).landmark_pixels() == 0
}

test "a landmark that overlaps itself is counted once, and only inside the window" {
  shapes: List<Shape> = [wall(2, 8, 50, is_landmark: true), wall(2, 8, 40, is_landmark: true)]
  expect paint(shapes, strip).landmark_pixels() == 12
  expect paint(shapes, Window { left: 6, top: 1, right: 10, bottom: 2 }).landmark_pixels() == 2
}
