import ./samples { trip_of }

test "the saved frames include the turnoff, and both ends of the warning" {
  long = trip_of([0, 0, 9, 9, 9, 9, 9, 0, 0, 0, 0, 0, 0, 0, 0], required: 5, turnoff: 9)
  expect to_save(long, 5) == [2, 4, 6, 9, 14]
  expect to_save(trip_of([0, 0, 0, 0], required: 5, turnoff: 3), 2) == [1, 3]
  expect to_save(trip_of([0, 9, 0], required: 5, turnoff: 1), 1) == [0, 1, 2]
}

test "a frame's name is known again" (direction: Direction, frame: Size) {
  expect is_file_name(file_name(direction, frame))
}

test "nobody else's file is taken for a frame" {
  expect not is_file_name(
    each(
      "outbound-00001.png",
      "outbound-00001",
      "outbound-1.ppm",
      "outbound-00001 copy.ppm",
      "outbound--0001.ppm",
      "lobster-00001.ppm",
      "",
    )
  )
}
