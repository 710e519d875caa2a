fn span(start: Size, end: Size) -> Span { Span { start, end } }

test "a frame needs the required count, and no more" {
  expect longest_before([29, 30, 31, 29], 30, 4) == span(1, 3)
}

test "one missed frame breaks a sighting" {
  pixels: List<Size> = [9, 9, 0, 9, 9, 9]
  expect longest_before(pixels, 5, 6) == span(3, 6)
  expect find_all(pixels, 5, span(0, 6)) == [span(0, 2), span(3, 6)]
}

test "a sighting is cut off at the turnoff" {
  pixels: List<Size> = [9, 9, 0, 9, 9, 9, 9, 9]
  expect longest_before(pixels, 5, 4) == span(0, 2)
  expect find_all(pixels, 5, span(0, 4)) == [span(0, 2), span(3, 4)]
  expect find_all(pixels, 5, span(4, 8)) == [span(4, 8)]
}

test "the earlier of two equal sightings is the one reported" {
  expect longest_before([0, 9, 0, 9], 5, 4) == span(1, 2)
}

test "there's no warning without a frame before the turnoff" {
  expect longest_before([], 5, 0).frames() == 0
  expect longest_before([9, 9], 5, 0).frames() == 0
}

test "the list has every sighting, and its longest is the warning" (seen: List<Bool>, cut: u8) {
  pixels: List<Size> = seen.map(is_seen => if is_seen { 5 } else { 4 })
  turnoff = Int(cut) % (seen.size + 1)
  found = find_all(pixels, 5, span(0, turnoff))

  for frame, is_seen in seen {
    expect found.count(run => run.has(frame)) == if is_seen and frame < turnoff { 1 } else { 0 }
  }

  for index in 1..found.size { expect found[index - 1].end < found[index].start }
  expect longest_before(pixels, 5, turnoff) == (found.min_by(run => -run.frames()) else span(0, 0))
}
