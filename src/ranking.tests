fn score(outbound: Size, inbound: Size) -> Score { Score { outbound, inbound } }

test "the longest sighting wins, from either direction" {
  expect rank([score(6, 6), score(0, 7), score(8, 1)], [0, 0, 0]) == [2, 1, 0]
}

test "the other direction breaks a tie, and then the scene's order" {
  expect rank([score(9, 2), score(3, 9), score(9, 3)], [0, 0, 0]) == [1, 2, 0]
  expect rank([score(0, 0), score(0, 0)], [0, 0]) == [0, 1]
}

test "after cutting, fewer trees break a tie in both directions, and then the scene's order" {
  scores = [score(9, 3), score(3, 9), score(9, 3), score(9, 2), score(9, 4)]
  expect rank(scores, [2, 1, 2, 0, 7]) == [4, 1, 0, 2, 3]
}
