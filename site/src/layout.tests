test "a leap peaks halfway, at a height that's in proportion to its edits" {
  expect arc(1, 1, 4).at(0.5).y == 326.0 - 63.0
  expect arc(3, 3, 4).at(0.5).y == 326.0 - 189.0
  expect arc(6, 6, 6).at(0.5).y == 326.0 - 252.0
}

test "the last leap goes from the farthest pad back to the first" {
  expect arc(5, 5, 5).path() == "M 574.0 326.0 Q 320.0 -178.0 66.0 326.0"
}

test "half of a path ends at the peak, and is level there" {
  expect arc(5, 5, 5).path(fraction: 0.5) == "M 574.0 326.0 Q 447.0 74.0 320.0 74.0"
}
