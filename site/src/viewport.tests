test "a pixel maps to the point of the paper that's under it" {
  expect Viewport {}.resized(600, 400).rolled_to(1000).point_under(100, 50) == xy(1200, 100)
}

test "the scroll can't be rolled past either end, even by a resize" {
  narrow = Viewport {}.resized(600, 400)
  expect narrow.rolled_to(-5).left == 0.0 and narrow.rolled_to(9000).left == 3600.0
  expect narrow.rolled_to(9000).resized(1000, 400).left == 2800.0
  expect narrow.rolled_to(9000).resized(3000, 400).left == 0.0
}
