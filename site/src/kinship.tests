fn families_along(xs: [Int]) -> List<List<Int>> {
  var kinship = Kinship()
  for x in xs { kinship.welcome(Spot { x, y: 300 }) }

  kinship.families().map(family => family.members)
}

test "neighbors form a family, and strangers don't" {
  expect families_along([]) == []
  expect families_along([100, 180]) == [[0, 1]]
  expect families_along([100, 181]) == []
}

test "someone between two families joins only the nearer, or the older if it's a tie" {
  expect families_along([100, 120, 240, 260, 185]) == [[0, 1], [2, 3, 4]]
  expect families_along([100, 120, 240, 260, 180]) == [[0, 1, 4], [2, 3]]
}

test "someone between two lone people brings them together" {
  expect families_along([100, 240, 175]) == [[0, 1, 2]]
}

test "a full family takes nobody else, and those left over begin another" {
  expect families_along(List.filled(8, 100)) == [[0, 1, 2, 3, 4, 5, 6]]
  expect families_along(List.filled(9, 100)) == [[0, 1, 2, 3, 4, 5, 6], [7, 8]]
}

type Along = Int where 0 <= it <= 600

test "everyone in a family has a relative for a neighbor" (places: List<Along>) {
  xs = places.map(x => Int(x))
  for members in families_along(xs) {
    for person in members {
      expect members.any(other => other != person and (xs[other] - xs[person]).abs() <= 80)
    }
  }
}
