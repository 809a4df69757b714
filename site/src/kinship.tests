fn families_at(places: [(Int, Int)]) -> List<List<Int>> {
  var kinship = Kinship()
  for newcomer, (x, y) in places {
    kinship.add(Spot { x, y })
    kinship.look_for_family(newcomer)
  }

  kinship.families().map(family => family.members)
}

fn families_along(xs: [Int]) -> List<List<Int>> { families_at(xs.map(x => (x, 300))) }

test "neighbors form a family, and strangers don't" {
  expect families_along([]) == []
  expect families_along([100, 180]) == [[0, 1]]
  expect families_along([100, 181]) == []
}

test "someone between two families joins only the nearer, or the older if it's a tie" {
  expect families_along([100, 120, 240, 260, 185]) == [[0, 1], [2, 3, 4]]
  expect families_along([100, 120, 240, 260, 180]) == [[0, 1, 4], [2, 3]]
}

test "neighbors are within a circle, and not a band or a square" {
  expect families_at([(100, 300), (100, 380)]) == [[0, 1]]
  expect families_at([(100, 300), (100, 381)]) == []
  expect families_at([(100, 300), (148, 364)]) == [[0, 1]]
  expect families_at([(100, 300), (149, 364)]) == []
}

test "the nearer family is the nearer in a straight line" {
  couples = [(200, 200), (200, 230), (260, 320), (290, 320)]
  expect families_at(couples[..] + [(200, 300)]) == [[0, 1], [2, 3, 4]]
}

test "a family's last place goes to the older of two lone neighbors" {
  five = List.filled(5, (300, 260))
  expect families_at(five + [(230, 330), (360, 330), (300, 300)]) == [[0, 1, 2, 3, 4, 5, 7]]
}

test "someone between two lone people brings them together" {
  expect families_along([100, 240, 175]) == [[0, 1, 2]]
}

test "a full family takes nobody else, and those left over begin another" {
  expect families_along(List.filled(8, 100)) == [[0, 1, 2, 3, 4, 5, 6]]
  expect families_along(List.filled(9, 100)) == [[0, 1, 2, 3, 4, 5, 6], [7, 8]]
}

type Along = Int where 0 <= it <= 600

test "everyone in a family has a relative for a neighbor" (places: List<Along>) {
  xs = places.map(x => Int(x))
  for members in families_along(xs) {
    for person in members {
      expect members.any(other => other != person and (xs[other] - xs[person]).abs() <= 80)
    }
  }
}

// These are close enough together for families to fill up, and on a grid so that there are ties.
data Square { across: Int where 0 <= it <= 11, down: Int where 0 <= it <= 8 }

fn gap(a: (Int, Int), b: (Int, Int)) -> Int { (a.0 - b.0).pow(2) + (a.1 - b.1).pow(2) }

// The README's rules, on plain lists. It shares no code with Kinship.
fn modeled_families(places: [(Int, Int)]) -> List<List<Int>> {
  var groups = List<List<Int>>()
  for newcomer, place in places {
    neighbors = List.filled_by(newcomer, it => it).filter(it => gap(places[it], place) <= 80 * 80)
    hosts = neighbors.filter(it => groups.any(group => group.has(it) and group.size < 7))
    var joined: List<Int> = [newcomer]
    if hosts.sorted_by(it => gap(places[it], place)).first() is some(host) {
      joined += groups.filter(group => group.has(host))[0]
    }

    for it in neighbors {
      if groups.has([it]) and not joined.has(it) and joined.size < 7 { joined.push(it) }
    }

    groups.retain(group => not joined.has(group[0]))
    groups.push(joined.sorted())
  }

  groups.filter(group => group.size > 1)
}

test "families form as in a plain model, wherever people stand" (squares: [Square; 30]) {
  places = squares.map(it => (20 * Int(it.across), 300 + 20 * Int(it.down)))
  for count in [5, 12, 30] {
    expect families_at(places[..count]).sorted() == modeled_families(places[..count]).sorted()
  }
}
