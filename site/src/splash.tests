import ./helpers { drop_at }

fn sizes_after(drops: [Drop]) -> List<Int> {
  var spatter = Spatter()
  for drop in drops { spatter.land(drop) }

  spatter.splashes.map(splash => splash.mud()).sorted()
}

test "drops whose edges just meet are touching" {
  expect drop_at(0, 0, 9).touches(drop_at(7, 0, 16))
  expect not drop_at(0, 0, 9).touches(drop_at(7, 0, 15))
  expect not drop_at(0, 0, 9).touches(drop_at(7, 1, 16))
  expect drop_at(5, 5, 400).touches(drop_at(5, 5, 1))
}

test "a drop that falls between two splashes joins them" {
  (left, right) = (drop_at(10, 10, 25), drop_at(26, 10, 36))
  expect sizes_after([left, right]) == [25, 36]
  expect sizes_after([left, right, drop_at(18, 10, 9)]) == [70]
}

// These are close enough together that many of them touch.
data Nearby { x: Int where 0 <= it <= 60, y: Int where 0 <= it <= 30, mud: Int where 1 <= it <= 90 }

test "drops touch just when their circles do" (a: Nearby, b: Nearby) {
  (first, second) = (drop_at(a.x, a.y, a.mud), drop_at(b.x, b.y, b.mud))
  gap = F64(a.x - b.x).hypot(F64(a.y - b.y)) - first.radius() - second.radius()
  expect first.touches(second) == (gap < 1e-9)
}

// Grows a splash from one drop, a ring of neighbors at a time.
fn linked_to(first: Drop, drops: [Drop]) -> List<Drop> {
  var linked: List<Drop> = [first]
  for _ in drops {
    linked = drops.filter(drop => linked.any(it => it.touches(drop)))
  }

  linked
}

test "a splash is just the drops that a chain of touching drops links" (nearby: [Nearby; 10]) {
  drops = nearby.map(it => drop_at(it.x, it.y, it.mud))
  var spatter = Spatter()
  for drop in drops { spatter.land(drop) }

  for splash in spatter.splashes {
    expect Set.of(splash.drops) == Set.of(linked_to(splash.drops[0], drops))
  }
}

test "the order in which drops land makes no difference" (nearby: List<Nearby>) {
  drops = nearby.map(it => drop_at(it.x, it.y, it.mud))
  expect sizes_after(drops) == sizes_after(drops.reversed())
}
