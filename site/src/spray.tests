type Coordinate = Int where -500 <= it <= 5300

test "a throw takes some of a knot's mud and never more, and lands in view" (
  x: Coordinate,
  y: Coordinate,
  dx: i16,
  dy: i16,
  load: Load,
  seed: u8,
) {
  if load == 0 { return }
  var rng = random.new(seed)
  throw = spray(
    xy(F64(x), F64(y)),
    xy(F64(dx), F64(dy)),
    load,
    Viewport { left: 1000.0, width: 500.0 },
    edit rng,
  )
  expect 1 <= throw.mud() <= load
  expect throw.drops.all(drop => 180 <= drop.spot.y <= 740 and 990 <= drop.spot.x <= 1510)
}

fn drops_at_speed(speed: F64) -> List<Drop> {
  var rng = random.new(1), drops = List<Drop>()
  for _ in 0..200 {
    drops.append(spray(xy(500.0, 400.0), xy(speed, 0.0), 200, Viewport {}, edit rng).drops)
  }

  drops
}

test "a faster throw goes further the way that it was thrown, and makes more specks" {
  (slow, fast) = (drops_at_speed(700.0), drops_at_speed(3600.0))
  expect 500 < slow.sum(drop => drop.spot.x) / slow.size < fast.sum(drop => drop.spot.x) / fast.size
  expect slow.count(drop => drop.mud <= 3) < fast.count(drop => drop.mud <= 3)
}
