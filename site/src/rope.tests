import math { tau }

const full: List<Load> = List.filled(knot_count, 200)

// Shakes the rope from side to side for three seconds, and lists the knot that throws at each tick.
fn throwers(reach: F64, shakes_a_second: F64, loads: [Load], y: F64 = 300.0) -> List<Knot> {
  var rope = Rope(xy(600.0, y)), knots = List<Knot>()
  for tick in 0..360 {
    rope.swing(xy(600.0 + reach * (1.0 - (F64(tick) / 120.0 * shakes_a_second * tau).cos()), y))
    if rope.hardest_whipped(loads) is some(knot) { knots.push(knot) }
  }

  knots
}

test "a rope that's held still hangs straight down" {
  var rope = Rope(xy(600.0, 100.0))
  for _ in 0..1200 { rope.swing(xy(640.0, 100.0)) }

  expect (rope.points[0].position - xy(640.0, 300.0)).length() < 4.0
}

test "a gentle sway throws nothing, and a hard swing throws mostly from the tip" {
  expect throwers(150.0, 0.25, full).is_empty()
  hard = throwers(200.0, 1.5, full)
  expect hard.size > 100 and hard.count(knot => knot == 0) > hard.size / 2
}

test "only a muddy knot throws, and never from under the river" {
  var loads: List<Load> = List.filled(knot_count, 0)
  loads[7] = 1
  expect Set.of(throwers(200.0, 1.5, loads)) == Set.of([7])
  expect throwers(200.0, 1.5, full, y: 740.0).is_empty()
}
