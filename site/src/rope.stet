// How the rope moves. It's a chain of points that hangs from Nuwa's hand, and the first few, from
// the tip, are the knots that carry mud.
import ./paper
import ./scroll { Knot, Load, knot_count }
import ./vector { Vector, xy }

pub const ticks_a_second = 120.0

const point_count = 22
const link_length = 9.5
pub const length: F64 = link_length * F64(point_count - 1)

const gravity = 2400.0
const river_bed: F64 = paper.river_top + 46.0

// Mud clings to a knot until it's whipped this hard, in units a second squared, and this fast.
const least_whip = 7000.0
const least_speed = 650.0

// `whip` is the point's acceleration, smoothed so that one jolt doesn't count.
pub data Point { position: Vector, velocity: Vector = Vector {}, whip: Vector = Vector {} }

pub type Rope { pub readonly points: List<Point> where it.size == point_count }

pub fn Rope.new(hand: Vector) -> Rope {
  tip = hand + xy(0.0, length)
  Rope {
    points: List.filled_by(point_count, i => Point {
      position: above_bed(tip - xy(0.0, F64(i) * link_length)),
    }),
  }
}

pub fn Rope.is_in_river(self) -> Bool { @points[0].position.y > paper.river_top }

// Moves the whole rope without swinging it.
pub fn Rope.carry(edit self, offset: Vector) {
  for edit point in @points { point.position = above_bed(point.position + offset) }
}

// Moves the rope on by one tick, with its end at `hand`.
pub fn Rope.swing(edit self, hand: Vector) {
  var positions = @points.map(point => coast(point))
  unkink(edit positions)
  for _ in 0..14 { tighten(edit positions, hand) }

  for i, position in positions {
    edit point = @points[i]
    velocity = (above_bed(position) - point.position) * ticks_a_second
    point.whip = point.whip.toward((velocity - point.velocity) * ticks_a_second, 0.2)
    point.velocity = velocity
    point.position = above_bed(position)
  }
}

fn above_bed(position: Vector) -> Vector { xy(position.x, min(position.y, river_bed)) }

// Where a point would go if it weren't tied to the others.
fn coast(point: Point) -> Vector {
  drag = if point.position.y > paper.river_top { 0.8 } else { 0.985 }
  point.position + (point.velocity * drag + xy(0.0, gravity / ticks_a_second)) / ticks_a_second
}

// A rope is a little stiff, so it curls where a chain would fold.
fn unkink(edit positions: List<Vector>) {
  for i in 1..positions.size - 1 {
    push = (positions[i - 1].toward(positions[i + 1], 0.5) - positions[i]) * 0.2
    positions[i] += push
    positions[i - 1] -= push * 0.5
    positions[i + 1] -= push * 0.5
  }
}

fn tighten(edit positions: List<Vector>, hand: Vector) {
  last = positions.size - 1
  positions[last] = hand
  for i in reverse 0..last {
    link = positions[i] - positions[i + 1]
    excess = link - link.limited_to(link_length)

    // The point that's nearer the tip gives way more, as if the rope tapered like a whip.
    share = if i + 1 == last { 1.0 } else { 0.56 }
    positions[i] -= excess * share
    positions[i + 1] += excess * (1.0 - share)
  }
}

// The knot that lets go of some mud, if any does.
pub fn Rope.hardest_whipped(self, loads: [Load]) -> Knot? {
  require loads.size == knot_count
  claim (result is none)
    == every knot in 0..knot_count { not can_throw(@points[knot], loads[knot]) }
  claim if result is some(hardest) {
    can_throw(@points[hardest], loads[hardest]) and every knot in 0..knot_count {
      if can_throw(@points[knot], loads[knot]) { force(@points[knot]) <= force(@points[hardest]) }
    }
  }

  var hardest: Knot? = none
  for knot in 0..knot_count {
    if not can_throw(@points[knot], loads[knot]) { continue }
    if hardest is some(best) and force(@points[knot]) <= force(@points[best]) { continue }
    hardest = knot
  }

  hardest
}

fn force(point: Point) -> Int { point.whip.length().to_int_clamped(0, 1_000_000_000) }

fn can_throw(point: Point, load: Load) -> Bool {
  load > 0
    and point.position.y < paper.river_top
    and point.whip.length() > least_whip
    and point.velocity.length() > least_speed
}
