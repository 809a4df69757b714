// How mud breaks up as it leaves the rope. A faster throw goes further, smears into a longer
// string of drops, and scatters more specks.
import random { Rng }
import ./paper
import ./scroll { Load, Throw }
import ./splash { Drop }
import ./vector { Vector, xy }
import ./viewport { Viewport }

pub fn spray(from: Vector, velocity: Vector, load: Load, shown: Viewport, edit rng: Rng) -> Throw {
  require load > 0
  claim 1 <= result.grains() <= load

  force = min(velocity.length() / 3600.0, 1.0)
  heading = velocity.y.atan2(velocity.x) + 0.2 * rng.normal()
  reach = (70.0 + 250.0 * force) * (0.25 + 0.75 * rng.float())
  landing = onto_plain(from + Vector.polar(reach, heading) + xy(0.0, 110.0 * rng.float()), shown)

  // Most splashes are small, and a few are much larger.
  wanted = (30.0 + 170.0 * rng.float().pow(1.5)).to_int_clamped(1, 200)
  var mud = if load - wanted < 24 { load } else { wanted }

  var drops = List<Drop>()
  for _ in 0..(rng.float() * (3.0 + 3.0 * force)).to_int_clamped(0, 5) {
    invariant mud >= 1 and drops.sum(drop => drop.mud) + mud <= load

    grains = rng.between(1, 3)
    if grains >= mud { break }
    offset = Vector.polar(17.0 + 15.0 * rng.float(), heading + 1.3 * rng.normal())
    drops.push(Drop { spot: (landing + offset).nearest_spot(), mud: grains })
    mud -= grains
  }

  smear = (0.15 + 0.6 * force) * (0.35 + 1.1 * rng.float())
  drops.append(string_of_drops(landing, heading, mud, min(smear, 0.8), edit rng))
  Throw { from: from.nearest_spot(), drops }
}

// A fat drop, and then smaller and smaller ones. At a `smear` of 1 they would only just touch.
fn string_of_drops(start: Vector, heading: F64, mud: Int, smear: F64, edit rng: Rng) -> List<Drop> {
  proved require mud >= 0
  claim result.sum(drop => drop.mud) == mud

  var drops = List<Drop>(), at = start, left = mud
  while left > 0 {
    grains = if left < 9 { left } else { left * rng.between(42, 58) / 100 }
    if drops.last() is some(last) {
      at += Vector.polar(
        (last.radius() + F64(grains).sqrt()) * smear,
        heading + 0.25 * rng.normal(),
      )
    }

    drops.push(Drop { spot: at.nearest_spot(), mud: grains })
    left -= grains
  }

  drops
}

// Mud that's thrown at the mountains, at the river or out of view bounces back onto the plain.
fn onto_plain(point: Vector, shown: Viewport) -> Vector {
  width = min(shown.width, F64(paper.width))
  margin = min(40.0, width / 4.0)
  xy(
    bounce(point.x, shown.left + margin, shown.left + width - margin),
    bounce(point.y, paper.plain_top, paper.plain_bottom),
  )
}

fn bounce(value: F64, low: F64, high: F64) -> F64 {
  inside = value.clamp(low, high)
  (inside - (value - inside) * 0.4).clamp(low, high)
}
