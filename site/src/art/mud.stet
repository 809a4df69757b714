// Mud in each of its places: on the rope, in the air and on the paper.
import browser
import math { pi, tau }
import ../paper
import ../rope { Rope }
import ../scroll { Load, Person, Throw, flight_ticks }
import ../splash { Drop, Splash }
import ../vector { Vector, xy }
import ./brush { Pen, wet_mud }

pub fn paint_rope(pen: Pen, rope: Rope, loads: [Load], time: F64) {
  points = List.filled_by(rope.points.size, i => {
    // A breeze ripples the rope, except where it's held. It's only painted, and throws no mud.
    freedom = 1.0 - F64(i) / F64(rope.points.size - 1)
    rope.points[i].position + xy(9.0 * freedom * (time * 1.8 - freedom * 7.0).sin(), 0)
  })

  if rope.is_in_river() { paint_ripples(pen, points, time) }

  // What's under the river can't be seen.
  pen.save()
  pen.begin_path()
  pen.rect(-500, 0, paper.width + 1000, paper.river_top + 12.0)
  pen.clip()
  brush.line(pen, points, 5.4)
  brush.line(pen, points, 3.4, color: brush.straw)
  for i in 1..points.size {
    twist = (points[i] - points[i - 1]).across().with_length(2)
    brush.line(pen, [points[i] + twist, points[i].toward(points[i - 1], 0.6) - twist], 0.8)
  }

  for knot, load in loads {
    if load == 0 { continue }
    thickness = 4.0 + F64(load).sqrt() * (0.62 - 0.035 * F64(knot))
    brush.line(pen, points[knot..knot + 2], thickness, color: wet_mud)
    brush.dot(pen, points[knot] + xy(F64(knot % 3) - 1.0, 0), thickness * 0.6, wet_mud)
  }

  pen.restore()
}

fn paint_ripples(pen: Pen, points: [Vector], time: F64) {
  entry = points.last_where(point => point.y > paper.river_top) else return
  for ring in 0..3 {
    spread = (time * 0.8 + F64(ring) / 3.0) % 1.0
    pen.begin_path()
    pen.ellipse(entry.x, paper.river_top + 12.0, 8.0 + 44.0 * spread, 2.0 + 8.0 * spread, 0, 0, tau)
    pen.line_width = 1.6
    pen.stroke_style = "rgb(251 240 205 / {1.0 - spread})"
    pen.stroke()
  }
}

// A throw leaves the rope as one blob, and spreads out as it arcs down to the paper.
pub fn paint_throw(pen: Pen, throw: Throw) {
  flown = F64(throw.ticks_flown) / F64(flight_ticks)
  for drop in throw.drops {
    path = [max(flown - 0.1, 0.0), flown].map(share => point_of_flight(throw, drop, share))
    radius = drop.radius() * (0.45 + 0.35 * flown)
    brush.line(pen, path, radius, color: "{wet_mud}66")
    brush.dot(pen, path[1], radius, wet_mud)
  }
}

fn point_of_flight(throw: Throw, drop: Drop, share: F64) -> Vector {
  eased = share * (2.0 - share)
  Vector.at(throw.from).toward(Vector.at(drop.spot), eased) - xy(0, 16.0 * (share * pi).sin())
}

// The splash and the specks that someone was made of.
pub fn paint_origin(pen: Pen, person: Person, color: Str) {
  paint_splash(pen, person.splash, color)
  for speck in person.specks { paint_splash(pen, speck, color) }
}

// A splash is one shape, with a neck between each drop and the next if they touch.
pub fn paint_splash(pen: Pen, splash: Splash, color: Str) {
  pen.begin_path()
  for i, drop in splash.drops {
    center = Vector.at(drop.spot)
    pen.move_to(center.x + drop.radius(), center.y)
    pen.arc(center.x, center.y, drop.radius(), 0, tau)
    if i > 0 and drop.touches(splash.drops[i - 1]) { add_neck(pen, splash.drops[i - 1], drop) }
  }

  pen.fill_style = color
  pen.fill()
}

// This goes clockwise as the drops do, or it would cut a hole in them.
fn add_neck(pen: Pen, first: Drop, second: Drop) {
  (from, to) = (Vector.at(first.spot), Vector.at(second.spot))
  side = (to - from).across().with_length(0.92)
  (wide, narrow) = (side * first.radius(), side * second.radius())
  pen.move_to(from.x + wide.x, from.y + wide.y)
  for corner in [from - wide, to - narrow, to + narrow] { pen.line_to(corner.x, corner.y) }
}
