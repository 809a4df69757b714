// The empty world: blue and green mountains, a bare plain, and the Yellow River.
import browser
import random { Rng }
import ../paper
import ../vector { Vector, xy }
import ./brush { Pen, between }

const width: F64 = F64(paper.width)
const height: F64 = F64(paper.height)

// It's the same landscape every time.
pub fn paint(pen: Pen) {
  var rng = random.new(11)
  paint_silk(pen, edit rng)
  brush.wash(pen, xy(250, 70), 70, 70, "#e08a4a", 0.3)
  brush.dot(pen, xy(250, 70), 26, "#c9482fcc")
  for _ in 0..70 { paint_far_peak(pen, edit rng) }

  for range in 0..9 {
    paint_range(pen, 60.0 + 560.0 * F64(range) + between(edit rng, -70, 70), edit rng)
  }

  for flock in 0..4 {
    paint_geese(pen, xy(860.0 + 1120.0 * F64(flock), 46), edit rng)
  }

  for _ in 0..75 { paint_hummock(pen, edit rng) }

  paint_river(pen, edit rng)
  for _ in 0..26 { paint_reeds(pen, between(edit rng, 0, width), edit rng) }
}

fn anywhere(edit rng: Rng, top: F64, bottom: F64) -> Vector {
  x = between(edit rng, 0, width)
  xy(x, between(edit rng, top, bottom))
}

fn paint_silk(pen: Pen, edit rng: Rng) {
  pen.fill_style = brush.silk
  pen.fill_rect(0, 0, width, height)
  for stain in 0..90 {
    color = if stain % 2 == 0 { "#c9a868" } else { "#fff8e4" }
    brush.wash(pen, anywhere(edit rng, 0, height), 260, 120, color, 0.11)
  }

  pen.fill_style = "#7a5a2a12"
  for fiber in 0..14000 {
    (at, length) = (anywhere(edit rng, 0, height), between(edit rng, 3, 16))
    if fiber % 3 == 0 {
      pen.fill_rect(at.x, at.y, 0.7, length)
    } else {
      pen.fill_rect(at.x, at.y, length, 0.7)
    }
  }
}

// A mountain's skyline, from left to right.
fn ridge(foot: Vector, reach: F64, rise: F64, edit rng: Rng) -> List<Vector> {
  var points = List<Vector>()
  tilt = between(edit rng, -0.25, 0.25)
  for step in -7..=7 {
    along = F64(step) / 7.0
    up = (1.0 - along * along).pow(2.2) * between(edit rng, 0.8, 1.06)
    points.push(foot + xy((along + tilt * up + between(edit rng, -0.04, 0.04)) * reach, -up * rise))
  }

  points
}

// The colors run from the summit down into the mist.
fn fill_slope(pen: Pen, skyline: [Vector], rise: F64, colors: [Str]) {
  foot = skyline[0].y
  fade = pen.create_linear_gradient(0, foot - rise, 0, foot)
  for i, color in colors { fade.add_color_stop(F64(i) / F64(colors.size - 1), color) }

  brush.follow(pen, brush.smooth(skyline))
  pen.fill_style = fade
  pen.fill()
}

fn paint_far_peak(pen: Pen, edit rng: Rng) {
  foot = anywhere(edit rng, 140, 175)
  rise = between(edit rng, 35, 105)
  fill_slope(pen, ridge(foot, 90.0 + rise, rise, edit rng), rise, ["#5d7f9255", "#5d7f9200"])
}

// The tall peaks are at the back, and lower ones spread out in front of them.
fn paint_range(pen: Pen, x: F64, edit rng: Rng) {
  tallest = between(edit rng, 125, 180)
  for row in 0..10 {
    depth = F64(row) / 9.0
    side = if row % 2 == 0 { 1.0 } else { -1.0 }
    foot = xy(x + side * between(edit rng, 0.35, 1) * (20.0 + 210.0 * depth), 190.0 + 26.0 * depth)
    rise = tallest * (1.0 - 0.74 * depth) * between(edit rng, 0.85, 1.05)
    paint_peak(pen, foot, rise, edit rng)
  }
}

fn paint_peak(pen: Pen, foot: Vector, rise: F64, edit rng: Rng) {
  skyline = ridge(foot, 62.0 + rise * 0.3, rise, edit rng)
  summit = if rise > 85.0 { "#35708f" } else { "#4f917c" }
  fill_slope(pen, skyline, rise, [summit, "#6ba387", "#c4bd8cee", "#e4d3a800"])
  for from in [2, 5, 8] {
    brush.stroke(pen, skyline[from..from + 5], 1.7, color: "#22302cb0")
  }

  for crag in skyline[4..11] {
    fall = xy((crag.x - foot.x) * 0.35, (foot.y - crag.y) * between(edit rng, 0.3, 0.7))
    bend = xy(between(edit rng, -7, 7), 0)
    brush.stroke(
      pen,
      [crag + xy(0, 5), crag + fall * 0.5 + bend, crag + fall],
      1.1,
      color: "#22302c50",
    )
    if rng.chance(0.3) { paint_pine(pen, crag + xy(0, 5), between(edit rng, 9, 15)) }
  }
}

fn paint_pine(pen: Pen, root: Vector, size: F64) {
  brush.stroke(pen, [root, root - xy(0, size)], 1.1)
  for tier in 1..=4 {
    (at, half) = (root - xy(0, size * (1.1 - 0.19 * F64(tier))), size * 0.075 * F64(tier))
    brush.stroke(pen, [at + xy(-half, 1), at - xy(0, 1), at + xy(half, 1)], 1.7, color: "#1f3a30d0")
  }
}

fn paint_geese(pen: Pen, leader: Vector, edit rng: Rng) {
  for place in -3..=4 {
    at = leader + xy(F64(place.abs()) * 17.0 + between(edit rng, -3, 3), F64(place) * 6.0)
    for wing in [-1.0, 1.0] {
      brush.stroke(
        pen,
        [at, at + xy(3.0 * wing, -3.5), at + xy(7.0 * wing, -3)],
        1.3,
        color: "#2a211b99",
      )
    }
  }
}

fn paint_hummock(pen: Pen, edit rng: Rng) {
  at = anywhere(edit rng, paper.plain_top, paper.plain_bottom)
  reach = between(edit rng, 25, 90)
  brush.wash(pen, at + xy(0, 5), reach * 1.5, 13, "#8fa56e", 0.17)
  brush.stroke(
    pen,
    [at - xy(reach, -3), at - xy(reach * 0.3, 4), at, at + xy(reach, 2)],
    1.2,
    color: "#4d452c38",
  )
  for blade in -2..=2 {
    tip = xy(F64(blade) * 3.5, -between(edit rng, 5, 11))
    brush.stroke(
      pen,
      [at + xy(F64(blade), 0), at + xy(tip.x * 0.5, tip.y * 0.7), at + tip],
      1,
      color: "#44583c77",
    )
  }
}

fn paint_river(pen: Pen, edit rng: Rng) {
  bank = List.filled_by(81, i => xy(F64(i) * 60.0, paper.river_top - between(edit rng, 0, 15)))
  depths = pen.create_linear_gradient(0, paper.river_top - 15.0, 0, height)
  depths.add_color_stop(0, "#c99a52")
  depths.add_color_stop(1, "#8d5c2b")
  brush.follow(pen, brush.smooth(bank) + [xy(width, height), xy(0, height)])
  pen.fill_style = depths
  pen.fill()
  for from in 0..78 by 3 {
    brush.stroke(pen, bank[from..from + 5], 2.2, color: "#3d2a17a0")
  }

  for _ in 0..170 {
    at = anywhere(edit rng, paper.river_top + 16.0, height)
    for ring in 0..3 {
      (reach, crest) = (46.0 - 11.0 * F64(ring), at + xy(0, 4.0 * F64(ring)))
      wave = [xy(-reach, 2), xy(-reach * 0.5, 1), xy(0, -9), xy(reach * 0.5, 1), xy(reach, 2)]
      brush.stroke(
        pen,
        wave.map(point => crest + point),
        1.3,
        color: if ring == 0 { "#f6e3b488" } else { "#4a2e1455" },
      )
    }
  }
}

fn paint_reeds(pen: Pen, x: F64, edit rng: Rng) {
  for _ in 0..7 {
    root = xy(x + between(edit rng, -14, 14), paper.river_top + 3.0)
    sway = between(edit rng, -8, 18)
    tip = root + xy(sway, -between(edit rng, 22, 48))
    brush.stroke(pen, [root, xy(root.x, tip.y + 14.0), tip], 1.5, color: "#39492fcc")
    if rng.chance(0.5) {
      brush.stroke(pen, [tip, tip + xy(sway * 0.5, -8)], 3.2, color: "#8a6534cc")
    }
  }
}
