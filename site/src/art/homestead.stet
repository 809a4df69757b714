// A family's home. Three people build a cottage, a fourth plants a tree, a fifth digs a garden, and
// a sixth keeps hens.
import browser
import random { Rng }
import ../clan { Clan }
import ../vector { Vector, xy }
import ../village { Home }
import ./brush { Pen, between, ink, shell_white }

// This box holds a whole homestead, measured from its cottage's doorstep.
const left = -110.0
const top = -112.0
const width = 220.0
const height = 136.0

// Keeps a home's picture until it changes. `growth` creeps up to the number of people who live
// there, and its fraction fades the next part in. `scale` is the picture's pixels for each unit.
pub type Homestead {
  pub readonly growth: F64,
  picture: HTMLCanvasElement? = none,
  scale: F64 = 0.0,
  painted_for: Clan? = none,
}

pub fn Homestead.new(growth: F64) -> Homestead { Homestead { growth } }

// Whether this already has the picture that a home needs.
pub fn Homestead.depicts(self, home: Home) -> Bool {
  @painted_for == home.clan and @growth == F64(home.size)
}

pub fn Homestead.grow(edit self, home: Home, seconds: F64) {
  if @growth == F64(home.size) { return }
  @growth = min(@growth + 1.5 * seconds, F64(home.size))
  @drop_picture()
}

pub fn Homestead.drop_picture(edit self) { @picture = none }

// The picture is copied pixel for pixel, since stretching it is too slow to do on every frame.
pub fn Homestead.paint(edit self, pen: Pen, home: Home) {
  to_pixels = pen.get_transform()
  if @scale != to_pixels.a { @drop_picture() }
  @scale = to_pixels.a
  picture = @picture else picture_of(home, @growth, @scale)
  corner = xy(F64(home.spot.x) + left, F64(home.doorstep_y()) + top) * @scale

  pen.save()
  pen.reset_transform()
  pen.draw_image(picture, (corner.x + to_pixels.e).round(), (corner.y + to_pixels.f).round())
  pen.restore()
  @picture = picture
  @painted_for = home.clan
}

// Rubs out whatever a layer has over this home, so that it shows through from the one below.
pub fn Homestead.uncover(edit self, pen: Pen, home: Home) {
  pen.global_composite_operation = :destination_out
  @paint(pen, home)
  pen.global_composite_operation = :source_over
}

fn picture_of(home: Home, growth: F64, scale: F64) -> HTMLCanvasElement {
  var rng = random.new(home.clan.number)
  pen = brush.new_sheet(width, height, scale)
  pen.translate(-left, -top)
  if rng.chance(0.5) { pen.scale(-1, 1) }
  if fade_in(pen, growth, 4) { paint_tree(pen, home.clan.number, edit rng) }
  if fade_in(pen, growth, 3) {
    paint_cottage(pen, home.clan.number % 4 == 1, home.clan.dye())
  }

  if fade_in(pen, growth, 5) { paint_garden(pen) }
  if fade_in(pen, growth, 6) { paint_hens(pen) }
  pen.canvas
}

fn fade_in(pen: Pen, growth: F64, people: F64) -> Bool {
  pen.global_alpha = (growth - people + 1.0).clamp(0.0, 1.0) * 0.92
  growth > people - 1.0
}

fn paint_cottage(pen: Pen, is_tiled: Bool, dye: Str) {
  brush.stroke(pen, [xy(14, -54), xy(8, -68), xy(24, -76), xy(18, -94)], 4, color: "{ink}22")
  brush.stencil(pen, "M-31 0 V-32 H31 V0Z", "#f3e9d2", edge: 0.9)
  brush.stencil(pen, "M-20 0 V-23 H-5 V0Z", "#54402f")
  brush.stencil(pen, "M-20 -23 H-5 V-13 H-12 V-19 H-13 V-13 H-20Z", dye)
  brush.sketch(pen, "M7 -21 H22 V-9 H7Z M12 -21 V-9 M17 -21 V-9 M7 -15 H22", 0.7)
  brush.stroke(pen, [xy(-42, 1), xy(0, 0), xy(44, 1)], 1.8)
  if is_tiled {
    brush.stencil(
      pen,
      "M-46 -34 Q-31 -35 -25 -54 H25 Q31 -35 46 -34 Q40 -27 30 -28 H-30 Q-40 -27 -46 -34Z",
      "#8d9898",
      edge: 0.9,
    )
  } else {
    brush.stencil(
      pen,
      "M-43 -26 Q-33 -38 -25 -54 H25 Q33 -38 43 -26 Q0 -30 -43 -26Z",
      "#d6bb7c",
      edge: 0.9,
    )
  }

  for rafter in -6..=6 {
    x = F64(rafter)
    brush.stroke(pen, [xy(x * 3.7, -53), xy(x * 4.4, -41), xy(x * 5.7, -29)], 0.8, color: "{ink}77")
  }

  brush.line(pen, [xy(-30, -58), xy(-24, -54), xy(24, -54), xy(30, -58)], 2.2)
}

fn paint_tree(pen: Pen, number: Int, edit rng: Rng) {
  fork = xy(-48, -42)
  brush.stroke(pen, [xy(-44, 1), xy(-55, -20), fork, xy(-53, -78)], 6.5, color: "#4a3828")
  for bough in [xy(-76, -62), xy(-54, -86), xy(-24, -74)] {
    brush.stroke(pen, [fork, fork.toward(bough, 0.5) - xy(0, 8), bough], 3, color: "#4a3828")
    match number % 3 {
      0 => paint_blossom(pen, bough, edit rng)
      1 => paint_willow(pen, bough, edit rng)
      else => paint_needles(pen, bough)
    }
  }
}

fn paint_blossom(pen: Pen, bough: Vector, edit rng: Rng) {
  brush.wash(pen, bough, 27, 21, "#eba0a0", 0.55)
  for petal in 0..26 {
    offset = Vector.polar(20.0 * rng.float().sqrt(), F64(petal) * 2.4)
    brush.dot(
      pen,
      bough + xy(offset.x, offset.y * 0.7),
      2,
      if petal % 3 == 0 { shell_white } else { "#d5606a" },
    )
  }
}

fn paint_willow(pen: Pen, bough: Vector, edit rng: Rng) {
  brush.wash(pen, bough + xy(0, 12), 25, 28, "#9dba6c", 0.5)
  for strand in -4..=4 {
    (x, fall) = (F64(strand) * 4.5, between(edit rng, 24, 46))
    brush.stroke(pen, [bough, bough + xy(x * 0.8, -9), bough + xy(x, fall)], 1.4, color: "#5c8446")
  }
}

fn paint_needles(pen: Pen, bough: Vector) {
  brush.wash(pen, bough - xy(0, 3), 29, 13, brush.malachite, 0.7)
  for tuft in [xy(-14, 2), xy(0, -2), xy(14, 2)] {
    for needle in 0..7 {
      tip = Vector.polar(10.0, -0.2 - 0.46 * F64(needle))
      brush.stroke(pen, [bough + tuft, bough + tuft + tip], 1, color: "#1f3a30")
    }
  }
}

fn paint_garden(pen: Pen) {
  brush.sketch(pen, "M33 -11 L74 -10 M33 -5 L74 -4", 0.9, color: "#6b5030")
  for post in 0..5 {
    x = 38.0 + 8.0 * F64(post)
    brush.stroke(pen, [xy(x, 0), xy(x + 1.0, -17)], 1.8, color: "#6b5030")
    for y in [9.0, 17.0] {
      brush.sketch(
        pen,
        "M{x + y / 2.0 - 8.0} {y} l-3 -4 m3 4 v-5 m0 5 l3 -4",
        1.3,
        color: "#4f7f45",
      )
    }
  }
}

fn paint_hens(pen: Pen) {
  for hen in [xy(-36, 13), xy(-19, 18)] {
    body = "M{hen.x} {hen.y} q-7 -1 -7 -11 q4 5 8 4 q1 -7 5 -4 l2 2 l-2 0 q1 8 -6 9 v3Z"
    brush.dot(pen, hen + xy(4, -12.5), 1.7, brush.cinnabar)
    brush.stencil(pen, body, shell_white, edge: 0.8)
  }
}
