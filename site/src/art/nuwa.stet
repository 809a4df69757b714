// The goddess, who has a woman's body and a serpent's tail. She's only a picture, and follows
// wherever her hand goes.
import browser
import ../vector { Vector, xy }
import ./brush { Pen, cinnabar, ink, shell_white }

const link_length = 8.0
const skin = "#f7e3c8"
const gold = "#e3b54f"

// `turn` goes from -1 when she faces left to 1 when she faces right, on its way to `heading`.
pub type Nuwa {
  hand: Vector,
  heading: F64 = 1.0,
  turn: F64 = 1.0,
  tail: List<Vector> = List.filled(34, Vector {}),
  ribbon: List<Vector> = List.filled(24, Vector {}),
}

pub fn Nuwa.new(hand: Vector) -> Nuwa {
  var nuwa = Nuwa { hand }
  nuwa.follow(hand, 10.0, 0.0)
  nuwa
}

// `time` is what makes her tail and her ribbon ripple.
pub fn Nuwa.follow(edit self, hand: Vector, seconds: F64, time: F64) {
  if (hand.x - @hand.x).abs() > 150.0 * seconds {
    @heading = if hand.x > @hand.x { 1.0 } else { -1.0 }
  }

  @hand = hand
  @turn += (@heading - @turn) * (1.0 - (-11.0 * seconds).exp())

  (waist, nape, heading) = (@place(xy(-17, 46)), @place(xy(-9, 0)), @heading)
  stiffness = 1.0 - (-55.0 * seconds).exp()
  trail(edit @tail, waist, heading, stiffness, along => {
    1.9 + min(along * 5.0, 1.4) + 1.5 * along * (along * 11.0 - time * 2.2).sin()
  })

  trail(
    edit @ribbon,
    nape,
    heading,
    stiffness,
    along => 3.4 + 0.8 * (along * 9.0 - time * 3.0).sin(),
  )
}

// Eases each link of a chain toward the angle that it has at rest.
fn trail(
  edit chain: List<Vector>,
  start: Vector,
  heading: F64,
  stiffness: F64,
  angle_at: fn(F64) -> F64,
) {
  chain[0] = start
  for i in 1..chain.size {
    rest = Vector.polar(link_length, angle_at(F64(i) / F64(chain.size)))
    var link = (chain[i] - chain[i - 1]).toward(xy(rest.x * heading, rest.y), stiffness)
    if i > 1 {
      // Each link can only bend so far from the one before it.
      before = chain[i - 1] - chain[i - 2]
      link = before + (link.with_length(link_length) - before).limited_to(link_length * 0.38)
    }

    chain[i] = chain[i - 1] + link.with_length(link_length)
  }
}

// Her body is drawn facing right, with its origin between her shoulders. It narrows as she turns.
fn Nuwa.breadth(self) -> F64 {
  if @turn < 0.0 { min(@turn, -0.6) } else { max(@turn, 0.6) }
}

fn Nuwa.place(self, point: Vector) -> Vector {
  @hand + xy(point.x * @breadth() - 58.0 * @turn, point.y - 8.0)
}

// A mist travels with her, so that she stands out from the mountains.
pub fn Nuwa.paint_mist(self, pen: Pen) {
  brush.wash(pen, @place(xy(-45, 15)), 190, 105, shell_white, 0.7)
}

pub fn Nuwa.paint_train(self, pen: Pen) {
  brush.stroke(pen, @ribbon, 7.5, color: ink)
  brush.stroke(pen, @ribbon, 5.6, color: "#8fc0b4")
  paint_tail(pen, @tail)
}

pub fn Nuwa.paint_body(self, pen: Pen) {
  origin = @place(Vector {})
  pen.save()
  pen.transform(@breadth(), 0, 0, 1, origin.x, origin.y)
  paint_robe(pen)
  paint_head(pen)
  paint_arm(pen, 58.0 * @turn / @breadth())
  pen.restore()
}

fn paint_tail(pen: Pen, tail: [Vector]) {
  spine = brush.smooth(tail)
  brush.shape(pen, brush.outline(spine, i => girth(i, spine.size)), gold, 1.4)
  for i in 1..tail.size - 2 {
    along = tail[i + 1] - tail[i]
    half = along.across().with_length(girth(i, tail.size) * 0.42)
    for side in [half, -half] {
      brush.line(
        pen,
        [tail[i], tail[i] + side * 0.5 + along * 0.8, tail[i] + side],
        1,
        color: "#9a5a22",
      )
    }
  }
}

fn girth(link: Int, links: Int) -> F64 { 24.0 * (1.0 - (F64(link) / F64(links)).pow(1.7)) }

fn paint_robe(pen: Pen) {
  brush.stencil(
    pen,
    "M-21 30 Q-34 44 -47 52 Q-38 55 -36 63 Q-28 61 -22 70 Q-15 63 -5 66 Q-6 50 1 38Z",
    shell_white,
    edge: 1.3,
  )
  brush.sketch(pen, "M-17 38 Q-25 50 -34 60 M-9 41 Q-14 55 -21 66", 0.8)
  brush.stencil(
    pen,
    "M-3 -8 Q-15 -4 -16 10 Q-17 22 -21 31 L1 39 Q13 22 12 6 Q11 -3 6 -7Z",
    cinnabar,
    edge: 1.3,
  )
  brush.stencil(pen, "M-20 27 L4 34 L0 41 L-23 33Z", brush.malachite, edge: 1.1)
  brush.stencil(pen, "M-4 -8 L7 10 L9 -5 L5 -10Z", shell_white, edge: 1)
}

fn paint_head(pen: Pen) {
  brush.stencil(pen, "M-6 -26 Q-13 -10 -30 2 Q-12 1 -2 -13Z", ink)
  brush.stencil(
    pen,
    "M-5 -26 Q-5 -10 7 -8 Q14 -9 15 -17 L17 -19 L15 -23 Q16 -35 5 -35Z",
    skin,
    edge: 1.1,
  )
  brush.stencil(
    pen,
    "M16 -28 Q14 -40 1 -38 Q-12 -35 -9 -21 Q-7 -14 -2 -13 Q-2 -19 1 -19 Q2 -29 16 -28Z",
    ink,
  )
  brush.sketch(pen, "M0 -38 C-22 -48 -8 -64 0 -39 C0 -66 20 -54 2 -38", 4.2)
  brush.sketch(pen, "M-14 -37 L12 -42", 1.7, color: gold)
  brush.dot(pen, xy(1, -39), 2.8, cinnabar)
  brush.sketch(pen, "M7 -21.5 Q9.5 -19.8 12 -21.3 M7 -25 Q10 -26.3 13 -25", 0.9)
  brush.dot(pen, xy(7, -16), 2.8, "#e2705a55")
  brush.oval(pen, xy(12.6, -13.6), 1.7, 1.1, cinnabar)
}

fn paint_arm(pen: Pen, reach: F64) {
  cuff = reach * 0.85
  brush.oval(pen, xy(reach - 2.0, 8), 6.5, 4.4, skin, edge: 1.1)
  brush.stencil(
    pen,
    "M-5 1 Q{cuff * 0.5} 9 {cuff} 2 Q{cuff + 1.0} 26 {cuff - 12.0} 46 Q{cuff * 0.3} 36 -7 14",
    cinnabar,
    edge: 1.3,
  )
  brush.stroke(
    pen,
    [xy(cuff - 2.5, 3), xy(cuff - 2.5, 25), xy(cuff - 13.0, 44)],
    4.5,
    color: shell_white,
  )
}
