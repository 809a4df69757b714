// Paints a figure. It's 100 units tall and faces right, with its feet at the origin.
import browser
import ../figure { Build, Figure, Pose }
import ../vector { Vector, xy }
import ./belongings
import ./brush { Pen, clay, ink, shell_white }

const edge = 1.9

// A figure leans as its splash did. This is how far it goes to the right for each unit of its
// height. `paint` draws it upright, so whoever places it has to shear it by this.
pub fn slant(figure: Figure) -> F64 { figure.lean * 0.14 }

data Stance {
  hip: Vector,
  neck: Vector,
  front_hand: Vector,
  back_hand: Vector,
  front_foot: Vector,
  back_foot: Vector,
}

table stance_of(pose: Pose) -> Stance {
  //                  hip          neck         front hand   back hand     front foot  back foot
  :sitting  => stance(xy(-5, -13), xy(0, -45), xy(28, -33), xy(12, -17), xy(24, -1), xy(-12, -1))
  :standing => stance(xy(0, -42), xy(0, -72), xy(28, -60), xy(-12, -43), xy(7, -1), xy(-8, -1))
  :bowing   => stance(xy(-7, -42), xy(11, -66), xy(34, -53), xy(30, -51), xy(4, -1), xy(-10, -1))
  :striding => stance(xy(0, -41), xy(6, -71), xy(32, -56), xy(-25, -50), xy(21, -1), xy(-24, -5))
  :dancing  => stance(xy(3, -43), xy(-4, -72), xy(28, -82), xy(-34, -72), xy(23, -19), xy(-5, -1))
}

fn stance(
  hip: Vector,
  neck: Vector,
  front_hand: Vector,
  back_hand: Vector,
  front_foot: Vector,
  back_foot: Vector,
) -> Stance {
  Stance { hip, neck, front_hand, back_hand, front_foot, back_foot }
}

// `hem` is how much of the legs the robe covers, and `droop` is how far its sleeves hang.
data Cut { girth: F64, belly: F64, hem: F64, droop: F64, head: F64 }

table cut_of(build: Build) -> Cut {
  :child   => Cut { girth: 12, belly: 3, hem: 0.35, droop: 7, head: 1.45 }
  :slender => Cut { girth: 8, belly: 0, hem: 0.95, droop: 21, head: 1.05 }
  :sturdy  => Cut { girth: 11, belly: 0, hem: 0.36, droop: 8, head: 1.0 }
  :stout   => Cut { girth: 15, belly: 8, hem: 0.9, droop: 22, head: 1.0 }
  :giant   => Cut { girth: 17, belly: 3, hem: 0.3, droop: 10, head: 0.88 }
}

pub fn paint(pen: Pen, figure: Figure, dye: Str) {
  (body, cut) = (stance_of(figure.pose), cut_of(figure.build))
  belongings.paint(pen, figure.belonging, body.front_hand, dye)
  if figure.pose == :dancing { paint_scarf(pen, body.back_hand, dye) }
  paint_arm(pen, body.neck + xy(3, 5), body.front_hand, cut, dye)
  if figure.pose == :sitting {
    paint_lap(pen, body, cut, dye)
  } else {
    paint_legs(pen, body, cut, dye)
  }

  paint_chest(pen, body, cut, dye)
  paint_arm(pen, body.neck + xy(-cut.girth * 0.5, 6), body.back_hand, cut, dye)

  spine = body.neck - body.hip
  pen.save()
  pen.translate(body.neck.x, body.neck.y)
  pen.rotate(spine.x.atan2(-spine.y) * 0.8)
  pen.scale(cut.head, cut.head)
  pen.translate(1.5, -9)
  paint_head(pen, figure.build, dye)
  pen.restore()
}

fn paint_legs(pen: Pen, body: Stance, cut: Cut, dye: Str) {
  for foot in [body.back_foot, body.front_foot] {
    top = body.hip.toward(foot, 0.15)
    knee = body.hip.toward(foot, 0.55) + xy(4, -2)
    brush.line(pen, [top, knee, foot - xy(0, 4)], 3.0 + cut.girth * 0.42, color: "#4b4038")
    brush.stroke(pen, [foot - xy(4, 0), foot + xy(4, 0), foot + xy(10, -2)], 5)
  }

  (waist, flare) = (xy(cut.girth, 0), xy(cut.girth * (1.2 - 0.6 * cut.hem), 0))
  front = body.hip.toward(body.front_foot, cut.hem) + flare
  back = body.hip.toward(body.back_foot, cut.hem) - flare - xy(5.0 * cut.hem, 0)
  hem = brush.smooth([front, front.toward(back, 0.5) + xy(0, 4), back])
  brush.shape(pen, [body.hip - waist, body.hip + waist + xy(cut.belly * 0.6, 0)] + hem, dye, edge)
  for share in [0.35, 0.7] {
    brush.stroke(
      pen,
      [body.hip + waist * (0.5 - share), front.toward(back, share)],
      1.5,
      color: "{ink}88",
    )
  }
}

fn paint_lap(pen: Pen, body: Stance, cut: Cut, dye: Str) {
  back = body.hip.x - cut.girth
  brush.stencil(
    pen,
    "M{back} -17 Q{back - 10.0} -4 {back - 4.0} 1 Q8 4 27 0 Q32 -14 10 -18Z",
    dye,
    edge: edge,
  )
  brush.stroke(pen, [xy(24, -6), xy(10, -3), xy(-4, -6)], 1.5)
}

fn paint_chest(pen: Pen, body: Stance, cut: Cut, dye: Str) {
  (neck, hip) = (body.neck, body.hip)
  forward = (neck - hip).across().with_length(1)
  (half, chest) = (forward * cut.girth, neck.toward(hip, 0.15))
  belt = [hip - half, hip + half + forward * (cut.belly * 0.6)]
  belly = neck.toward(hip, 0.7) + half + forward * cut.belly
  outline = [
    belt[0],
    chest - half * 1.2,
    neck.toward(hip, -0.12),
    chest + half * 0.9,
    belly,
    belt[1],
  ]
  brush.shape(pen, brush.smooth(outline), dye, edge)
  brush.line(
    pen,
    [neck - forward * 4.0, neck.toward(hip, 0.45) + half * 0.7],
    3.2,
    color: shell_white,
  )
  brush.line(pen, belt, 4)
}

fn paint_arm(pen: Pen, shoulder: Vector, hand: Vector, cut: Cut, dye: Str) {
  wrist = shoulder.toward(hand, 0.87)
  across = (hand - shoulder).across().with_length(1)
  under = if across.y < 0.0 { -across } else { across }
  elbow = shoulder.toward(hand, 0.45) + under * 4.0
  drape = wrist + (under + xy(0, 1)).with_length(cut.droop * 0.85)
  upper = brush.smooth([shoulder - under * 4.0, elbow - under * 5.0, wrist - under * 4.0])
  lower = brush.smooth([drape, elbow + under * (4.0 + cut.droop * 0.3), shoulder + under * 5.0])
  brush.dot(pen, hand, 3.8, clay, edge: 1.3)
  brush.shape(pen, upper + lower, dye, 0)
  for seam in [upper, lower] { brush.stroke(pen, seam, 2.3) }

  brush.line(pen, [wrist - under * 3.0, drape], 4.2)
  brush.line(pen, [wrist - under * 3.0, drape], 2.2, color: shell_white)
}

fn paint_scarf(pen: Pen, hand: Vector, dye: Str) {
  swirl = [xy(0, 0), xy(-16, -22), xy(-27, 4), xy(-2, 22), xy(-20, 46)].map(point => hand + point)
  brush.stroke(pen, swirl, 6, color: dye)
}

// The head's middle is at the origin.
fn paint_head(pen: Pen, build: Build, dye: Str) {
  brush.oval(pen, xy(0, 0), 9.5, 10, clay, edge: 1.4)
  hair = "M9 -5 Q6 -12 -2 -11 Q-12 -9 -10 2 Q-9 7 -5 7 Q-5 -4 9 -5Z"
  brush.stencil(pen, hair, if build == :stout { shell_white } else { ink }, edge: 1)
  brush.dot(pen, xy(5, 0), 1.2, ink)
  brush.dot(pen, xy(2, 4), 2.3, "#c8503c66")
  match build {
    :child => for x in [-8.0, 5.0] { brush.dot(pen, xy(x, -11.5), 3.6, ink) }
    :slender => {
      brush.oval(pen, xy(-6, -13), 6, 6.5, ink)
      brush.sketch(pen, "M-16 -11 L4 -17", 1.7, color: brush.cinnabar)
    }
    :sturdy =>
      brush.stencil(pen, "M-20 -2 Q-8 -9 -2 -19 Q7 -10 20 -6 Q0 -2 -20 -2Z", brush.straw, edge: 1.5)
    :stout => {
      brush.stencil(pen, "M-1 6 Q5 5 9 4 Q14 15 8 26 Q1 17 -1 6Z", shell_white, edge: 1.1)
      brush.stencil(pen, "M-9 -7 L-8 -19 L2 -19 L5 -9Z M-8 -9 Q-16 -8 -19 3 Q-13 -4 -8 -6Z", ink)
    }
    :giant => {
      brush.stencil(pen, "M-6 3 Q2 8 10 4 Q13 14 5 18 Q-6 15 -6 3Z", ink)
      brush.dot(pen, xy(-3, -15), 5, ink)
      brush.sketch(pen, "M9 -6 L-10 -4 L-20 -8 M-10 -4 L-19 2", 2.6, color: dye)
    }
  }
}
