// Paints the things that people have with them, at the scale of a figure that's 100 units tall.
import browser
import ../figure { Belonging }
import ../vector { Vector, xy }
import ./brush { Pen, cinnabar, ink, shell_white, straw }

const wood = "#5d3f22"

// Each thing is drawn with the hand at the origin, so the ground is `-hand.y` below that.
pub fn paint(pen: Pen, belonging: Belonging, hand: Vector, dye: Str) {
  pen.save()
  pen.translate(hand.x, hand.y)
  match belonging {
    :nothing => {}
    :fan => paint_fan(pen)
    :staff => paint_staff(pen, -hand.y)
    :lantern => paint_lantern(pen)
    :basket => paint_basket(pen)
    :parasol => paint_parasol(pen, dye)
    :hoe => paint_hoe(pen, min(-hand.y, 52.0))
    :kite => paint_kite(pen, dye)
    :goose => paint_goose(pen, -hand.y)
  }

  pen.restore()
}

fn paint_fan(pen: Pen) {
  brush.dot(pen, xy(7, -20), 11.5, shell_white, edge: 1.6)
  brush.sketch(pen, "M-1 4 L7 -20", 1.8)
  for blossom in [xy(3, -24), xy(11, -23), xy(12, -16)] { brush.dot(pen, blossom, 2, cinnabar) }
}

fn paint_staff(pen: Pen, ground: F64) {
  brush.sketch(
    pen,
    "M5 {min(ground, 62.0)} Q-2 10 1 -20 Q2 -34 10 -31 Q14 -27 10 -23",
    3.2,
    color: wood,
  )
  brush.dot(pen, xy(11, -8), 5.5, straw, edge: 1.3)
  brush.dot(pen, xy(11, -16), 3.5, straw, edge: 1.3)
}

fn paint_lantern(pen: Pen) {
  brush.wash(pen, xy(25, -11), 24, 24, "#f5a53c", 0.5)
  brush.sketch(pen, "M-3 6 Q8 -28 25 -32 V-20", 1.8)
  brush.oval(pen, xy(25, -11), 10, 11, "#dd4327", edge: 1.5)
  brush.sketch(pen, "M24 -21 Q17 -11 24 -1 M26 -21 Q33 -11 26 -1 M25 2 V10", 1.3, color: "#e9ae45")
  brush.sketch(pen, "M21 -22 H29 M21 0 H29", 2.6)
}

fn paint_basket(pen: Pen) {
  brush.sketch(pen, "M-10 17 Q1 -16 16 17", 1.8)
  for x in [-4.0, 10.0, 3.0] { brush.dot(pen, xy(x, 14), 4.6, "#ec8f74", edge: 1) }

  brush.stencil(pen, "M-12 16 H18 Q17 32 3 32 Q-11 32 -12 16Z", straw, edge: 1.6)
  brush.sketch(pen, "M-10 23 H16 M-3 17 L-2 31 M9 17 L8 31", 1, color: wood)
}

fn paint_parasol(pen: Pen, dye: Str) {
  pen.rotate(-0.25)
  brush.sketch(pen, "M0 6 V-70", 2)
  brush.stencil(pen, "M-33 -48 Q-22 -63 0 -66 Q22 -63 33 -48 Q0 -53 -33 -48Z", "#f6e6bd", edge: 1.6)
  brush.sketch(pen, "M-28 -51 Q0 -57 28 -51", 3, color: dye)
  brush.sketch(pen, "M-16 -51 L0 -66 L16 -51 M0 -66 V-51", 0.9)
}

fn paint_hoe(pen: Pen, length: F64) {
  brush.sketch(pen, "M-7 -20 L20 {length - 10.0}", 3, color: wood)
  brush.stencil(pen, "M24 {length - 14.0} l1 6 l-17 10 l-5 -10Z", "#6d7477", edge: 1.4)
  for x in [30.0, 40.0] {
    brush.sketch(pen, "M{x - 4.0} {length - 10.0} l4 10 l4 -12", 2, color: brush.malachite)
  }
}

fn paint_kite(pen: Pen, dye: Str) {
  brush.sketch(pen, "M0 0 Q22 -30 26 -82", 0.9)
  brush.stroke(pen, [xy(24, -66), xy(42, -56), xy(28, -44), xy(46, -32)], 3, color: cinnabar)
  brush.stencil(pen, "M30 -102 L43 -84 L24 -65 L13 -89Z", shell_white, edge: 1.6)
  brush.stencil(pen, "M30 -102 L24 -65 L13 -89 L43 -84Z", dye, edge: 1)
}

fn paint_goose(pen: Pen, ground: F64) {
  pen.translate(22, ground)
  brush.sketch(pen, "M-3 -8 V0 H1 M4 -8 V0 H8 M17 -35 L23 -33", 2.4, color: "#d9782a")
  body = "M-17 -22 Q-4 -21 6 -21 Q4 -40 13 -39 Q19 -37 16 -32 Q10 -32 14 -20 Q15 -6 0 -6 Q-13 -7 -17 -22Z"
  brush.stencil(pen, body, shell_white, edge: 1.5)
  brush.sketch(pen, "M-8 -17 Q0 -9 6 -15", 1.1)
  brush.dot(pen, xy(13, -35.5), 1, ink)
}
