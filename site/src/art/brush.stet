// The painter's pigments, and the few kinds of mark that every picture is made of.
import browser
import math { pi, tau }
import random { Rng }
import ../vector { Vector }

pub type Pen = CanvasRenderingContext2D

pub const ink = "#2a211b"
pub const silk = "#efe2c4"
pub const shell_white = "#fbf5e6"
pub const wet_mud = "#5b3a1e"
pub const clay = "#d9a972"
pub const straw = "#d2ab5c"
pub const cinnabar = "#bf3b27"
pub const malachite = "#3f8a6e"

// Makes a canvas that isn't on the page, and returns its pen. `will_read_frequently` keeps it off
// the GPU, where so many are slow to paint again after the browser's graphics restart.
pub fn new_sheet(width: F64, height: F64, scale: F64) -> Pen {
  canvas = document.create_element("canvas")
  canvas.width = (width * scale).ceil()
  canvas.height = (height * scale).ceil()
  pen = canvas.get_context("2d", will_read_frequently: true)
    else panic("this browser can't draw on a canvas")
  pen.scale(scale, scale)
  pen
}

pub fn between(edit rng: Rng, low: F64, high: F64) -> F64 { low + (high - low) * rng.float() }

// A brush stroke, which swells soon after it starts and then trails off.
pub fn stroke(pen: Pen, points: [Vector], width: F64, color: Str = ink) {
  spine = smooth(points)
  last = F64(spine.size - 1)
  follow(pen, outline(spine, i => width * (0.2 + 0.8 * ((F64(i) / last).pow(0.7) * pi).sin())))
  pen.fill_style = color
  pen.fill()
}

// A line of one width, with round ends.
pub fn line(pen: Pen, points: [Vector], width: F64, color: Str = ink) {
  follow(pen, smooth(points))
  use_ink(pen, width, color)
  pen.stroke()
}

// Fills a shape, and inks its edge.
pub fn shape(pen: Pen, points: [Vector], color: Str, edge: F64) {
  follow(pen, points)
  pen.close_path()
  finish(pen, color, edge)
}

// The same, for a shape that's written as an SVG path.
pub fn stencil(pen: Pen, path_data: Str, color: Str, edge: F64 = 0.0) {
  path = Path2D(path_data)
  pen.fill_style = color
  pen.fill(path)
  if edge == 0.0 { return }
  use_ink(pen, edge, ink)
  pen.stroke(path)
}

pub fn sketch(pen: Pen, path_data: Str, width: F64, color: Str = ink) {
  use_ink(pen, width, color)
  pen.stroke(Path2D(path_data))
}

pub fn oval(pen: Pen, center: Vector, across: F64, down: F64, color: Str, edge: F64 = 0.0) {
  pen.begin_path()
  pen.ellipse(center.x, center.y, across, down, 0, 0, tau)
  finish(pen, color, edge)
}

pub fn dot(pen: Pen, center: Vector, radius: F64, color: Str, edge: F64 = 0.0) {
  oval(pen, center, radius, radius, color, edge: edge)
}

// A pool of thin color, with no edge. `color` is written as #rrggbb.
pub fn wash(pen: Pen, center: Vector, across: F64, down: F64, color: Str, strength: F64) {
  pen.save()
  pen.transform(across, 0, 0, down, center.x, center.y)
  fade = pen.create_radial_gradient(0, 0, 0.35, 0, 0, 1)
  fade.add_color_stop(0, color)
  fade.add_color_stop(1, "{color}00")
  pen.global_alpha = pen.global_alpha * strength
  pen.fill_style = fade
  pen.fill_rect(-1, -1, 2, 2)
  pen.restore()
}

// Rounds the corners of a line by cutting them off, and keeps its ends.
pub fn smooth(points: [Vector]) -> List<Vector> { cut_corners(cut_corners(points)) }

fn cut_corners(points: [Vector]) -> List<Vector> {
  var cut: List<Vector> = [points[0]]
  for i in 1..points.size {
    cut.push(points[i - 1].toward(points[i], 0.25))
    cut.push(points[i - 1].toward(points[i], 0.75))
  }

  cut.push(points[points.size - 1])
  cut
}

// The edge of a band that follows `spine`, up one side and back down the other.
pub fn outline(spine: [Vector], width_at: fn(Int) -> F64) -> List<Vector> {
  var near = List<Vector>(), far = List<Vector>()
  for i, point in spine {
    along = spine[min(i + 1, spine.size - 1)] - spine[max(i - 1, 0)]
    half = along.across().with_length(width_at(i) / 2.0)
    near.push(point + half)
    far.push(point - half)
  }

  near + far.reversed()
}

pub fn follow(pen: Pen, points: [Vector]) {
  pen.begin_path()
  for point in points { pen.line_to(point.x, point.y) }
}

fn finish(pen: Pen, color: Str, edge: F64) {
  pen.fill_style = color
  pen.fill()
  if edge == 0.0 { return }
  use_ink(pen, edge, ink)
  pen.stroke()
}

fn use_ink(pen: Pen, width: F64, color: Str) {
  pen.line_width = width
  pen.line_cap = :round
  pen.line_join = :round
  pen.stroke_style = color
}
