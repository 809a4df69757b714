// A dip and a few swings that Nuwa makes by herself, for anyone who would rather not drag.
import math { tau }
import random { Rng }
import ./vector { Vector, xy }
import ./viewport { Viewport }

const dipping_seconds = 0.9
const lifting_seconds = 0.3
const swinging_seconds = 2.4
const dipping_height = 570.0

// She swings in loops about `middle`, out to `reach` on either side.
pub data Flourish { middle: Vector, reach: F64, phase: F64, seconds: F64 = 0.0 }

pub fn Flourish.new(shown: Viewport, edit rng: Rng) -> Flourish {
  // On a narrow screen she keeps nearer the middle, so that her loops stay in view.
  room = shown.width * 0.47
  reach = min((shown.width * 0.2).clamp(170.0, 320.0), room)
  leeway = min(shown.width * 0.22, room - reach)
  x = shown.left + shown.width / 2.0 + leeway * (2.0 * rng.float() - 1.0)

  // Any higher heaps people under the mountains, and any lower dips the rope again.
  y = 410.0 + 30.0 * rng.float()
  Flourish { middle: xy(x, y), reach, phase: tau * rng.float() }
}

pub fn Flourish.is_over(self) -> Bool {
  @seconds > dipping_seconds + lifting_seconds + swinging_seconds
}

// She lifts the rope clear before she swings it, so that it's only dipped once.
pub fn Flourish.point(self) -> Vector {
  lifted = ((@seconds - dipping_seconds) / (2.0 * lifting_seconds)).clamp(0.0, 1.0)
  swung = max(@seconds - dipping_seconds - lifting_seconds, 0.0)

  // Flat loops spread the mud evenly, but short ones have to be taller to empty the rope.
  rise = 88.0 - @reach / 7.0
  loops = xy(@reach * (swung * 7.0).sin(), rise * (swung * 11.0 + @phase).sin())
  xy(@middle.x, dipping_height).toward(@middle, lifted) + loops * min(swung * 3.0, 1.0)
}
