// A dip and a few swings that Nuwa makes by herself, for anyone who would rather not drag.
import math { tau }
import random { Rng }
import ./vector { Vector, xy }
import ./viewport { Viewport }

const dipping_seconds = 0.9
const swinging_seconds = 2.4
const dipping_height = 600.0

// She swings in loops about `middle`, out to `reach` on either side.
pub data Flourish { middle: Vector, reach: F64, phase: F64, seconds: F64 = 0.0 }

pub fn Flourish.new(shown: Viewport, edit rng: Rng) -> Flourish {
  x = shown.left + shown.width * (0.28 + 0.44 * rng.float())
  y = 250.0 + 170.0 * rng.float()
  Flourish {
    middle: xy(x, y),
    reach: (shown.width * 0.2).clamp(150.0, 320.0),
    phase: tau * rng.float(),
  }
}

pub fn Flourish.is_over(self) -> Bool { @seconds > dipping_seconds + swinging_seconds }

pub fn Flourish.point(self) -> Vector {
  swung = max(@seconds - dipping_seconds, 0.0)
  loops = xy(@reach * (swung * 7.0).sin(), 80.0 * (swung * 11.0 + @phase).sin())
  xy(@middle.x, dipping_height).toward(@middle + loops, min(swung * 2.0, 1.0))
}
