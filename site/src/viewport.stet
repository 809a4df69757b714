// The part of the scroll that's unrolled on the screen.
import ./paper
import ./splash { Splash }
import ./vector { Vector, xy }

// The paper's full height always shows. `scale` is how many screen pixels one of its units takes,
// and `sharpness` is how many of a canvas's pixels there are across each of those.
pub data Viewport { left: F64 = 0.0, width: F64 = 1400.0, scale: F64 = 1.0, sharpness: F64 = 1.0 }

pub fn Viewport.resized(self, pixels_across: F64, pixels_down: F64) -> Viewport {
  scale = max(pixels_down, 1.0) / F64(paper.height)
  Viewport { ..self, width: max(pixels_across, 1.0) / scale, scale }.rolled_to(@left)
}

pub fn Viewport.furthest_left(self) -> F64 { max(F64(paper.width) - @width, 0.0) }

pub fn Viewport.rolled_to(self, left: F64) -> Viewport {
  Viewport { ..self, left: left.clamp(0.0, @furthest_left()) }
}

pub fn Viewport.point_under(self, x: F64, y: F64) -> Vector { xy(@left + x / @scale, y / @scale) }

// Whether something at `x` may reach into view.
pub fn Viewport.shows(self, x: F64) -> Bool { @left - 200.0 < x < @left + @width + 200.0 }

// Whether a splash or its specks may reach into view. It can be any length.
pub fn Viewport.shows_splash(self, splash: Splash) -> Bool {
  splash.drops.any(drop => @shows(F64(drop.spot.x)))
}
