// The page's state, and all the ways to change it.
import ./world { World }

pub var creation = World(Random.below(1_000_000_000))
pub live shown = @creation.shown

pub fn advance(seconds: F64) { _ = @creation.advance(seconds) }

pub fn resize(pixels_across: F64, pixels_down: F64) {
  @creation.show(@creation.shown.resized(pixels_across, pixels_down))
}

// Takes hold of Nuwa's hand if need be, and leads it to a pixel of the stage. She stays in view.
pub fn lead(x: F64, y: F64) {
  point = @shown.point_under(x.clamp(0.0, @shown.width * @shown.scale), y)
  if @creation.hand.guide == :player {
    @creation.hand.lead(point)
  } else {
    @creation.hand.grab(point)
  }
}

pub fn let_go() {
  if @creation.hand.guide == :player { @creation.hand.release() }
}
