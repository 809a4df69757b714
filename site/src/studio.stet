// The page's state, and all the ways to change it.
import ./viewport { Viewport }
import ./world { World }

pub var creation = World(0.0, Random.below(1_000_000_000))
pub var shown = Viewport { width: 0.0 }

pub fn advance(seconds: F64) { _ = @creation.advance(seconds) }

// Nuwa stays as far across the screen as she was. She begins a little right of the middle.
pub fn resize(pixels_across: F64, pixels_down: F64) {
  resized = @shown.resized(pixels_across, pixels_down)
  if resized == @shown { return }
  x = @creation.hand.position.x
  share = if @shown.width == 0.0 { 0.68 } else { (x - @shown.left) / @shown.width }
  @creation.hand.carry(resized.left + resized.width * share - x)
  @shown = resized
}

// Takes hold of Nuwa's hand if need be, and leads it to a pixel of the stage. She stays in view.
pub fn lead(x: F64, y: F64) {
  point = @shown.point_under(x.clamp(0.0, @shown.width * @shown.scale), y)
  if @creation.hand.guide == :player {
    @creation.hand.lead(point)
  } else {
    @creation.hand.grab(point)
  }
}

pub fn let_go() {
  if @creation.hand.guide == :player { @creation.hand.release() }
}
