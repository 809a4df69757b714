// A figure that has been painted once, so that hundreds can be stamped on each frame.
import browser
import ../figure { Figure }
import ./body
import ./brush { Pen }

// This box holds any figure with all its belongings, in the figure's own units.
const left = -62.0
const top = -188.0
const width = 148.0
const height = 196.0

// `sharpness` is how many pixels it has for each of the paper's units.
pub type Sprite {
  canvas: HTMLCanvasElement,
  pub readonly figure: Figure,
  pub readonly dye: Text,
  pub readonly sharpness: F64,
}

// A figure that's dyed with wet mud is muddy all over.
pub fn Sprite.new(figure: Figure, dye: Str, sharpness: F64) -> Sprite {
  pen = brush.new_sheet(width, height, sharpness * figure.height / 100.0)
  pen.translate(-left, -top)
  body.paint(pen, figure, dye)
  if dye == brush.wet_mud {
    pen.global_composite_operation = :source_atop
    pen.fill_style = dye
    pen.fill_rect(left, top, width, height)
  }

  Sprite { canvas: pen.canvas, figure, dye, sharpness }
}

pub fn Sprite.stamp(self, pen: Pen, opacity: F64) {
  pen.global_alpha = opacity
  pen.draw_image(@canvas, left, top, width, height)
}
