// The frame loop, which moves the world on and paints it on the stage's two canvases.
import browser
import ./art/brush { Pen }
import ./graphics
import ./scene { Scene }
import ./studio

pub fn animate(life: HTMLCanvasElement) {
  ground = document.element("canvas#ground")
  measure(life)
  var picture = Scene(studio.creation), restarts = graphics.restarts
  graphics.watch(picture.backdrop.canvas)
  var last_frame = await Window.next_frame()
  loop {
    now = await Window.next_frame()

    // A hidden tab gets no frames, so a long gap counts as a short one.
    seconds = min(now - last_frame, 100.0) / 1000.0
    last_frame = now
    if restarts != graphics.restarts {
      restarts = graphics.restarts
      picture.repaint()
    }

    measure(life)
    studio.advance(seconds)
    picture.advance(studio.creation, seconds)
    if picture.is_ground_stale(studio.creation) {
      picture.paint_ground(wipe(ground), studio.creation)
    }

    pen = wipe(life)
    picture.paint_life(pen, studio.creation, studio.introduced)
    if studio.mover is some(mover) and studio.destination is some(spot) {
      picture.paint_destination(pen, studio.creation.village, mover, spot)
    }
  }
}

fn measure(canvas: HTMLCanvasElement) {
  sharpness = min(window.device_pixel_ratio, 2.0)
  studio.resize(F64(canvas.client_width), F64(canvas.client_height), sharpness)
}

// Clears a canvas, and returns a pen that works in the paper's units.
fn wipe(canvas: HTMLCanvasElement) -> Pen {
  sharpness = studio.shown.sharpness
  width = (F64(canvas.client_width) * sharpness).round()
  height = (F64(canvas.client_height) * sharpness).round()
  if F64(canvas.width) != width { canvas.width = width }
  if F64(canvas.height) != height { canvas.height = height }
  pen = canvas.get_context("2d") else panic("this browser can't draw on a canvas")
  pen.reset_transform()
  pen.clear_rect(0, 0, width, height)
  scale = studio.shown.scale * sharpness
  pen.set_transform(scale, 0, 0, scale, -studio.shown.left * scale, 0)
  pen
}
