// The canvas that shows the scroll.
import browser
import ./art/brush
import ./art/landscape
import ./paper
import ./viewport { Viewport }

const landscape_scale = 1.5

fn show(canvas: HTMLCanvasElement) {
  pen = canvas.get_context("2d") else return
  sheet = brush.new_sheet(F64(paper.width), F64(paper.height), landscape_scale)
  landscape.paint(sheet)
  canvas.width = canvas.client_width
  canvas.height = canvas.client_height
  shown = Viewport {}.resized(F64(canvas.width), F64(canvas.height))
  pen.scale(shown.scale, shown.scale)
  pen.draw_image(sheet.canvas, 0, 0, paper.width, paper.height)
}

pub view Stage() {
  <div class="stage">
    <canvas
      id="ground"
      role="img"
      aria-label="Mountains, a plain and a muddy river"
      on.mount={show(element)}
    ></canvas>
  </div>
}
