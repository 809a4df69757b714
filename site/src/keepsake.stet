// Makes a picture of the scroll to keep.
import browser
import ./art/brush { Pen }
import ./paper
import ./scene { Scene }
import ./scroll { Scroll }
import ./viewport { Viewport }
import ./world { World }

const scale = 1.5
const margin = 220
const least_width = 1400.0

// Returns false if the browser couldn't make the file.
pub fn download(scroll: Scroll) -> Bool {
  png = await paint(scroll).blob("image/png") else return false
  Files.download(File([png], "nuwa-scroll.png", type: "image/png"))
  true
}

fn paint(scroll: Scroll) -> HTMLCanvasElement {
  var still = World(0)
  still.open(scroll)
  still.show(frame_around(still.village.villagers.map(villager => Int(villager.spot.x))))

  var picture = Scene(still)
  picture.advance(still, 0.0)
  (ground, life) = (new_layer(still.shown), new_layer(still.shown))
  picture.paint_ground(ground, still)
  picture.paint_life(life, still, none)
  ground.reset_transform()
  ground.draw_image(life.canvas, 0, 0)
  ground.canvas
}

fn new_layer(shown: Viewport) -> Pen {
  pen = brush.new_sheet(shown.width, F64(paper.height), scale)
  pen.translate(-shown.left, 0)
  pen
}

// The picture leaves out any empty stretch at either end of the scroll.
fn frame_around(xs: [Int]) -> Viewport {
  (first, last) = (xs.min() else 0, xs.max() else 0)
  width = F64(last - first + 2 * margin).clamp(least_width, F64(paper.width))
  Viewport { width }.rolled_to((F64(first + last) - width) / 2.0)
}

expect frame_around([100]) == Viewport { left: 0.0, width: 1400.0 }
expect frame_around([3000, 1000]) == Viewport { left: 780.0, width: 2440.0 }
expect frame_around([30, 4770]) == Viewport { left: 0.0, width: 4800.0 }
