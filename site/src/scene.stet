// Puts the whole picture together. It has two layers: the ground, which seldom changes, and
// everything that moves.
import browser
import ./art/brush { Pen }
import ./art/landscape
import ./art/mud
import ./art/nuwa { Nuwa }
import ./paper
import ./viewport { Viewport }
import ./world { World }

const landscape_scale = 1.5

pub type Scene { backdrop: HTMLCanvasElement, goddess: Nuwa, time: F64 = 0.0 }

pub fn Scene.new(world: World) -> Scene {
  sheet = brush.new_sheet(F64(paper.width), F64(paper.height), landscape_scale)
  landscape.paint(sheet)
  Scene { backdrop: sheet.canvas, goddess: Nuwa(world.hand.position) }
}

pub fn Scene.advance(edit self, world: World, seconds: F64) {
  @time += seconds
  @goddess.follow(world.hand.position, seconds, @time)
}

pub fn Scene.paint_ground(self, pen: Pen) {
  pen.draw_image(@backdrop, 0, 0, paper.width, paper.height)
}

pub fn Scene.paint_life(self, pen: Pen, world: World, shown: Viewport) {
  for splash in world.scroll.spatter.splashes {
    if shown.shows(F64(splash.drops[0].spot.x)) { mud.paint_splash(pen, splash, brush.wet_mud) }
  }

  for throw in world.scroll.falling { mud.paint_throw(pen, throw) }

  mud.paint_rope(pen, world.hand.rope, world.scroll.loads, @time)
  @goddess.paint(pen)
}
