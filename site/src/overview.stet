// The whole scroll in miniature, with a dot for each person. It's also the slider that rolls it.
import browser
import ./art/brush
import ./clan
import ./graphics
import ./paper
import ./studio

const scale = 0.25

task paint_dots {
  restart on studio.creation.edition, studio.creation.scroll.people.size, graphics.restarts

  await next_draw()
  pen = document.element("canvas#overview").get_context("2d") else return
  pen.set_transform(scale, 0, 0, scale / 3.0, 0, 0)
  pen.clear_rect(0, 0, paper.width, paper.height)
  for villager in studio.creation.village.villagers {
    brush.oval(pen, villager.feet(), 13, 39, clan.dye_of(villager.clan))
  }
}

pub view Overview() {
  live furthest = studio.shown.furthest_left()
  live percent = if @furthest == 0.0 { 0.0 } else { 100.0 * studio.shown.left / @furthest }
  live window_percent = min(100.0 * studio.shown.width / F64(paper.width), 100.0)

  <div class="overview" style.--window="{@window_percent}cqw">
    <canvas id="overview" width="1200" height="67" aria-hidden="true"></canvas>
    <input
      type="range"
      aria-label="Roll the scroll"
      min="0"
      max="100"
      step="any"
      value={@percent}
      on.input={studio.roll_to(@furthest * value / 100.0)}
    />
  </div>
}
