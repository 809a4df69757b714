// The canvases that show the scroll, with their frame loop and their pointer.
import browser
import extra/gestures
import ./advice { advice }
import ./art/brush { Pen }
import ./card { Card }
import ./paper
import ./scene { Scene }
import ./studio

var pointers = gestures.Pointers.new()

fn animate(life: HTMLCanvasElement) {
  ground = document.element("canvas#ground")
  measure(life)
  var picture = Scene(studio.creation)
  var last_frame = await Window.next_frame()
  loop {
    now = await Window.next_frame()

    // A hidden tab gets no frames, so a long gap counts as a short one.
    seconds = min(now - last_frame, 100.0) / 1000.0
    last_frame = now
    measure(life)
    studio.advance(seconds)
    picture.advance(studio.creation, seconds)
    if picture.is_ground_stale(studio.creation) {
      picture.paint_ground(wipe(ground), studio.creation)
    }

    picture.paint_life(wipe(life), studio.creation, studio.introduced)
  }
}

fn measure(canvas: HTMLCanvasElement) {
  sharpness = min(window.device_pixel_ratio, 2.0)
  studio.resize(F64(canvas.client_width), F64(canvas.client_height), sharpness)
}

// Clears a canvas, and returns a pen that works in the paper's units.
fn wipe(canvas: HTMLCanvasElement) -> Pen {
  sharpness = studio.shown.sharpness
  width = (F64(canvas.client_width) * sharpness).round()
  height = (F64(canvas.client_height) * sharpness).round()
  if F64(canvas.width) != width { canvas.width = width }
  if F64(canvas.height) != height { canvas.height = height }
  pen = canvas.get_context("2d") else panic("this browser can't draw on a canvas")
  pen.reset_transform()
  pen.clear_rect(0, 0, width, height)
  scale = studio.shown.scale * sharpness
  pen.set_transform(scale, 0, 0, scale, -studio.shown.left * scale, 0)
  pen
}

fn press(event: PointerEvent) {
  if event.button != 0 { return }
  @pointers.press(event)
  if @pointers.count() > 1 { return studio.let_go() }

  // A press on someone only calls Nuwa if it turns into a drag.
  studio.choose(studio.person_at(event.x, event.y))
  if studio.chosen is none { studio.lead(event.x, event.y) }
}

fn move(event: PointerEvent) {
  if @pointers.count() == 0 { return studio.point_at(studio.person_at(event.x, event.y)) }
  motion = @pointers.move(event) else return
  if motion.pointer_count == 1 {
    studio.lead(motion.x, motion.y)
  } else {
    studio.roll_by(-motion.dx)
  }
}

fn lift(event: PointerEvent) {
  @pointers.cancel(event)
  studio.let_go()
}

// A button that's let go in another window may never be reported.
task let_go_on_leaving {
  loop {
    await Window.wait_for(["blur", "visibilitychange"])
    @pointers = gestures.Pointers.new()
    studio.let_go()
  }
}

// With Ctrl, the wheel is left to zoom the browser.
fn turn_wheel(event: PointerEvent) {
  if event.ctrl or event.meta { return }
  event.prevent_default()
  motion = gestures.wheel(event)
  studio.roll_by(-motion.dx - motion.dy)
}

pub view Stage() {
  <div class="stage" style.--paper-ratio="{F64(paper.width) / F64(paper.height)}">
    <canvas id="ground" aria-hidden="true"></canvas>
    <canvas
      id="life"
      role="img"
      aria-label="Nuwa and her rope, above a plain and a muddy river"
      on.mount={await animate(element)}
      on.pointerdown={press(event)}
      on.pointermove={move(event)}
      on.pointerup={lift(event)}
      on.pointercancel={lift(event)}
      on.pointerleave={studio.point_at(none)}
      on.wheel={turn_wheel(event)}
    ></canvas>
    <p id="advice" role="status">{advice(studio.creation)}</p>
    <div aria-live="polite">
      if studio.introduced is some(number) { <Card number={number} key={number}/> }
    </div>
  </div>
}
