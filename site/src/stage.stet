// The canvases that show the scroll, with their frame loop and their pointer.
import browser
import extra/gestures
import ./advice { advice, forecast }
import ./art/brush { Pen }
import ./card { Card }
import ./paper
import ./scene { Scene }
import ./studio
import ./vector { xy }

var pointers = gestures.Pointers.new()

// Whether lifting the pointer that's down would set down whoever is being moved.
var is_placing = false

fn animate(life: HTMLCanvasElement) {
  ground = document.element("canvas#ground")
  measure(life)
  var picture = Scene(studio.creation)
  var last_frame = await Window.next_frame()
  loop {
    now = await Window.next_frame()

    // A hidden tab gets no frames, so a long gap counts as a short one.
    seconds = min(now - last_frame, 100.0) / 1000.0
    last_frame = now
    measure(life)
    studio.advance(seconds)
    picture.advance(studio.creation, seconds)
    if picture.is_ground_stale(studio.creation) {
      picture.paint_ground(wipe(ground), studio.creation)
    }

    pen = wipe(life)
    picture.paint_life(pen, studio.creation, studio.introduced)
    if studio.mover is some(mover) and studio.destination is some(spot) {
      picture.paint_destination(pen, studio.creation.village, mover, spot)
    }
  }
}

fn measure(canvas: HTMLCanvasElement) {
  sharpness = min(window.device_pixel_ratio, 2.0)
  studio.resize(F64(canvas.client_width), F64(canvas.client_height), sharpness)
}

// Clears a canvas, and returns a pen that works in the paper's units.
fn wipe(canvas: HTMLCanvasElement) -> Pen {
  sharpness = studio.shown.sharpness
  width = (F64(canvas.client_width) * sharpness).round()
  height = (F64(canvas.client_height) * sharpness).round()
  if F64(canvas.width) != width { canvas.width = width }
  if F64(canvas.height) != height { canvas.height = height }
  pen = canvas.get_context("2d") else panic("this browser can't draw on a canvas")
  pen.reset_transform()
  pen.clear_rect(0, 0, width, height)
  scale = studio.shown.scale * sharpness
  pen.set_transform(scale, 0, 0, scale, -studio.shown.left * scale, 0)
  pen
}

fn press(event: PointerEvent) {
  if event.button != 0 { return }
  @pointers.press(event)
  @is_placing = studio.mover is not none and @pointers.count() == 1
  if @is_placing { return aim(event) }
  if @pointers.count() > 1 {
    studio.aim_at(none)
    return studio.let_go()
  }

  // A press on someone only calls Nuwa if it turns into a drag.
  studio.choose(studio.person_at(event.x, event.y))
  if studio.chosen is none { studio.lead(event.x, event.y) }
}

// A drag can go on past the edge of the paper.
fn aim(event: PointerEvent) {
  is_on_paper = 0.0 <= event.x <= event.width and 0.0 <= event.y <= event.height
  studio.aim_at(if is_on_paper { xy(event.x, event.y) } else { none })
}

fn hover(event: PointerEvent) {
  if studio.mover is none {
    studio.point_at(studio.person_at(event.x, event.y))
  } else {
    aim(event)
  }
}

fn move(event: PointerEvent) {
  if @pointers.count() == 0 { return hover(event) }
  if @is_placing { aim(event) }
  motion = @pointers.move(event) else return
  if motion.pointer_count > 1 {
    studio.roll_by(-motion.dx)
  } else if studio.mover is none and not @is_placing {
    studio.lead(motion.x, motion.y)
  }
}

fn lift(event: PointerEvent) {
  if @is_placing {
    aim(event)
    studio.set_down()
  }

  end_press(event)
}

fn end_press(event: PointerEvent) {
  @is_placing = false
  @pointers.cancel(event)
  studio.let_go()
}

fn leave() {
  studio.point_at(none)
  studio.aim_at(none)
}

// A button that's let go in another window may never be reported.
task let_go_on_leaving {
  loop {
    await Window.wait_for(["blur", "visibilitychange"])
    @pointers = gestures.Pointers.new()
    @is_placing = false
    studio.let_go()
  }
}

// With Ctrl, the wheel is left to zoom the browser.
fn turn_wheel(event: PointerEvent) {
  if event.ctrl or event.meta { return }
  event.prevent_default()
  motion = gestures.wheel(event)
  studio.roll_by(-motion.dx - motion.dy)
}

pub view Stage() {
  <div class="stage" style.--paper-ratio="{F64(paper.width) / F64(paper.height)}">
    <canvas id="ground" aria-hidden="true"></canvas>
    <canvas
      id="life"
      class.aiming={studio.mover is not none}
      role="img"
      aria-label="Nuwa and her rope, above a plain and a muddy river"
      on.mount={await animate(element)}
      on.pointerdown={press(event)}
      // The second half of a double click on Move lands here, since the card has gone.
      on.mousedown={if event.click_count > 1 { @is_placing = false }}
      on.pointermove={move(event)}
      on.pointerup={lift(event)}
      // Otherwise a tap would go on to click whichever of the card's buttons has appeared under it.
      on.touchend={event.prevent_default()}
      on.pointercancel={end_press(event)}
      on.pointerenter={if studio.mover is not none and not event.touch { aim(event) }}
      on.pointerleave={leave()}
      on.wheel={turn_wheel(event)}
    ></canvas>
    <p id="advice" role="status">
      if studio.mover is some(mover) {
        {forecast(studio.creation.village, mover, studio.destination)}
      } else {
        {advice(studio.creation)}
      }
    </p>
    if studio.mover is not none {
      <button class="primary" autofocus on.click={studio.cancel_move()}>"Cancel"</button>
    }
    <div aria-live="polite">
      if studio.mover is none and studio.introduced is some(number) {
        <Card number={number} key={number}/>
      }
    </div>
  </div>
}
