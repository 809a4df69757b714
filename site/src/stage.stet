// The canvases that show the scroll, with their pointers.
import browser
import extra/gestures
import ./advice { advice, forecast }
import ./card { Card }
import ./frames
import ./name { Name }
import ./paper
import ./studio
import ./vector { xy }

// Two fingers that land within this time of each other are a roll from the start.
const pairing_time = 150ms

// A drag that's slower than this, in pixels a millisecond, isn't meant as a swing.
const swinging_speed = 0.5

// A tap that comes this soon after one on Move, and within this many pixels, is a double tap.
const double_tap_time = 500ms
const double_tap_reach = 32.0

// What the pointers that are down are doing. A finger is `waiting` until it's known to be alone,
// and lifting one that's `placing` sets down whoever is being moved.
type Grip = free | waiting(landed: PointerEvent, slid: PointerEvent?) | leading | placing | rolling

var pointers = gestures.Pointers.new()
var grip = Grip.free

// When a finger last landed anywhere on the page.
var last_landing = 0.0

// The last click on Move, and whether the latest press could make a double tap of it.
var move_click: PointerEvent? = none
var is_second_tap = false

fn press(event: PointerEvent) {
  if event.button != 0 { return }
  @pointers.press(event)
  if @pointers.count() > 1 { return begin_rolling() }
  if not event.touch { return take_hold(event) }
  @grip = :waiting(event, none)
  wait_for_second_finger()
}

// This lasts until every finger has lifted.
fn begin_rolling() {
  @grip = :rolling
  studio.aim_at(none)
  studio.let_go()
}

// Hears a press anywhere on the page, after the canvas has. One of two fingers may miss the canvas,
// and land on a card's button, say.
pub fn notice_press(event: PointerEvent) {
  @is_second_tap = could_double_tap(event)
  if not event.touch { return }
  is_alone = browser.event_of(event.handle)?.as<browser.PointerEvent>()?.is_primary else true
  is_paired = not is_alone and event.time_stamp - @last_landing <= F64(pairing_time.ms())
  if is_paired and @grip is :waiting(_, _) { begin_rolling() }
  @last_landing = event.time_stamp
}

action wait_for_second_finger() {
  restart if running

  await sleep(pairing_time + 1ms)
  answer_lone_finger()
}

// Does what a finger has asked for while it waited.
fn answer_lone_finger() {
  :waiting(landed, slid) = @grip else return
  take_hold(landed)
  latest = slid else return

  // Catching up in one jump would whip the rope, so after a gentle drag she's called afresh.
  if pixels_between(landed, latest) < swinging_speed * (latest.time_stamp - landed.time_stamp) {
    studio.let_go()
  }

  drag(latest)
}

fn pixels_between(one: PointerEvent, other: PointerEvent) -> F64 {
  (one.client_x - other.client_x).hypot(one.client_y - other.client_y)
}

fn take_hold(event: PointerEvent) {
  @grip = if studio.mover is none { :leading } else { :placing }
  if @grip is :placing { return aim(event) }

  // A press on someone only calls Nuwa if it turns into a drag.
  studio.choose(studio.person_at(event.x, event.y))
  if studio.chosen is none { studio.lead(event.x, event.y) }
}

fn drag(event: PointerEvent) {
  match @grip {
    :waiting(landed, _) => @grip = :waiting(landed, event)
    :leading => if studio.mover is none { studio.lead(event.x, event.y) }
    :placing => aim(event)
    :free | :rolling => {}
  }
}

// A drag can go on past the edge of the paper.
fn aim(event: PointerEvent) {
  is_on_paper = 0.0 <= event.x <= event.width and 0.0 <= event.y <= event.height
  studio.aim_at(if is_on_paper { xy(event.x, event.y) } else { none })
}

fn hover(event: PointerEvent) {
  if studio.mover is none {
    studio.point_at(studio.person_at(event.x, event.y))
  } else {
    aim(event)
  }
}

fn move(event: PointerEvent) {
  if @pointers.count() == 0 { return hover(event) }
  if @grip is :placing { aim(event) }
  motion = @pointers.move(event) else return
  if @grip is :rolling { studio.roll_by(-motion.dx) } else { drag(event) }
}

fn lift(event: PointerEvent) {
  answer_lone_finger()
  if @grip is :placing and not ends_double_tap(event) {
    aim(event)
    studio.set_down()
  }

  end_press(event)
}

fn end_press(event: PointerEvent) {
  @pointers.cancel(event)
  if @pointers.count() == 0 { @grip = :free }
  studio.let_go()
}

fn begin_move(person: Int, click: PointerEvent) {
  @move_click = click
  @is_second_tap = false
  studio.begin_move(person)
}

// Move goes with the card, so the second half of a double tap or click lands on the paper, or on
// Cancel. A mouse counts its own clicks.
fn could_double_tap(press: PointerEvent) -> Bool {
  first = @move_click else return false
  (press.touch or press.pen)
    and press.time_stamp - first.time_stamp <= F64(double_tap_time.ms())
    and is_on_move_click(press)
}

// One that has slid away is a drag.
fn ends_double_tap(release: PointerEvent) -> Bool { @is_second_tap and is_on_move_click(release) }

fn is_on_move_click(event: PointerEvent) -> Bool {
  @move_click is some(first) and pixels_between(first, event) <= double_tap_reach
}

// Stet itself drops most double presses on a button, but not every tap that counts as one here.
fn cancel_move(click: PointerEvent) {
  if not ends_double_tap(click) { studio.cancel_move() }
}

fn leave() {
  studio.point_at(none)
  studio.aim_at(none)
}

// A button that's let go in another window may never be reported.
task let_go_on_leaving {
  loop {
    await Window.wait_for(["blur", "visibilitychange"])
    @pointers = gestures.Pointers.new()
    @grip = :free
    studio.let_go()
  }
}

// With Ctrl, the wheel is left to zoom the browser.
fn turn_wheel(event: PointerEvent) {
  if event.ctrl or event.meta { return }
  event.prevent_default()
  motion = gestures.wheel(event)
  studio.roll_by(-motion.dx - motion.dy)
}

pub view Stage() {
  <div class="stage" style.--paper-ratio="{F64(paper.width) / F64(paper.height)}">
    <canvas id="ground" aria-hidden="true"></canvas>
    <canvas
      id="life"
      class.aiming={studio.mover is not none}
      role="img"
      aria-label="Nuwa and her rope, above a plain and a muddy river"
      on.mount={await frames.animate(element)}
      on.pointerdown={press(event)}
      // The second half of a double click on Move lands here, since the card has gone.
      on.mousedown={if event.click_count > 1 and @grip is :placing { @grip = :free }}
      on.pointermove={move(event)}
      on.pointerup={lift(event)}
      // Otherwise a tap would go on to click whichever of the card's buttons has appeared under it.
      on.touchend={event.prevent_default()}
      on.pointercancel={end_press(event)}
      on.pointerenter={if studio.mover is not none and not event.touch { aim(event) }}
      on.pointerleave={leave()}
      on.wheel={turn_wheel(event)}
    ></canvas>
    <p id="advice" role="status">
      if studio.mover is some(mover) {
        for at, part in forecast(studio.creation.village, mover, studio.destination) key at {
          match part {
            :words(words) => "{words}"
            :person(number) => <Name villager={studio.creation.village.villagers[number]}/>
          }
        }
      } else {
        {advice(studio.creation)}
      }
    </p>
    if studio.mover is not none {
      <button class="primary" autofocus on.click={cancel_move(event)}>"Cancel"</button>
    }
    <div aria-live="polite">
      if studio.mover is none and studio.introduced is some(number) {
        <Card number={number} key={number} on.move={begin_move(number, value)}/>
      }
    </div>
  </div>
}
