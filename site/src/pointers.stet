// What the mouse, a pen and fingers do on the paper. The browser's events are turned into steps,
// and each gesture has one function that takes all its steps.
import extra/gestures
import ./double_press
import ./pairing
import ./studio
import ./vector { xy }

// A drag that's slower than this, in pixels a millisecond, isn't meant as a swing.
const swinging_speed = 0.5

// A gesture lasts until every pointer has lifted, unless it turns into another.
type Gesture =
  | idle
  | waiting(landed: PointerEvent, slid: PointerEvent?)
  | leading
  | placing
  | rolling

// A `nudge` is a slide that isn't a drag, because it's too short or its pointer isn't down.
type Step = press | mouse_down | nudge | drag(dx: F64) | lift

var down = gestures.Pointers.new()
var gesture = Gesture.idle

// The events.

pub fn press(event: PointerEvent) {
  if event.button != 0 { return }
  @down.press(event)
  if pairing.makes_a_pair(event, @down.count()) {
    begin(:rolling, event)
  } else if event.touch {
    begin(:waiting(event, none), event)
  } else {
    begin_alone(event)
  }
}

// Hears every press on the page, since a second finger or a second tap may miss the paper. For one
// that's on the paper, this comes after `press`.
pub fn press_anywhere(event: PointerEvent) {
  if @gesture is :waiting(_, _) and pairing.makes_a_pair(event, @down.count()) {
    begin(:rolling, event)
  }

  pairing.remember(event)
  double_press.remember(event)
}

pub fn mouse_down(event: PointerEvent) { follow(:mouse_down, event) }

pub fn slide(event: PointerEvent) {
  if @down.count() == 0 { return hover(event) }
  follow(if @down.move(event) is some(motion) { :drag(motion.dx) } else { :nudge }, event)
}

pub fn lift(event: PointerEvent) {
  follow(:lift, event)
  end_press(event)
}

pub fn end_press(event: PointerEvent) {
  @down.cancel(event)
  if @down.count() == 0 { @gesture = :idle }
  studio.let_go()
}

// A button that's let go in another window may never be reported.
task end_presses_on_leaving {
  loop {
    await Window.wait_for(["blur", "visibilitychange"])
    @down = gestures.Pointers.new()
    @gesture = :idle
    studio.let_go()
  }
}

fn begin(next: Gesture, event: PointerEvent) {
  @gesture = next
  follow(:press, event)
}

fn begin_alone(event: PointerEvent) {
  begin(if studio.mover is none { :leading } else { :placing }, event)
}

fn follow(step: Step, event: PointerEvent) {
  match @gesture {
    :idle => {}
    :waiting(landed, _) => wait(step, event, landed)
    :leading => lead(step, event)
    :placing => place(step, event)
    :rolling => roll(step)
  }
}

// Hovering, which introduces someone, or else aims a move.

fn hover(event: PointerEvent) {
  if studio.mover is none {
    studio.point_at(studio.person_at(event.x, event.y))
  } else {
    aim(event)
  }
}

pub fn enter(event: PointerEvent) {
  if studio.mover is not none and not event.touch { aim(event) }
}

pub fn leave() {
  studio.point_at(none)
  studio.aim_at(none)
}

// Waiting. A finger does nothing until it's known to be alone, and then catches up.

fn wait(step: Step, event: PointerEvent, landed: PointerEvent) {
  match step {
    :press => catch_up_once_alone()
    :drag(_) => @gesture = :waiting(landed, event)
    :lift => {
      catch_up()
      follow(:lift, event)
    }
    :mouse_down | :nudge => {}
  }
}

action catch_up_once_alone() {
  restart if running

  await pairing.wait_until_alone()
  catch_up()
}

fn catch_up() {
  :waiting(landed, slid) = @gesture else return
  begin_alone(landed)
  latest = slid else return

  // Catching up in one jump would whip the rope, so after a gentle drag she's called afresh.
  (dx, dy) = (latest.client_x - landed.client_x, latest.client_y - landed.client_y)
  if dx.hypot(dy) < swinging_speed * (latest.time_stamp - landed.time_stamp) { studio.let_go() }
  follow(:drag(dx), latest)
}

// Leading Nuwa. A press on someone chooses them, and only calls her if it turns into a drag.

fn lead(step: Step, event: PointerEvent) {
  match step {
    :press => match studio.person_at(event.x, event.y) {
      some(person) => studio.choose(person)
      none => studio.lead(event.x, event.y)
    }
    :drag(_) => if studio.mover is none { studio.lead(event.x, event.y) }
    :lift => {}  // She's let go however a press ends.
    :mouse_down | :nudge => {}
  }
}

// Placing someone, from the press on Move until they're set down or Cancel is pressed. The second
// half of a double press on Move does neither.

pub fn press_move(click: PointerEvent) {
  double_press.begin(click)
  studio.begin_move()
}

fn place(step: Step, event: PointerEvent) {
  match step {
    :press | :nudge | :drag(_) => aim(event)
    :mouse_down => if double_press.is_second_click(event) { @gesture = :idle }
    :lift => if not double_press.is_second_tap(event) {
      aim(event)
      studio.set_down()
    }
  }
}

// Stet itself drops a second click on a button, but not every tap that counts as a second one here.
pub fn press_cancel(click: PointerEvent) {
  if not double_press.is_second_tap(click) { studio.call_off_edit() }
}

// A drag can go on past the edge of the paper.
fn aim(event: PointerEvent) {
  is_on_paper = 0.0 <= event.x <= event.width and 0.0 <= event.y <= event.height
  studio.aim_at(if is_on_paper { xy(event.x, event.y) } else { none })
}

// Rolling, with two fingers or the wheel.

fn roll(step: Step) {
  match step {
    :press => {
      studio.aim_at(none)
      studio.let_go()
    }
    :drag(dx) => studio.roll_by(-dx)
    :mouse_down | :nudge | :lift => {}
  }
}

// With Ctrl, the wheel is left to zoom the browser.
pub fn turn_wheel(event: PointerEvent) {
  if event.ctrl or event.meta { return }
  event.prevent_default()
  motion = gestures.wheel(event)
  studio.roll_by(-motion.dx - motion.dy)
}
