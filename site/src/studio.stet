// The page's state, and all the ways to change it.
import storage
import widgets/toasts
import ./activity { Activity }
import ./naming
import ./paper { Spot }
import ./scroll { Scroll, read_save }
import ./settlement { Objection }
import ./sound
import ./vector { Vector }
import ./viewport { Viewport }
import ./world { World }

live kept =
  storage.slot("scroll", Scroll().saved(), from_text: read_save, on.outside_change: open_saved())

pub var creation = World(Random.below(1_000_000_000))
pub live shown = @creation.shown

// It goes back to idle whenever the scroll is replaced, since a person's number may then mean
// someone else, or nobody.
pub var activity = Activity.idle

pub live introduced = @activity.person()
pub live mover: Int? = if @activity is :moving(move) { move.person } else { none }
live aim: Vector? = if @activity is :moving(move) { move.aim } else { none }
live wish = @aim.map(pixel => @shown.point_under(pixel.x, pixel.y))
pub live destination = spot_for_mover()

fn spot_for_mover() -> Spot? { @creation.village.settlement.spot_for(try @mover, try @wish) }

pub fn person_at(x: F64, y: F64) -> Int? { @creation.village.person_at(@shown.point_under(x, y)) }

pub fn point_at(person: Int?) { @activity.point_at(person) }

pub fn choose(person: Int) { @activity.choose(person) }

pub fn close_card() { @activity.close_card() }

pub fn visit(person: Int) {
  roll_to(@creation.village.villagers[person].feet().x - @shown.width / 2.0)
  choose(person)
}

pub fn begin_move() {
  if @creation.can_edit() { @activity.begin_move() }
}

pub fn aim_at(pixel: Vector?) { @activity.aim_at(pixel) }

pub fn set_down() {
  person = @mover else return
  point = @wish else return
  @activity = :chosen(person)
  @creation.move(person, point)
  save()
}

pub fn begin_renaming() {
  if @creation.can_edit() { @activity.begin_renaming() }
}

// If the name can't be used, this says why, and the field stays open.
pub fn rename(typed: Str) -> Objection? {
  :renaming(person) = @activity else return none
  name = naming.tidy(typed)
  if @creation.village.settlement.objection_to(person, name) is some(why) { return why }
  @activity.end_edit()
  if name != @creation.village.villagers[person].given_name {
    @creation.rename(person, name)
    save()
  }

  none
}

pub fn call_off_edit() { @activity.end_edit() }

task resume { open_saved() }

fn open_saved() {
  // Wet mud is saved on leaving, so another tab may have kept it. If not, the notice stays until
  // it's dismissed, since the player is likely to be looking at that other tab.
  if @creation.is_wet() and not @kept.value.has_all(@creation.scroll.saved().loose) {
    toasts.show(
      "Another tab had changed the scroll, so your flick wasn't kept.",
      kind: :warning,
      duration: 0s,
    )
  }

  @activity = :idle
  @creation.open(Scroll.restore(@kept.value) else panic("a save is only read if it can be opened"))
}

task report_unreadable_save {
  run while @kept.is_unreadable

  toasts.show(
    "The saved scroll couldn't be opened. This browser will keep a copy of it.",
    kind: :error,
    duration: 0s,
  )
}

// A hidden tab may miss what another one saves. It also gets no frames, so its mud may never dry.
task follow_visibility {
  loop {
    await Window.wait_for(["visibilitychange", "pagehide"])
    @kept.read_again()
    if @creation.is_wet() { save() }
  }
}

// A save only replaces the scroll that this tab was working on. If there's a newer one, that's
// opened instead, so finish with people's numbers before calling this.
fn save() {
  (known, wanted) = (@kept.value, @creation.scroll.saved())
  was_wet = @creation.is_wet()
  was_current = @kept.change(newest => {
    if newest != known { return false }
    newest = wanted
    true
  })

  if was_current { return }
  open_saved()

  // Wet mud has a notice of its own.
  if was_wet { return }
  toasts.show(
    "Another tab had changed the scroll, so your last change wasn't kept.",
    kind: :warning,
  )
}

pub fn start_over() {
  @activity = :idle
  @creation.open(Scroll())
  save()
}

pub fn flick() {
  if not @creation.can_flick() { return }
  call_off_edit()
  @creation.flick()
}

pub fn undo() {
  if not @creation.can_undo() { return }
  @activity = :idle
  @creation.undo()
  save()
}

pub fn redo() {
  if not @creation.can_redo() { return }
  @activity = :idle
  @creation.redo()
  save()
}

pub fn advance(seconds: F64) {
  for happening in @creation.advance(seconds) {
    match happening {
      :landed(mud) => sound.plop(mud)
      :stood_up(count) => {
        villagers = @creation.village.villagers
        sound.greet(villagers[villagers.size - count..])
        save()
      }
    }
  }

  if @creation.is_wet() { call_off_edit() }
}

pub fn resize(pixels_across: F64, pixels_down: F64, sharpness: F64) {
  @creation.show(Viewport { ..@creation.shown.resized(pixels_across, pixels_down), sharpness })
}

pub fn roll_to(left: F64) {
  close_card()
  @creation.show(@shown.rolled_to(left))
}

pub fn roll_by(pixels: F64) { roll_to(@shown.left + pixels / @shown.scale) }

// Takes hold of Nuwa's hand if need be, and leads it to a pixel of the stage. She stays in view.
pub fn lead(x: F64, y: F64) {
  close_card()
  point = @shown.point_under(x.clamp(0.0, @shown.width * @shown.scale), y)
  if @creation.hand.guide == :player {
    @creation.hand.lead(point)
  } else {
    @creation.hand.grab(point)
  }
}

pub fn let_go() {
  if @creation.hand.guide == :player { @creation.hand.release() }
}
