// The world on the page and what the player is doing to it, with all the ways to change them.
import ./activity { Activity }
import ./naming
import ./paper { Spot }
import ./saving { save }
import ./scroll { Scroll }
import ./settlement { Objection }
import ./sound
import ./vector { Vector }
import ./viewport { Viewport }
import ./world { World }

pub var creation = World(Random.below(1_000_000_000))
pub live shown = @creation.shown

// It goes back to idle whenever the scroll is replaced, since a person's number may then mean
// someone else, or nobody.
pub var activity = Activity.idle

pub live introduced = @activity.person()
pub live mover: Int? = if @activity is :moving(move) { move.person } else { none }
live aim: Vector? = if @activity is :moving(move) { move.aim } else { none }
live wish = @aim.map(pixel => @shown.point_under(pixel.x, pixel.y))
pub live destination = spot_for_mover()

fn spot_for_mover() -> Spot? { @creation.village.settlement.spot_for(try @mover, try @wish) }

pub fn person_at(x: F64, y: F64) -> Int? { @creation.village.person_at(@shown.point_under(x, y)) }

pub fn point_at(person: Int?) { @activity.point_at(person) }

pub fn choose(person: Int) { @activity.choose(person) }

pub fn close_card() { @activity.close_card() }

pub fn visit(person: Int) {
  roll_to(@creation.village.villagers[person].feet().x - @shown.width / 2.0)
  choose(person)
}

pub fn begin_move() {
  if @creation.can_edit() { @activity.begin_move() }
}

pub fn aim_at(pixel: Vector?) { @activity.aim_at(pixel) }

pub fn set_down() {
  person = @mover else return
  point = @wish else return
  @activity = :chosen(person)
  @creation.move(person, point)
  save()
}

pub fn begin_renaming() {
  if @creation.can_edit() { @activity.begin_renaming() }
}

// After `refused` the field stays open, and after `card_gone` there's no card to go back to.
pub type Renaming = accepted | refused(Objection) | card_gone

pub fn rename(typed: Str) -> Renaming {
  :renaming(person) = @activity else return :card_gone
  name = naming.tidy(typed)
  if @creation.village.settlement.objection_to(person, name) is some(why) { return :refused(why) }
  @activity.end_edit()
  if name == @creation.village.villagers[person].given_name { return :accepted }
  @creation.rename(person, name)
  match save() {
    :saved => :accepted
    :reopened => :card_gone
  }
}

pub fn call_off_edit() { @activity.end_edit() }

pub fn open(take scroll: Scroll) {
  @activity = :idle
  @creation.open(scroll)
}

pub fn start_over() {
  open(Scroll())
  save()
}

pub fn flick() {
  if not @creation.can_flick() { return }
  call_off_edit()
  @creation.flick()
}

pub fn undo() {
  if not @creation.can_undo() { return }
  @activity = :idle
  @creation.undo()
  save()
}

pub fn redo() {
  if not @creation.can_redo() { return }
  @activity = :idle
  @creation.redo()
  save()
}

pub fn advance(seconds: F64) {
  for happening in @creation.advance(seconds) {
    match happening {
      :landed(mud) => sound.plop(mud)
      :stood_up(count) => {
        villagers = @creation.village.villagers
        sound.greet(villagers[villagers.size - count..])
        save()
      }
    }
  }

  if @creation.is_wet() { call_off_edit() }
}

pub fn resize(pixels_across: F64, pixels_down: F64, sharpness: F64) {
  @creation.show(Viewport { ..@creation.shown.resized(pixels_across, pixels_down), sharpness })
}

pub fn roll_to(left: F64) {
  close_card()
  @creation.show(@shown.rolled_to(left))
}

pub fn roll_by(pixels: F64) { roll_to(@shown.left + pixels / @shown.scale) }

// Takes hold of Nuwa's hand if need be, and leads it to a pixel of the stage. She stays in view.
pub fn lead(x: F64, y: F64) {
  close_card()
  point = @shown.point_under(x.clamp(0.0, @shown.width * @shown.scale), y)
  if @creation.hand.guide == :player {
    @creation.hand.lead(point)
  } else {
    @creation.hand.grab(point)
  }
}

pub fn let_go() {
  if @creation.hand.guide == :player { @creation.hand.release() }
}
