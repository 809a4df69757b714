// Acts out the village. People rise from their splashes one after another, dry into their colors,
// turn to their families and fidget. None of this changes the village itself.
import browser
import ./art/body
import ./art/brush { Pen, wet_mud }
import ./art/mud
import ./art/sprite { Sprite }
import ./clan
import ./figure { Pose }
import ./kinship { Side }
import ./vector { Vector }
import ./village { Village, Villager, first_side }
import ./world { World }

const rising_seconds = 0.55
const dyeing_seconds = 0.6

// `age` is negative while they wait to rise, and `turn` goes from -1 for left to 1 for right. When
// their color changes, the `former` one fades away.
type Actor {
  age: F64,
  turn: F64,
  costume: Sprite? = none,
  former: Sprite? = none,
  former_opacity: F64 = 0.0,
}

pub type Crowd { actors: List<Actor> }

// Those who are in the village already don't rise again.
pub fn Crowd.new(village: Village) -> Crowd {
  Crowd {
    actors: village.villagers.map(villager => Actor { age: 60.0, turn: turn_of(villager.side) }),
  }
}

// Starts again with another village. Sprites are slow to paint, so any that still fit are kept.
pub fn Crowd.recast(edit self, village: Village) {
  former = replace(edit self, Crowd(village))
  for number, villager in village.villagers {
    worn = former.actors.get(number)?.costume else continue
    if worn.figure == villager.figure and worn.dye == clan.dye_of(villager.clan) {
      @actors[number].costume = worn
    }
  }
}

pub fn Crowd.drop_sprites(edit self) {
  for edit actor in @actors { actor = Actor { age: actor.age, turn: actor.turn } }
}

fn turn_of(side: Side) -> F64 {
  if side == :left { -1.0 } else { 1.0 }
}

// The time from one newcomer's rising to the next's.
pub fn seconds_apart(newcomers: Int) -> F64 { min(0.09, 1.4 / F64(max(newcomers, 1))) }

pub fn Crowd.advance(edit self, village: Village, seconds: F64) {
  newcomers = village.villagers[@actors.size..]
  for place, villager in newcomers {
    @actors.push(Actor {
      age: -F64(place) * seconds_apart(newcomers.size),
      turn: turn_of(first_side(villager.figure)),
    })
  }

  for number, villager in village.villagers {
    edit actor = @actors[number]
    actor.age += seconds
    actor.former_opacity = max(actor.former_opacity - seconds / dyeing_seconds, 0.0)
    if actor.former_opacity == 0.0 { actor.former = none }
    if actor.age > rising_seconds + dyeing_seconds {
      actor.turn = (actor.turn + turn_of(villager.side) * seconds * 7.0).clamp(-1.0, 1.0)
    }
  }
}

// This goes from 0 while someone is all mud to 1 when they have their colors.
pub fn Crowd.dryness(self, number: Int) -> F64 { @actors[number].dryness() }

pub fn Crowd.total_dryness(self) -> F64 { @actors.sum(actor => actor.dryness()) }

fn Actor.dryness(self) -> F64 { ((@age - rising_seconds) / dyeing_seconds).clamp(0.0, 1.0) }

// Whoever is `introduced` counts as in view, so that their copy has a sprite to wear.
fn is_in_view(world: World, number: Int, introduced: Int?) -> Bool {
  introduced == number or world.shown.shows(world.village.villagers[number].feet().x)
}

// A whole scroll's sprites would take too much of a phone's memory.
pub fn Crowd.drop_sprites_out_of_view(edit self, world: World, introduced: Int?) {
  for number, edit actor in @actors {
    if actor.costume is not none and not is_in_view(world, number, introduced) {
      actor.costume = none
    }
  }
}

// Those who are in view and have begun to rise.
pub fn Crowd.people_to_paint(self, world: World, introduced: Int?) -> List<Int> {
  var people = List<Int>()
  for number, actor in @actors {
    if actor.age > 0.0 and is_in_view(world, number, introduced) { people.push(number) }
  }

  people
}

// A splash fades as its person rises.
pub fn Crowd.paint_splashes(self, pen: Pen, world: World) {
  for number, person in world.scroll.people {
    age = @actors[number].age
    if age >= rising_seconds or not world.shown.shows_splash(person.splash) { continue }
    pen.global_alpha = min(1.0 - age / rising_seconds, 1.0)
    mud.paint_origin(pen, person, wet_mud)
    pen.global_alpha = 1
  }
}

pub fn Crowd.paint_person(
  edit self,
  pen: Pen,
  village: Village,
  number: Int,
  sharpness: F64,
  time: F64,
) {
  @actors[number].dress(village.villagers[number], sharpness)
  @actors[number].paint(pen, village.villagers[number], time + F64(number) * 1.7)
}

// A faint copy of someone, standing still at `feet`.
pub fn Crowd.paint_copy(self, pen: Pen, village: Village, number: Int, feet: Vector) {
  worn = @actors[number].costume else return
  villager = village.villagers[number]
  size = villager.figure.height / 100.0
  slant = body.slant(villager.figure)

  pen.save()
  pen.transform(size * turn_of(villager.side), 0, -size * slant, size, feet.x, feet.y)
  worn.stamp(pen, 0.55)
  pen.restore()
}

fn Actor.dress(edit self, villager: Villager, sharpness: F64) {
  dye: Text = if @age < rising_seconds { wet_mud } else { clan.dye_of(villager.clan) }
  if @costume is some(worn) and worn.dye == dye and worn.sharpness == sharpness { return }
  @former = @costume.take()
  @former_opacity = 1.0
  @costume = Sprite(villager.figure, dye, sharpness)
}

fn Actor.paint(self, pen: Pen, villager: Villager, time: F64) {
  feet = villager.origin.toward(villager.feet(), @dryness())
  risen = spring(min(@age / rising_seconds, 1.0))
  (sway, hop) = fidget(villager.figure.pose, time)
  size = villager.figure.height / 100.0
  breadth = if @turn < 0.0 { min(@turn, -0.3) } else { max(@turn, 0.3) }
  slant = body.slant(villager.figure) + sway * @turn

  pen.save()
  pen.transform(size * breadth, 0, -size * slant * risen, size * risen, feet.x, feet.y - hop * size)
  if @costume is some(worn) { worn.stamp(pen, 1.0) }
  if @former is some(worn) { worn.stamp(pen, @former_opacity) }
  pen.restore()
}

// Goes from 0 to 1, and overshoots on the way.
fn spring(share: F64) -> F64 {
  rest = share - 1.0
  1.0 + rest * rest * (2.9 * rest + 1.9)
}

// How far forward someone is swaying, and how high they've hopped.
table fidget(pose: Pose, time: F64) -> (F64, F64) {
  :sitting  | _ => (0.05 * (time * 1.1).sin(), 0.0)
  :standing | _ => (0.035 * (time * 1.6).sin(), 0.0)
  :bowing   | _ => (0.2 * max((time * 1.7).sin(), 0.0).pow(2.0), 0.0)
  :striding | _ => (0.04 * (time * 3.5).sin(), 3.0 * (time * 3.5).cos().abs())
  :dancing  | _ => (0.14 * (time * 3.0).sin(), 9.0 * (time * 3.0).cos().abs())
}
