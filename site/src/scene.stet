// Puts the whole picture together. It has two layers: the ground, which seldom changes, and
// everything that moves.
import browser
import ./art/brush { Pen }
import ./art/homestead { Homestead }
import ./art/landscape
import ./art/mud
import ./art/nuwa { Nuwa }
import ./crowd { Crowd }
import ./depth { Piece, back_to_front }
import ./paper { Spot }
import ./vector { Vector, xy }
import ./viewport { Viewport }
import ./village { Village }
import ./world { World }

const landscape_scale = 1.5

pub type Scene {
  pub readonly backdrop: Pen,
  goddess: Nuwa,
  // The edition of the scroll that the actors and the homesteads belong to.
  edition: Int? = none,
  actors: Crowd,
  homesteads: List<Homestead> = [],
  veil: F64 = 0.0,
  painted: Ground? = none,
  painted_seconds_ago: F64 = 0.0,
  time: F64 = 0.0,
}

pub fn Scene.new(world: World) -> Scene {
  backdrop = brush.new_sheet(F64(paper.width), F64(paper.height), landscape_scale)
  paint_backdrop(backdrop)
  Scene { backdrop, goddess: Nuwa(world.hand.position), actors: Crowd(world.village) }
}

// Replaces every picture that has been kept, since the browser may have wiped them.
pub fn Scene.repaint(edit self) {
  paint_backdrop(@backdrop)
  @actors.drop_sprites()
  for edit homestead in @homesteads { homestead.drop_picture() }

  @painted = none
}

// This sets the pen's scale, since a sheet that the browser has wiped has lost that too.
fn paint_backdrop(pen: Pen) {
  pen.set_transform(landscape_scale, 0, 0, landscape_scale, 0, 0)
  landscape.paint(pen)
}

pub fn Scene.advance(edit self, world: World, seconds: F64) {
  if @edition != world.edition {
    @edition = world.edition
    @actors.recast(world.village)
    @homesteads = world.village.homes.map(home => {
      @homesteads.first_where(it => it.depicts(home)) else Homestead(F64(home.size))
    })
  }

  // Fidgeting and rippling go by this clock, so it stops for those who want less motion.
  if not Window.matches_media("(prefers-reduced-motion: reduce)") { @time += seconds }
  @painted_seconds_ago += seconds
  @veil = (@veil + (if world.is_wet() { seconds } else { -seconds })).clamp(0.0, 0.42)
  @actors.advance(world.village, seconds)
  @goddess.follow(world.hand.position, seconds, @time)
  @homesteads.grow_to(world.village.homes.size, Homestead(0.0))
  for i, home in world.village.homes { @homesteads[i].grow(home, seconds) }
}

// All that the ground's picture depends on. `fade` rises while any color or cottage is appearing.
data Ground { shown: Viewport, edition: Int, people: Int, fade: F64 }

fn Scene.ground(self, world: World) -> Ground {
  fade = @actors.total_dryness() + @homesteads.sum(it => it.growth)
  Ground { shown: world.shown, edition: world.edition, people: world.scroll.people.size, fade }
}

// The ground is slow to paint, so a fade alone doesn't get every frame.
pub fn Scene.is_ground_stale(self, world: World) -> Bool {
  painted = @painted else return true
  wanted = @ground(world)
  painted != wanted
    and (@painted_seconds_ago > 0.08 or Ground { ..painted, fade: wanted.fade } != wanted)
}

pub fn Scene.paint_ground(edit self, pen: Pen, world: World) {
  @painted = @ground(world)
  @painted_seconds_ago = 0.0
  pen.draw_image(@backdrop.canvas, 0, 0, paper.width, paper.height)
  for number, villager in world.village.villagers {
    person = world.scroll.people[number]
    if world.shown.shows(villager.feet().x) and villager.clan is some(clan) {
      brush.wash(pen, villager.feet(), 58, 30, clan.dye(), 0.14 * @actors.dryness(number))
    }

    if world.shown.shows_splash(person.splash) {
      mud.paint_origin(pen, person, "{brush.wet_mud}58")
    }
  }

  homes = world.village.homes
  for i in List.filled_by(homes.size, it => it).sorted_by(it => homes[it].spot.y) {
    if world.shown.shows(F64(homes[i].spot.x)) {
      @homesteads[i].paint(pen, homes[i])
    } else {
      @homesteads[i].drop_picture()
    }
  }
}

// This needs a clear sheet of its own, to lie over the ground.
pub fn Scene.paint_life(edit self, pen: Pen, world: World, introduced: Int?) {
  @actors.drop_sprites_out_of_view(world, introduced)
  @paint_people(pen, world, introduced)

  // These go under the people, each below the last. They come afterward so that no home rubs them
  // out.
  pen.global_composite_operation = :destination_over
  @actors.paint_splashes(pen, world)
  if introduced is some(number) {
    paint_ties(pen, world.village, number)
    paint_halo(pen, world.village.villagers[number].feet())
  }

  @goddess.paint_mist(pen)
  pen.global_composite_operation = :source_over

  paint_veil(pen, @veil)
  for splash in world.scroll.spatter.splashes {
    if world.shown.shows_splash(splash) { mud.paint_splash(pen, splash, brush.wet_mud) }
  }

  for throw in world.scroll.falling { mud.paint_throw(pen, throw) }

  @goddess.paint_train(pen)
  mud.paint_rope(pen, world.hand.rope, world.scroll.loads, @time)
  @goddess.paint_body(pen)
}

// Shows where someone who's being moved would stand. A thick halo keeps them from being lost in a
// crowd.
pub fn Scene.paint_destination(self, pen: Pen, village: Village, mover: Int, spot: Spot) {
  feet = Vector.at(spot)
  for _ in 0..2 { paint_halo(pen, feet) }

  brush.oval(pen, feet, 21, 7, "{brush.cinnabar}66")
  @actors.paint_copy(pen, village, mover, feet)
}

// The homes are on the ground's layer, so each is uncovered once those behind it have been painted.
fn Scene.paint_people(edit self, pen: Pen, world: World, introduced: Int?) {
  village = world.village
  var pieces = @actors.people_to_paint(world, introduced).map(number => Piece.person(number))
  for number, home in village.homes {
    if world.shown.shows(F64(home.spot.x)) { pieces.push(:home(number)) }
  }

  // Rounding this up keeps sprites crisp, and saves repainting them at each step of a resize.
  sharpness = (pen.get_transform().a * 2.0 + 0.6).ceil() / 2.0
  for piece in back_to_front(pieces, village, introduced) {
    match piece {
      :person(number) => @actors.paint_person(pen, village, number, sharpness, @time)
      :home(number) => @homesteads[number].uncover(pen, village.homes[number])
    }
  }
}

// The village pales while there's wet mud, which would otherwise be lost in the crowd.
fn paint_veil(pen: Pen, opacity: F64) {
  if opacity == 0.0 { return }
  pen.global_alpha = opacity
  pen.fill_style = brush.silk
  pen.fill_rect(0, 0, paper.width, paper.height)
  pen.global_alpha = 1
}

fn paint_halo(pen: Pen, feet: Vector) {
  brush.wash(pen, feet - xy(0, 24), 52, 62, brush.shell_white, 0.95)
}

// Rings someone's feet, and runs a red thread from there to each of their relatives.
fn paint_ties(pen: Pen, village: Village, number: Int) {
  feet = village.villagers[number].feet()
  brush.oval(pen, feet, 21, 7, "{brush.cinnabar}aa")
  family = village.family_of(number) else return
  for member in family.members {
    theirs = village.villagers[member].feet()
    brush.line(pen, [feet, feet.toward(theirs, 0.5) + xy(0, 9), theirs], 2, color: brush.cinnabar)
    brush.oval(pen, theirs, 13, 4.5, "{brush.cinnabar}aa")
  }
}
