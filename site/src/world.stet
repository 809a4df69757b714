// Ties the rope, the scroll and the village together, and moves them on a tick at a time.
import random { Rng }
import extra/undo
import ./flourish { Flourish }
import ./hand { Hand }
import ./rope { ticks_a_second }
import ./scroll { Scroll, knot_capacity, page_grains, river_mud }
import ./settlement { Settlement }
import ./spray { spray }
import ./vector { Vector }
import ./viewport { Viewport }
import ./village { Village, Villager }

const ticks_between_throws = 5
const ticks_to_soak_a_knot = 3

// The mud stands up once none has landed for this long.
const drying_ticks = 70

pub type Event = landed(mud: Int) | stood_up(people: Int)

pub type World {
  pub hand: Hand,
  pub readonly shown: Viewport,
  pub readonly scroll: Scroll = Scroll(),
  pub readonly village: Village = Village(),
  // This changes whenever someone is moved, or the scroll is replaced by another.
  pub readonly edition: Int = 0,
  // How long the mud has been still, or none if it has all dried.
  still_ticks: Int? = none,
  ticks: Int = 0,
  spare_ticks: F64 = 0.0,
  rng: Rng,
  history: undo.History<Scroll> = undo.History<Scroll>.new(max_steps: 20),
  // How many Undos can be reversed. The history may hold more, since it isn't told of a dip.
  redo_steps: Size = 0,
}
  // The village shows this scroll's people, and never those of one that was undone or replaced.
  claim @village.villagers.size == @scroll.people.size
  claim every number, person in @scroll.people { @village.villagers[number].is_made_of(person) }
  // Its places, families, names, colors and cottages follow from what the scroll saves.
  claim identical(
    @village.settlement,
    village.grown(@scroll.last_edit else Settlement(), @scroll.people),
  )
  claim @history.max_steps == 20
  // Once the mud has dried, none is left in the air, and no large splash is left lying.
  claim if @still_ticks is none {
    @scroll.falling.is_empty()
      and every splash in @scroll.spatter.splashes { not splash.is_large() }
  }

// Everyone is still there as they were, no edit is lost, and the page has no less mud.
spec fn loses_nothing(was: Scroll, now: Scroll) -> Bool {
  now.people.size >= was.people.size
    and (every number, person in was.people { now.people[number] == person })
    and identical(now.last_edit, was.last_edit)
    and page_grains(now.falling, now.spatter, now.people)
      >= page_grains(was.falling, was.spatter, was.people)
}

// As much mud has been dipped, and as much of it is on the page.
spec fn has_same_totals(was: Scroll, now: Scroll) -> Bool {
  now.dipped == was.dipped
    and page_grains(now.falling, now.spatter, now.people)
      == page_grains(was.falling, was.spatter, was.people)
}

// Nuwa begins a little to the right of the middle.
pub fn World.new(seed: Int) -> World {
  shown = Viewport {}
  World { hand: Hand(shown.width * 0.68), shown, rng: random.new(seed) }
}

// Nuwa stays as far across the screen as she was.
pub fn World.show(edit self, shown: Viewport) {
  claim @scroll == old @scroll and @can_redo() == old @can_redo()

  if shown == @shown { return }
  share = (@hand.position.x - @shown.left) / @shown.width
  @hand.carry(shown.left + shown.width * share - @hand.position.x)
  @shown = shown
}

pub fn World.open(edit self, take scroll: Scroll) {
  claim loses_nothing(old scroll, @scroll)
  claim not @can_redo()

  @history.clear()
  @redo_steps = 0
  @switch_to(scroll)
}

pub fn World.can_flick(self) -> Bool {
  @hand.guide is :nobody(_) and (@scroll.dipped < river_mud or @scroll.on_rope() > 0)
}

pub fn World.flick(edit self) {
  claim @scroll == old @scroll

  if @can_flick() { @hand.perform(Flourish(@shown, edit @rng)) }
}

// Whether someone can be moved or renamed.
pub fn World.can_edit(self) -> Bool { not @is_wet() and @hand.guide is not :herself(_) }

// Sets someone down as near to `wish` as they can stand.
pub fn World.move(edit self, mover: Int, wish: Vector) {
  require 0 <= mover < @scroll.people.size and @can_edit()
  claim @can_undo() and not @can_redo()

  // Nobody is made or lost and no mud shifts. What's saved is the very village that shows.
  claim @scroll.people == old @scroll.people and @scroll.spatter == old @scroll.spatter
  claim @scroll.loads == old @scroll.loads and has_same_totals(old @scroll, @scroll)
  claim @scroll.last_edit == @village.settlement
  spec was = old @village.settlement
  claim settlement.is_moved(mover, was.spot_for(mover, wish), was, @village.settlement)

  var settled = copy @village.settlement
  settled.move(mover, settled.spot_for(mover, wish))
  @keep_edit(settled)
  @edition += 1
}

pub fn World.rename(edit self, person: Int, name: Str) {
  require 0 <= person < @scroll.people.size and @can_edit()
  require @village.settlement.objection_to(person, name) is none
  claim @can_undo() and not @can_redo()

  // The village that shows is saved, and nothing else on the scroll changes.
  claim @scroll.last_edit == @village.settlement
  claim @scroll.people == old @scroll.people and @scroll.spatter == old @scroll.spatter
  claim @scroll.loads == old @scroll.loads and @scroll.dipped == old @scroll.dipped
  claim @scroll.falling == old @scroll.falling
  claim settlement.is_renamed(person, name, old @village.settlement, @village.settlement)

  // Everyone looks, stands and faces as they did, and nobody else's name changes.
  claim every number, was in old @village.villagers {
    given_name = if number == person { name } else { was.given_name }
    identical(@village.villagers[number], Villager { ..was, given_name })
  }

  var settled = copy @village.settlement
  settled.rename(person, name)
  @keep_edit(settled)
}

// Each edit is one step of Undo.
fn World.keep_edit(edit self, take settled: Settlement) {
  proved require settled.size() == @scroll.people.size and settled.kinship.leaves_nobody_out()

  @history.record(@scroll)
  @redo_steps = 0
  @scroll.keep_edit(settled)
  @village = Village.of_scroll(@scroll)
}

pub fn World.can_undo(self) -> Bool { @history.can_undo() }

// Goes back to just before the last move, renaming or flick. A flick is all the mud that was wet at
// the same time.
pub fn World.undo(edit self) {
  var scroll = copy @scroll
  if not @history.undo(edit scroll) { return }
  @redo_steps += 1
  @return_to(scroll)
}

pub fn World.can_redo(self) -> Bool { @redo_steps > 0 }

// Brings back the scroll as it was at the last Undo.
pub fn World.redo(edit self) {
  var scroll = copy @scroll
  if not (@can_redo() and @history.redo(edit scroll)) { return }
  @redo_steps -= 1
  @return_to(scroll)
}

// Nuwa rests, or a rope that was left in the river would dip by itself, and leave nothing to redo.
fn World.return_to(edit self, take scroll: Scroll) {
  @switch_to(scroll)
  @hand.rest()
}

// The rope is stilled, or it might spatter the scroll that has just been put under it.
fn World.switch_to(edit self, take scroll: Scroll) {
  claim loses_nothing(old scroll, @scroll)
  claim @scroll.loads == old scroll.loads and @scroll.dipped == old scroll.dipped
  claim if (every splash in old scroll.spatter.splashes { not splash.is_large() }) {
    @scroll.people == old scroll.people
  }

  claim identical(@history, old @history) and @redo_steps == old @redo_steps

  @hand.stop()
  scroll.stand_up()
  @village = Village.of_scroll(scroll)
  @still_ticks = if scroll.falling.is_empty() { none } else { 0 }
  @scroll = scroll
  @edition += 1
}

pub fn World.is_wet(self) -> Bool { @still_ticks is not none }

// Ticks all have one length, so the rope behaves the same at any frame rate.
pub fn World.advance(edit self, seconds: F64) -> List<Event> {
  claim loses_nothing(old @scroll, @scroll)

  // Redo lasts until mud is dipped or thrown, and no longer.
  claim @can_redo() == (old @can_redo() and has_same_totals(old @scroll, @scroll))

  var events = List<Event>()
  @spare_ticks += seconds * ticks_a_second
  while @spare_ticks >= 1.0 {
    invariant @scroll.dipped >= old @scroll.dipped and loses_nothing(old @scroll, @scroll)
    invariant @can_redo() == (old @can_redo() and has_same_totals(old @scroll, @scroll))

    @spare_ticks -= 1.0
    @ticks += 1
    @hand.tick()
    if @ticks % ticks_to_soak_a_knot == 0 { @soak() }
    if @ticks % ticks_between_throws == 0 { @throw() }
    if @settle() is some(event) { events.push(event) }
  }

  events
}

// While its tip is in the river, mud creeps up the rope.
fn World.soak(edit self) {
  if @hand.is_resting or not @hand.rope.is_in_river() or @scroll.dipped == river_mud { return }
  knot = @scroll.loads.find_where(load => load < knot_capacity) else return
  @scroll.dip(knot)
  @redo_steps = 0
}

fn World.throw(edit self) {
  // The knot that's whipped hardest always loses some mud, and no other knot does.
  spec picked = old @hand.rope.hardest_whipped(@scroll.loads)
  claim every knot, load in old @scroll.loads {
    if picked == knot { @scroll.loads[knot] < load } else { @scroll.loads[knot] == load }
  }

  knot = @hand.rope.hardest_whipped(@scroll.loads) else return
  point = @hand.rope.points[knot]
  throw = spray(point.position, point.velocity, @scroll.loads[knot], @shown, edit @rng)
  if not @is_wet() { @history.record(@scroll) }
  if @scroll.fling(knot, throw) { @still_ticks = 0 }
  @redo_steps = 0
}

fn World.settle(edit self) -> Event? {
  still_ticks = try @still_ticks
  if not @scroll.falling.is_empty() {
    mud = @scroll.fall()
    return if mud > 0 { :landed(mud) } else { none }
  }

  if still_ticks < drying_ticks {
    @still_ticks = still_ticks + 1
    return none
  }

  elders = @scroll.people.size
  @still_ticks = none
  @scroll.stand_up()
  proof village.grows_alike_in_steps(@scroll.last_edit else Settlement(), @scroll.people, elders)
  @village.catch_up(@scroll.people)
  :stood_up(@scroll.people.size - elders)
}

// Undo and then Redo loses nobody and no mud, and gives the same village. This is only here for its
// claims, since a lemma can't call a function that edits.
pub fn undo_and_redo_lose_nothing(edit world: World) {
  require world.can_undo()
  claim loses_nothing(old world.scroll, world.scroll)
  claim has_same_totals(old world.scroll, world.scroll)
    and world.scroll.loads == old world.scroll.loads
  claim old world.is_wet() or identical(world.village.settlement, old world.village.settlement)

  world.undo()
  world.redo()
}
