import json
import ./advice
import ./helpers
import ./naming
import ./vector { xy }

fn lead(edit world: World, x: F64, y: F64, seconds: F64) {
  world.hand.lead(xy(x, y))
  _ = world.advance(seconds)
}

fn dipped_world() -> World {
  var world = World(1)
  world.hand.grab(xy(600.0, 600.0))
  _ = world.advance(1.0)
  world
}

test "a dry rope makes nobody, however it's swung" {
  var world = World(1)
  world.hand.grab(xy(600.0, 200.0))
  for x in [200.0, 1000.0, 200.0] { lead(edit world, x, 200.0, 0.3) }

  expect world.scroll == Scroll() and not world.is_wet()
}

test "a dip fills the rope, and none spills as she floats up or is called from far off" {
  var world = dipped_world()
  world.hand.release()
  _ = world.advance(5.0)
  expect world.hand.position.y < 110.0
  world.hand.grab(xy(2000.0, 400.0))
  _ = world.advance(2.0)
  expect (world.hand.position - xy(2000.0, 400.0)).length() < 1.0
  expect (world.scroll.on_rope(), world.scroll.dipped) == (2400, 2400)
}

test "mud stays wet while the rope is swinging, and then stands up" {
  var world = dipped_world()
  for x in [300.0, 900.0, 300.0] { lead(edit world, x, 300.0, 0.3) }

  expect world.is_wet() and world.scroll.on_page() > 0 and world.scroll.people.is_empty()
  events = world.advance(4.0)
  expect world.scroll.people.size >= 5 and not world.is_wet()
  expect events.last() == some(Event.stood_up(world.scroll.people.size))
}

test "undoing in the middle of a swing puts the mud back on the rope, where it stays" {
  var world = dipped_world()
  for x in [300.0, 900.0] { lead(edit world, x, 300.0, 0.15) }

  expect world.scroll.on_page() > 0
  world.undo()
  lead(edit world, 300.0, 300.0, 3.0)
  expect world.scroll == dipped_world().scroll and not world.can_undo()
}

test "Undo goes back through the last twenty flicks, and no further" {
  set_time_limit(120s)
  var world = helpers.world_after(22)
  for flicks in reverse 2..22 {
    world.undo()
    expect (world.scroll.on_rope(), world.scroll.on_page()) == (2400, 2400 * flicks)
  }

  expect not world.can_undo() and world.village == helpers.world_after(2).village
}

test "Redo comes forward again through all twenty" {
  set_time_limit(120s)
  latest = helpers.world_after(22)
  var world = copy latest
  for _ in 0..22 { world.undo() }

  for _ in 0..20 { world.redo() }

  expect world.scroll == latest.scroll and world.village == latest.village and not world.can_redo()
}

test "a rope that's left in the river doesn't cost the Redo, but a dip does" {
  var world = dipped_world()
  for x in [300.0, 600.0] { lead(edit world, x, 300.0, 3.0) }

  world.hand.grab(xy(600.0, 600.0))
  while not world.hand.rope.is_in_river() { _ = world.advance(0.01) }

  before = copy world.scroll
  world.undo()
  _ = world.advance(3.0)
  expect world.scroll.on_rope() < 2400 and world.can_redo()

  if each(false, true) {
    world.hand.grab(xy(600.0, 600.0))
    _ = world.advance(1.0)
    expect world.scroll.on_rope() == 2400 and not world.is_wet() and not world.can_redo()
  } else {
    world.redo()
    expect world.scroll == before
  }
}

type Play = dip | swing(x: u8) | pause | undo | redo

// Mud that has all landed stands up as soon as its scroll comes back.
fn stood_up(take scroll: Scroll) -> Scroll {
  scroll.stand_up()
  scroll
}

test "in any play, Redo reverses the latest Undo, unless mud has been dipped or thrown since" (
  plays: [Play; 20],
) {
  set_time_limit(120s)
  var world = dipped_world(), undone = List<Scroll>()
  for x in [300.0, 600.0] { lead(edit world, x, 300.0, 2.0) }

  for play in plays {
    before = copy world.scroll
    match play {
      :undo => {
        if world.can_undo() { undone.push(before) }
        world.undo()
      }
      :redo => {
        world.redo()
        expect world.scroll == (undone.pop().map(it => stood_up(it)) else before)
      }
      :dip => {
        world.hand.grab(xy(600.0, 600.0))
        _ = world.advance(0.3)
      }
      :swing(x) => {
        world.hand.grab(world.hand.position)
        lead(edit world, F64(x) * 5.0, 300.0, 0.2)
      }
      :pause => _ = world.advance(0.6)
    }

    has_moved = world.scroll.loads != before.loads or world.scroll.dipped != before.dipped
    if has_moved and play != :undo and play != :redo { undone.clear() }
    expect world.can_redo() == not undone.is_empty()
  }
}

test "a scroll that's opened with mud in the air lets it land and stand up" {
  var thrown = Scroll(), world = World(1)
  drop = helpers.drop_at(300, 400, 50)
  thrown.dip(0)
  expect thrown.fling(0, scroll.Throw { from: drop.spot, drops: [drop] })
  world.open(thrown)
  expect world.advance(1.0) == [Event.landed(50), :stood_up(1)]
}

type Move = grab(x: u8, y: u8) | lead(x: u8, y: u8) | release | undo | redo

test "after any gestures, every large splash stands up and the rope comes to rest" (
  moves: [Move; 6],
) {
  var world = dipped_world()
  for move in moves {
    match move {
      :grab(x, y) => world.hand.grab(xy(F64(x) * 20.0 - 100.0, F64(y) * 4.0 - 100.0))
      :lead(x, y) => world.hand.lead(xy(F64(x) * 20.0 - 100.0, F64(y) * 4.0 - 100.0))
      :release => world.hand.release()
      :undo => world.undo()
      :redo => world.redo()
    }

    _ = world.advance(0.2)
  }

  world.hand.release()
  _ = world.advance(5.0)
  expect not world.is_wet() and world.scroll.falling.is_empty()
  expect world.scroll.spatter.splashes.all(splash => splash.mud() <= 20)
  expect (world.hand.rope.points[0].position - world.hand.position).length() < 210.0
}

test "a flick of her own makes a crowd in view, on a phone or a wide screen" {
  var world = World(each(0..40))
  world.show(world.shown.resized(each(380.0, 1400.0, 3000.0), 800.0).rolled_to(1000.0))
  world.flick()
  _ = world.advance(6.0)
  expect world.scroll.people.size >= 12
  expect (world.scroll.on_rope(), world.scroll.dipped) == (0, 2400)
  expect world.village.villagers.all(it => 1000.0 < it.origin.x < 1000.0 + world.shown.width)
}

test "flicking fills the scroll with every kind of person, until the river runs out" {
  set_time_limit(120s)
  world = helpers.world_after(40)
  expect world.scroll.on_page() == 96_000 and not world.can_flick()
  expect advice.advice(world).starts_with("This scroll is full.")
  figures = world.village.villagers.map(it => it.figure)
  expect Set.of(figures.map(it => it.build)).size == 5
  expect Set.of(figures.map(it => it.pose)).size == 5
  expect Set.of(figures.map(it => it.belonging)).size == 9
}

test "a crowded view suggests rolling on" {
  var world = World(1)
  world.show(world.shown.resized(380.0, 800.0))
  for _ in 0..3 {
    world.flick()
    _ = world.advance(6.0)
  }

  expect advice.advice(world).starts_with("It's getting crowded.")
  world.show(world.shown.rolled_to(1000.0))
  expect advice.advice(world).starts_with("Point at anyone")
}

type Width = Int where 1 <= it <= 4800

test "she stays in view all through a flick of her own, however much is unrolled" (
  width: Width,
  left: Width,
  seed: u8,
) {
  var world = World(seed)
  world.show(world.shown.resized(F64(width), 800.0).rolled_to(F64(left)))
  world.flick()
  for _ in 0..40 {
    _ = world.advance(0.1)
    expect 0.0 < world.hand.position.x - world.shown.left < world.shown.width
  }

  expect world.scroll.on_page() > 0
}

// How many of a full scroll's splashes lie in the top, middle and bottom thirds of the plain.
fn thirds_after_flicking(seed: Int, width: F64) -> List<Int> {
  var world = World(seed), thirds = List.filled(3, 0)
  world.show(world.shown.resized(width, 800.0))
  for flick in 0..40 {
    world.show(world.shown.rolled_to(world.shown.furthest_left() * F64(flick % 10) / 9.0))
    world.flick()
    _ = world.advance(6.0)
  }

  expect world.scroll.on_page() == 96_000
  for it in world.village.villagers {
    thirds[((it.origin.y - 265.0) * 3.0 / 415.0).floor().to_int_clamped(0, 2)] += 1
  }

  thirds
}

test "her own flicks put no more than 45% of a full scroll in any third of the plain" {
  set_time_limit(300s)
  thirds = thirds_after_flicking(each(1..4), each(380.0, 1400.0, 4800.0))
  expect thirds.all(count => 100 * count <= 45 * thirds.sum())
}

fn reloaded(world: World) -> World {
  saved = scroll.read_save(json.encode(world.scroll.saved())) else panic("the save should be read")
  var later = World(2)
  later.open(Scroll.restore(saved) else panic("the save should open"))
  later
}

type Turn = move(mover: u8, x: u8, y: u8) | rename(person: u8, typed: Text) | flick | undo | redo

test "after any edits and flicks, a reload or Undo and then Redo gives the very same village" (
  turns: [Turn; 12],
) {
  set_time_limit(120s)
  var world = helpers.world_after(2)
  for turn in turns {
    before = copy world
    match turn {
      :move(mover, x, y) => {
        if world.scroll.people.is_empty() { continue }
        world.move(Int(mover) % world.scroll.people.size, xy(F64(x) * 8.0, F64(y) * 3.0))
        expect world.scroll.people == before.scroll.people and not world.can_redo()
        expect world.scroll.loads == before.scroll.loads
      }
      :rename(number, typed) => {
        if world.scroll.people.is_empty() { continue }
        (person, name) = (Int(number) % world.scroll.people.size, naming.tidy(typed))
        if world.village.settlement.objection_to(person, name) is not none { continue }
        world.rename(person, name)
        expect world.village.villagers[person].given_name == name and not world.can_redo()
      }
      :flick => {
        world.flick()
        _ = world.advance(6.0)
      }
      :undo => world.undo()
      :redo => world.redo()
    }

    expect reloaded(world).village == world.village
    if turn == :undo or not world.can_undo() { continue }
    var other = copy world
    other.undo()
    expect turn == :redo or other.village == before.village
    other.redo()
    expect other.village == world.village
  }
}

test "moves share Undo's twenty steps with flicks" {
  var world = helpers.world_after(1)
  flicked = copy world.village
  for step in 0..20 { world.move(step % 3, xy(2000.0 + 50.0 * F64(step), 500.0)) }

  for _ in 0..20 { world.undo() }

  expect world.village == flicked and not world.can_undo()
}

test "a save doesn't grow with the number of moves" {
  var world = helpers.world_after(1), sizes = List<Int>()
  for step in 0..2000 {
    world.move(0, xy(2000.0 + F64(step % 2), 500.0))
    sizes.push(json.encode(world.scroll.saved()).size)
  }

  expect sizes.all(size => size == sizes[0])
}

test "later mud meets people where they now stand" {
  var world = World(1)
  world.open(helpers.scroll_at([(300, 400)]))
  world.move(0, xy(900.0, 500.0))
  var later = copy world.scroll
  helpers.spatter_with(edit later, [helpers.drop_at(300, 400, 100), helpers.drop_at(900, 500, 100)])
  world.open(later)
  [an, bao, chun] = world.village.villagers else panic("there should be three")
  expect [an.name(), bao.name(), chun.name()] == ["Feng An", "Bao", "Feng Chun"]
  expect bao.feet() == xy(300.0, 400.0) and not chun.spot.is_within(35, an.spot)
}

test "nobody can be moved from when Nuwa begins a flick until its mud has stood up" {
  var world = helpers.world_after(1)
  elders = world.scroll.people.size
  expect world.can_edit()
  world.flick()
  while world.scroll.people.size == elders {
    expect not world.can_edit()
    _ = world.advance(0.05)
  }

  expect world.can_edit()
}

test "someone who's moved faces their new family, and keeps their figure and their splash" {
  var world = World(1)
  world.open(helpers.scroll_at(helpers.couples))
  was = copy world.village.villagers[1]
  for (x, side) in [(850.0, "right"), (1000.0, "left")] {
    world.move(1, xy(x, 400.0))
    now = world.village.villagers[1]
    expect now.name() == "Jiang Bao" and now.side.name == side
    expect now.figure == was.figure and now.origin == was.origin
  }
}

test "a renaming changes one name in a whole village, and it's the very same after a reload" {
  name = each("Little Fish", `"\<b>`, "Zoe\u{308}", "\u{fa19}", "𠮷", "👨\u{200d}👩\u{200d}👧")
  before = helpers.world_after(3)
  var world = copy before, villagers = copy before.village.villagers
  world.rename(7, name)
  villagers[7].given_name = name
  for it in [world, reloaded(world)] {
    expect it.village.villagers == villagers and it.village.homes == before.village.homes
    expect it.village.families == before.village.families
    expect it.scroll.people == before.scroll.people and it.scroll.loads == before.scroll.loads
  }
}

test "after a renaming, the next flick makes the same people in the same places and families" {
  var plain = helpers.world_after(1), renamed = copy plain
  renamed.rename(0, "Pebble")
  plain.flick()
  renamed.flick()
  expect plain.advance(6.0) == renamed.advance(6.0) and renamed.scroll.people == plain.scroll.people
  expect renamed.village.villagers[0].given_name == "Pebble"
  for number, it in renamed.village.villagers {
    expect it.spot == plain.village.villagers[number].spot
    expect it.clan == plain.village.villagers[number].clan
  }
}

test "however the scroll is rolled, the rope takes and spills nothing" (lefts: List<u16>) {
  var world = World(1)
  world.open(helpers.scroll_at([(300, 400)]))

  // Undo leaves a muddy rope in the sky, or else one with room for more in the river.
  if each(true, false) {
    world.flick()
    _ = world.advance(6.0)
  } else {
    world.move(0, xy(500.0, 500.0))
    world.hand.grab(xy(700.0, 690.0))
    _ = world.advance(1.0)
  }

  world.undo()
  before = copy world.scroll
  for left in lefts {
    world.show(world.shown.rolled_to(F64(left)))
    _ = world.advance(0.05)
  }

  expect world.scroll == before and world.can_redo()
}
