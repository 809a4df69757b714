// Where all the mud is. It goes from the river to the rope, from the rope to the page, and from a
// splash into a person, and only the functions here can move it.
import json { Json }
import ./paper { Spot }
import ./settlement { Settlement }
import ./splash { Drop, Spatter, Splash, are_all_apart, are_apart, are_clear_of, mud_in }

part proofs/scroll

// The rope carries its mud in knots, which are counted from the tip.
pub const knot_count = 12
pub const knot_capacity = 200
pub const rope_capacity = knot_count * knot_capacity

// One scroll takes this much, which makes about a thousand people. It has no room for more.
pub const river_mud = 40 * rope_capacity

// How long a throw takes to land, in ticks.
pub const flight_ticks = 30

pub type Knot = Int where 0 <= it < knot_count
pub type Load = Int where 0 <= it <= knot_capacity

// Drops that have left the rope together. They already have their spots, and count as on the page.
pub data Throw { from: Spot, drops: List<Drop>, ticks_flown: Int where 0 <= it <= flight_ticks = 0 }

pub spec fn Throw.grains(self) -> Int { @drops.sum(drop => drop.mud) }

pub fn Throw.mud(self) -> Int { @drops.sum(drop => drop.mud) }

// A person is made of one splash, and has picked up the specks that lay around it.
pub data Person is Json { splash: Splash, specks: List<Splash> }

pub spec fn Person.grains(self) -> Int { @splash.grains() + @specks.sum(speck => speck.grains()) }

pub fn Person.mud(self) -> Int { @splash.mud() + mud_in(@specks) }

// A sound person is one large piece. Each of their specks is one small piece, which lies near that
// and touches neither it nor another of their specks.
pub spec fn Person.is_sound(self) -> Bool {
  @splash.is_large()
    and @splash.is_one_piece()
    and are_all_apart(@specks)
    and every speck in @specks {
      not speck.is_large()
        and speck.is_one_piece()
        and speck.is_stray_of(@splash)
        and are_apart(speck, @splash)
    }
}

pub type Scroll {
  pub readonly dipped: Int where 0 <= it <= river_mud,
  pub readonly loads: List<Load> where it.size == knot_count,
  pub readonly falling: List<Throw>,
  pub readonly spatter: Spatter,
  pub readonly people: List<Person>,
  // The village as the last move or renaming left it. Anyone made since joins it as a newcomer.
  pub readonly last_edit: Settlement? = none,
}
  // The mud on the rope and on the page always adds up to what was dipped.
  claim @loads.sum(load => load) + page_grains(@falling, @spatter, @people) == @dipped
  claim every person in @people { person.is_sound() }
  claim if @last_edit is some(settled) {
    settled.size() <= @people.size and settled.kinship.leaves_nobody_out()
  }

pub spec fn page_grains(falling: [Throw], spatter: Spatter, people: [Person]) -> Int {
  falling.sum(throw => throw.grains()) + spatter.grains() + people.sum(person => person.grains())
}

pub fn Scroll.new() -> Scroll {
  Scroll {
    dipped: 0,
    loads: List.filled(knot_count, 0),
    falling: [],
    spatter: Spatter(),
    people: [],
  }
}

pub fn Scroll.on_rope(self) -> Int { @loads.sum(load => load) }

pub fn Scroll.on_page(self) -> Int {
  claim @on_rope() + result == @dipped

  @falling.sum(throw => throw.mud()) + @spatter.mud() + @people.sum(person => person.mud())
}

// Fills a knot, or gives it all that the river has left.
pub fn Scroll.dip(edit self, knot: Knot) {
  claim @loads[knot] == knot_capacity or @dipped == river_mud
  claim @dipped - old @dipped == @loads[knot] - old @loads[knot]
  claim every other in 0..knot_count { other == knot or @loads[other] == old @loads[other] }
  claim @people == old @people and @spatter == old @spatter and @falling == old @falling

  soaked = min(knot_capacity - @loads[knot], river_mud - @dipped)
  @loads[knot] += soaked
  @dipped += soaked
}

// Returns false if the knot doesn't hold that much mud.
pub fn Scroll.fling(edit self, knot: Knot, take throw: Throw) -> Bool {
  claim result == (old throw.grains() <= old @loads[knot])
  claim if result { @falling == old @falling + [old throw] } else { identical(self, old self) }
  claim if result { @loads[knot] == old @loads[knot] - old throw.grains() }
  claim every other in 0..knot_count { other == knot or @loads[other] == old @loads[other] }
  claim @dipped == old @dipped and @people == old @people and @spatter == old @spatter

  if throw.mud() > @loads[knot] { return false }
  @loads[knot] -= throw.mud()
  @falling.push(throw)
  true
}

// Moves the falling mud on by a tick, and lands the oldest throw if its time is up. Returns how
// much mud landed.
pub fn Scroll.fall(edit self) -> Int {
  spec is_due = old @falling.first() is some(oldest) and oldest.ticks_flown + 1 >= flight_ticks

  // The drops that land are the very ones that were thrown, and the other throws fly on.
  claim if is_due {
    is_permutation(@spatter.drops(), old @spatter.drops() + old @falling[0].drops)
      and have_flown_on(old @falling[1..], @falling)
  } else {
    @spatter == old @spatter and have_flown_on(old @falling, @falling)
  }

  claim @spatter.grains() == old @spatter.grains() + result
  claim @dipped == old @dipped and @loads == old @loads and @people == old @people

  age(edit @falling)
  if @falling.is_empty() or @falling[0].ticks_flown < flight_ticks { return 0 }
  throw = @falling.remove(0)
  @spatter.land_all(throw.drops)
  throw.mud()
}

spec fn have_flown_on(were: [Throw], now: [Throw]) -> Bool {
  now.size == were.size and every i, was in were {
    now[i].drops == was.drops
      and now[i].from == was.from
      and now[i].ticks_flown == min(was.ticks_flown + 1, flight_ticks)
  }
}

fn age(edit throws: List<Throw>) {
  claim have_flown_on(old throws, throws)
  claim throws.sum(throw => throw.grains()) == old throws.sum(throw => throw.grains())

  for edit throw in throws { throw.ticks_flown = min(throw.ticks_flown + 1, flight_ticks) }
}

// Each splash above the minimum size stands up as one person. Nobody does while any mud is still
// falling, since it may be about to merge with them.
pub fn Scroll.stand_up(edit self) {
  spec large = old @spatter.splashes.filter(splash => splash.is_large())
  spec small = old @spatter.splashes.filter(splash => not splash.is_large())
  spec elders = old @people.size
  claim if not old @falling.is_empty() { identical(self, old self) }
  claim if old @falling.is_empty() {
    @people.size == elders + large.size
      and (every i, splash in large { @people[elders + i].splash == splash })
      and (every splash in @spatter.splashes { not splash.is_large() })
  }

  // Each newcomer has all the specks that are theirs, and those that are nobody's stay on the
  // paper.
  claim if old @falling.is_empty() {
    (every i in 0..large.size { @people[elders + i].specks == picked_up(small, large, i) })
      and @spatter.splashes == left_by(small, large)
  }

  // Nobody is made of mud that touches any other splash or speck.
  claim if old @falling.is_empty() { are_all_apart(large) and are_clear_of(small, large) }
  claim @people.size >= elders and @people[..elders] == old @people
  claim @dipped == old @dipped and @loads == old @loads

  if not @falling.is_empty() { return }
  splashes = @spatter.take_where(splash => splash.is_large())
  @people.append(make_people(splashes, edit @spatter))
}

pub fn Scroll.keep_edit(edit self, take settled: Settlement) {
  proved require settled.size() == @people.size and settled.kinship.leaves_nobody_out()
  claim identical(self, Scroll { ..old self, last_edit: old settled })

  @last_edit = settled
}

// The specks that lie near none of these splashes.
spec fn left_by(specks: [Splash], splashes: [Splash]) -> [Splash] {
  specks.filter(speck => every splash in splashes { not speck.is_stray_of(splash) })
}

// If a speck is near two splashes, the older one gets it.
spec fn picked_up(specks: [Splash], splashes: [Splash], taker: Int) -> [Splash] {
  require 0 <= taker < splashes.size

  left_by(specks, splashes[..taker]).filter(speck => speck.is_stray_of(splashes[taker]))
}

fn make_people(splashes: [Splash], edit specks: Spatter) -> List<Person> {
  proved require every splash in splashes { splash.is_large() and splash.is_one_piece() }
  proved require every speck in specks.splashes { not speck.is_large() }
  proved require are_clear_of(specks.splashes, splashes)
  claim result.size == splashes.size and every i, person in result { person.splash == splashes[i] }
  claim every i, person in result { person.specks == picked_up(old specks.splashes, splashes, i) }
  claim specks.splashes == left_by(old specks.splashes, splashes)
  claim every person in result { person.is_sound() }
  claim every speck in specks.splashes { not speck.is_large() }
  claim result.sum(it => it.grains()) + specks.grains()
    == splashes.sum(it => it.grains()) + old specks.grains()

  var people = List<Person>()
  for at, splash in splashes {
    invariant people.sum(it => it.grains()) + specks.grains()
      == splashes[..at].sum(it => it.grains()) + old specks.grains()

    invariant every speck in specks.splashes { not speck.is_large() }
    invariant specks.splashes == left_by(old specks.splashes, splashes[..at])
    invariant people.size == at
      and every i, person in people { person.specks == picked_up(old specks.splashes, splashes, i) }

    proof left_by_one_more(old specks.splashes, splashes, at)
    people.push(Person { splash, specks: specks.take_where(speck => speck.is_stray_of(splash)) })
  }

  people
}

// What's kept of a scroll between visits. `loose` has the drops that aren't part of anyone.
pub data Saved {
  loads: List<Load> where it.size == knot_count,
  people: List<Person>,
  loose: List<Drop>,
  last_edit: settlement.Saved? = none,
}

// The only edits used to be moves.
pub Saved is Json { last_edit as "last_move" }

// The last edit kept the rules of families, and has nobody who isn't on the scroll.
pub spec fn Saved.is_well_settled(self) -> Bool {
  if @last_edit is some(kept) { kept.is_sound() and kept.spots.size <= @people.size } else { true }
}

pub spec fn Saved.grains(self) -> Int {
  @loads.sum(load => load) + @people.sum(person => person.grains()) + @loose.sum(drop => drop.mud)
}

// Whether each of these drops is in the save, either loose or as part of someone.
pub fn Saved.has_all(self, drops: [Drop]) -> Bool {
  splashes = @people.map(person => person.splash) + @people.flat_map(person => person.specks)
  own = Set.of(@loose + splashes.flat_map(splash => splash.drops))
  drops.all(drop => own.has(drop))
}

pub spec fn Scroll.loose_drops(self) -> [Drop] {
  @spatter.drops() + @falling.flat_map(throw => throw.drops)
}

pub fn Scroll.saved(self) -> Saved {
  claim result.loads == @loads and result.people == @people and result.loose == @loose_drops()
  claim result.grains() == @dipped and result.is_well_settled()

  proof drops_add_up(@spatter.splashes, @falling)
  loose =
    @spatter.splashes.flat_map(splash => splash.drops) + @falling.flat_map(throw => throw.drops)
  Saved { loads: @loads, people: @people, loose, last_edit: @last_edit.map(it => it.saved()) }
}

// This is none if what was saved breaks a scroll's rules, as it might after an edit by hand.
pub fn Scroll.restore(saved: Saved) -> Scroll? {
  claim (result is not none)
    == (saved.grains() <= river_mud
      and saved.is_well_settled()
      and every person in saved.people { person.is_sound() })
  claim if result is some(scroll) {
    scroll.people == saved.people
      and scroll.loads == saved.loads
      and scroll.dipped == saved.grains()
      and scroll.last_edit.map(it => it.saved()) == saved.last_edit
      and scroll.falling.is_empty()
      and is_permutation(scroll.spatter.drops(), saved.loose)
  }

  if not saved.people.all(person => could_be_made(person)) { return none }
  var last_edit: Settlement? = none
  if saved.last_edit is some(kept) {
    if kept.spots.size > saved.people.size { return none }
    last_edit = try Settlement.restore(kept)
  }

  var spatter = Spatter()
  spatter.land_all(saved.loose)
  dipped = saved.loads.sum(load => load) + spatter.mud() + saved.people.sum(person => person.mud())
  if not (0 <= dipped <= river_mud) { return none }
  Scroll { dipped, loads: saved.loads, falling: [], spatter, people: saved.people, last_edit }
}

pub fn read_save(text: Str) -> Saved? {
  // Whatever is read can be opened. That matters because only an unread save gets a spare copy.
  claim if result is some(saved) { Scroll.restore(saved) is not none }
  claim if json.try_decode<Saved>(text) is some(saved) and Scroll.restore(saved) is not none {
    result == saved
  }

  decoded = try json.try_decode<Saved>(text)
  if Scroll.restore(decoded) is none { none } else { decoded }
}

fn could_be_made(person: Person) -> Bool {
  claim result == person.is_sound()

  for at, speck in person.specks {
    if speck.is_large() or not speck.holds_together() { return false }
    if not (speck.is_stray_of(person.splash) and are_apart(speck, person.splash)) { return false }
    if not person.specks[..at].all(earlier => are_apart(earlier, speck)) { return false }
  }

  person.splash.is_large() and person.splash.holds_together()
}

// Whatever the page saves opens again, with the same people, edits, rope and loose drops.
pub proof fn a_save_loses_nothing(scroll: Scroll) {
  claim read_save(json.encode(scroll.saved())) == scroll.saved()
  claim Scroll.restore(scroll.saved()) is some(opened)
    and opened.people == scroll.people
    and identical(opened.last_edit, scroll.last_edit)
    and opened.loads == scroll.loads
    and opened.dipped == scroll.dipped
    and is_permutation(opened.spatter.drops(), scroll.loose_drops())
}
