// Where people stand, what they're called, and their families and cottages. It knows nothing of how
// they look.
import json { Json }
import math { tau }
import ./clan { Clan, Wearer }
import ./kinship { Kinship, size_of }
import ./naming { are_alike }
import ./paper { Spot }
import ./vector { Vector, xy }

const elbow_room = 36
const home_room = 58

// A family builds a cottage once it has this many people.
pub const builders = 3

// Clans and cottages are found by household.
pub type Settlement {
  pub readonly kinship: Kinship,
  pub readonly given_names: List<Text> = [],
  pub readonly clans: Map<Int, Clan> = Map(),
  pub readonly cottages: Map<Int, Spot> = Map(),
  pub readonly clans_formed: Size = 0,
}
  claim @given_names.size == @kinship.spots.size
  // Each family has a clan of its own, and no other household has one.
  claim every household: Int { @clans.has(household) == (@kinship.size(household) >= 2) }
  claim are_numbered(@clans, @clans_formed)
  // Everyone has a usable name, which a reader can tell from each of their relatives'.
  claim every name in @given_names { naming.is_given_name(name) }
  claim are_told_apart(@kinship.households, @given_names)
  // Just the families of three or more have a cottage.
  claim every household: Int {
    @cottages.has(household) == (@kinship.size(household) >= builders)
  }

spec fn are_numbered(clans: Map<Int, Clan>, formed: Int) -> Bool {
  every household, theirs in clans {
    theirs.number < formed
      and every other, others in clans { other == household or others.number != theirs.number }
  }
}

spec fn are_told_apart(households: [Int], names: [Text]) -> Bool {
  households.size == names.size and every person, name in names {
    every other, others in names {
      other == person or households[other] != households[person] or not are_alike(others, name)
    }
  }
}

pub fn Settlement.new() -> Settlement { Settlement { kinship: Kinship() } }

pub fn Settlement.size(self) -> Int { @kinship.spots.size }

// It's none for someone who's alone.
pub fn Settlement.clan_of(self, person: Int) -> Clan? { @clans.get(@kinship.households[person]) }

// If someone had a family, they still have it, with the same name and color.
pub spec fn keeps_family(person: Int, was: Settlement, now: Settlement) -> Bool {
  require 0 <= person < was.size() <= now.size()

  was.clan_of(person) is none
    or (now.clan_of(person) == was.clan_of(person)
      and now.given_names[person] == was.given_names[person])
}

// Everyone who was there stands where they did and keeps their family, and so does each cottage.
pub spec fn has_only_grown(was: Settlement, now: Settlement) -> Bool {
  was.size() <= now.size()
    and (every person, spot in was.kinship.spots {
      now.kinship.spots[person] == spot and keeps_family(person, was, now)
    })
    and every household, site in was.cottages { now.cottages.get(household) == site }
}

// Takes in a newcomer, whose splash is centered on `origin`.
pub fn Settlement.welcome(edit self, origin: Vector) {
  claim @size() == old @size() + 1 and has_only_grown(old self, self)
  claim if old @kinship.leaves_nobody_out() { @kinship.leaves_nobody_out() }

  newcomer = @size()
  @kinship.add(find_room(origin, elbow_room, taken_spots(@kinship.spots, @cottages)))
  @given_names.push(naming.first_name(newcomer))
  @look_for_family(newcomer)
}

// Where someone would stand if they were set down at `wish`.
pub fn Settlement.spot_for(self, mover: Int, wish: Vector) -> Spot {
  var others = copy @kinship.spots
  _ = others.remove(mover)

  // From any farther off the plain, `find_room` would try the same spots, but not see who's there.
  y = wish.y.clamp(paper.plain_top - 100.0, paper.river_top + 20.0)
  find_room(xy(wish.x, y), elbow_room, taken_spots(others, @cottages))
}

// The family that a move would leave someone with. `start` has the others who'd be in it.
pub type Prospect = stay(Clan) | join(Clan) | start(List<Int>) | alone

// Only the mover's own search is tried, since no later one can give them another family.
pub fn Settlement.prospect(self, mover: Int, spot: Spot) -> Prospect {
  require 0 <= mover < @size()

  var kin = copy @kinship
  kin.move(mover, spot)
  if kin.size(kin.households[mover]) > 1 { return :stay(@clans[kin.households[mover]]) }
  kin.look_for_family(mover)
  household = kin.households[mover]
  partners = kin.members(household).filter(member => member != mover)
  if partners.is_empty() { return :alone }
  if @clans.get(household) is some(theirs) { :join(theirs) } else { :start(partners) }
}

// Nobody else shifts. Someone who's near a relative changes no family, and someone who isn't
// changes just their own, which may lose its cottage or leave a partner behind.
pub spec fn is_moved(mover: Int, spot: Spot, was: Settlement, now: Settlement) -> Bool {
  require 0 <= mover < was.size()

  stays = was.kinship.has_kin_near(mover, spot)
  former = was.kinship.households[mover]
  now.size() == was.size()
    and (every person, there in was.kinship.spots {
      is_left_behind = was.kinship.households[person] == former and was.kinship.size(former) == 2
      now.kinship.spots[person] == (if person == mover { spot } else { there })
        and (keeps_family(person, was, now) or (not stays and (person == mover or is_left_behind)))
    })
    and every household, site in was.cottages {
      now.cottages.get(household) == site
        or (not stays and household == former and was.kinship.size(former) == builders)
    }
}

// Sets someone down. Then everyone who's alone looks for a family, beginning with them.
pub fn Settlement.move(edit self, mover: Int, spot: Spot) {
  require 0 <= mover < @size()
  claim is_moved(mover, spot, old self, self) and @kinship.leaves_nobody_out()

  // They keep their family just if they're near a relative.
  claim (@clan_of(mover) is not none and @clan_of(mover) == old @clan_of(mover))
    == old @kinship.has_kin_near(mover, spot)

  @uproot(mover, spot)
  spec uprooted = self
  if @clan_of(mover) is none { @look_for_family(mover) }
  spec found = @clan_of(mover)

  // Someone who has left a family has no neighbor in it, so they can't have joined it again.
  spec has_left = uprooted.clan_of(mover) is none and old @clan_of(mover) is not none
  prove not has_left or @kinship.households[mover] != old @kinship.households[mover]
  prove if found is some(theirs) {
    (old @clans).get(@kinship.households[mover]) == theirs or theirs.number == old @clans_formed
  }

  prove not has_left or found != old @clan_of(mover)
  for person in 0..@size() {
    invariant @size() == uprooted.size() and has_only_grown(uprooted, self)
    invariant every elder in 0..person { not @kinship.leaves_out(elder) }

    // No later search changes the mover's family.
    invariant @clan_of(mover) == found and not @kinship.leaves_out(mover)

    if @clan_of(person) is none { @look_for_family(person) }
  }
}

// Why a name can't be used. `taken` has the relative who's called that.
pub type Objection = empty | too_long | taken(Int)

pub fn Settlement.objection_to(self, person: Int, name: Str) -> Objection? {
  require 0 <= person < @size()
  claim (result is none)
    == (1 <= naming.length(name) <= 12 and every other, theirs in @given_names {
      not (@kinship.are_kin(person, other) and are_alike(theirs, name))
    })

  length = naming.length(name)
  if length == 0 { return :empty }
  if length > naming.longest { return :too_long }
  for other, theirs in @given_names {
    if @kinship.are_kin(person, other) and are_alike(theirs, name) { return :taken(other) }
  }

  none
}

// One person has this given name, and all else is as it was.
pub spec fn is_renamed(person: Int, name: Str, was: Settlement, now: Settlement) -> Bool {
  identical(now.kinship, was.kinship)
    and identical(now.clans, was.clans)
    and identical(now.cottages, was.cottages)
    and now.clans_formed == was.clans_formed
    and every other, theirs in was.given_names {
      now.given_names[other] == (if other == person { name } else { theirs })
    }
}

pub fn Settlement.rename(edit self, person: Int, name: Str) {
  require 0 <= person < @size() and @objection_to(person, name) is none
  claim is_renamed(person, name, old self, self)

  @given_names[person] = name
}

// The family that someone leaves may lose its cottage, or end.
fn Settlement.uproot(edit self, mover: Int, spot: Spot) {
  proved require 0 <= mover < @size()
  claim is_moved(mover, spot, old self, self)
  claim (@clan_of(mover) is none) == not old @kinship.has_kin_near(mover, spot)
  claim @clans_formed == old @clans_formed
  claim every household, theirs in @clans { (old @clans).get(household) == theirs }

  former = @kinship.households[mover]
  @kinship.move(mover, spot)
  remaining = @kinship.size(former)
  if remaining < builders { @cottages.retain((household, _) => household != former) }
  if remaining < 2 { @clans.retain((household, _) => household != former) }
}

// Whoever gains a family takes its clan, and a name that it doesn't have.
fn Settlement.look_for_family(edit self, seeker: Int) {
  proved require 0 <= seeker < @size() and @clan_of(seeker) is none
  claim has_only_grown(old self, self)

  // A family that forms has the next number, which no family has ever had.
  claim @clans_formed >= old @clans_formed and every household, theirs in @clans {
    (old @clans).get(household) == theirs or theirs.number == old @clans_formed
  }

  claim kinship.has_settled(seeker, old @kinship, @kinship)

  // The seeker only joins a neighbor, and only brings in those who were left out.
  claim @clan_of(seeker) is none or any host in 0..@size() {
    @kinship.are_kin(seeker, host)
      and @kinship.spots[host].is_within(80, @kinship.spots[seeker])
      and @kinship.households[host] == old @kinship.households[host]
  }

  claim every person in 0..@size() {
    @clan_of(person) == old @clan_of(person) or old @kinship.leaves_out(person)
  }

  former_households = copy @kinship.households
  @kinship.look_for_family(seeker)
  household = @kinship.households[seeker]
  members = @kinship.members(household)
  if members.size < 2 { return }
  named = members.filter(member => @clans.has(former_households[member]))
  name_joiners(edit @given_names, members, named)

  // A new family takes the next surname, and the color that's farthest from its founder.
  if not @clans.has(household) {
    wears = clan.farthest_dye(@kinship.spots[seeker], wearers(@kinship, @clans))
    @clans[household] = Clan { number: @clans_formed, wears }
    @clans_formed += 1
  }

  if members.size >= builders and not @cottages.has(household) {
    wish = Vector.at(@kinship.spots[members[0]]) - xy(0.0, 60.0)
    @cottages[household] = find_room(wish, home_room, taken_spots(@kinship.spots, @cottages))
  }
}

// Those who are new to a family choose names that it doesn't have, the oldest first.
fn name_joiners(edit names: List<Text>, members: [Int], take named: List<Int>) {
  proved require every member in members { 0 <= member < names.size }
  proved require every name in names { naming.is_given_name(name) }
  proved require have_unlike_names(named, names)
  claim names.size == old names.size and every name in names { naming.is_given_name(name) }
  claim have_unlike_names(members, names)
  claim every person, name in old names {
    names[person] == name or (members.has(person) and not (old named).has(person))
  }

  for at, member in members {
    invariant have_unlike_names(named, names)
    invariant every one in members[..at] { named.has(one) }

    if named.has(member) { continue }
    names[member] = naming.free_name(names[member], named.map(other => names[other]))
    named.push(member)
  }
}

// No two of these people have names that read alike.
spec fn have_unlike_names(people: [Int], names: [Text]) -> Bool {
  (every one in people { 0 <= one < names.size }) and every one in people {
    every other in people { one == other or not are_alike(names[one], names[other]) }
  }
}

fn wearers(kin: Kinship, clans: Map<Int, Clan>) -> List<Wearer> {
  var found = List<Wearer>()
  for person, spot in kin.spots {
    if clans.get(kin.households[person]) is some(theirs) {
      found.push(Wearer { dye: theirs.wears, spot })
    }
  }

  found
}

// What's kept of a settlement between visits.
pub data Saved is Json {
  spots: List<Spot>,
  households: List<Int>,
  given_names: List<Text>,
  clans: Map<Int, Clan>,
  cottages: Map<Int, Spot>,
  clans_formed: Size,
}

pub spec fn Saved.is_sound(self) -> Bool {
  kinship.is_sound(@spots, @households)
    and (every household: Int {
      @clans.has(household) == (size_of(@households, household) >= 2)
    })
    and are_numbered(@clans, @clans_formed)
    and (every name in @given_names { naming.is_given_name(name) })
    and are_told_apart(@households, @given_names)
    and every household: Int {
      @cottages.has(household) == (size_of(@households, household) >= builders)
    }
}

pub fn Settlement.saved(self) -> Saved {
  Saved {
    spots: @kinship.spots,
    households: @kinship.households,
    given_names: @given_names,
    clans: @clans,
    cottages: @cottages,
    clans_formed: @clans_formed,
  }
}

// This is none if what was saved breaks a settlement's rules, as it might after an edit by hand.
pub fn Settlement.restore(saved: Saved) -> Settlement? {
  claim (result is not none) == saved.is_sound()
  claim if result is some(settled) {
    settled.saved() == saved and settled.kinship.leaves_nobody_out()
  }

  kin = try Kinship.restore(saved.spots, saved.households)
  if not is_for_families_of(2, saved.clans, kin) { return none }
  if not is_for_families_of(builders, saved.cottages, kin) { return none }
  if not has_own_numbers(saved.clans, saved.clans_formed) { return none }
  if not are_names_sound(saved.households, saved.given_names) { return none }
  Settlement {
    kinship: kin,
    given_names: saved.given_names,
    clans: saved.clans,
    cottages: saved.cottages,
    clans_formed: saved.clans_formed,
  }
}

// Whether just the households of at least this size have one of these things.
fn is_for_families_of<T>(least: Int, things: Map<Int, T>, kin: Kinship) -> Bool {
  things.all((household, _) => kin.size(household) >= least)
    and kin.households.all(household => things.has(household) or kin.size(household) < least)
}

fn has_own_numbers(clans: Map<Int, Clan>, formed: Int) -> Bool {
  claim result == are_numbered(clans, formed)

  clans.all((household, theirs) => {
    theirs.number < formed
      and clans.all((other, others) => other == household or others.number != theirs.number)
  })
}

// Whether everyone has a usable name, which is unlike each of their relatives'.
fn are_names_sound(households: [Int], names: [Text]) -> Bool {
  claim result
    == (are_told_apart(households, names) and every name in names { naming.is_given_name(name) })

  if households.size != names.size { return false }
  for person, name in names {
    if not naming.is_given_name(name) { return false }
    for elder in 0..person {
      if households[elder] == households[person] and are_alike(names[elder], name) { return false }
    }
  }

  true
}

// A cottage is as much in the way as a person at each of its corners.
fn taken_spots(people: [Spot], cottages: Map<Int, Spot>) -> List<Spot> {
  corners = [xy(-22, -12), xy(22, -12), xy(-22, 12), xy(22, 12)]
  people + cottages.values().flat_map(site => {
    corners.map(corner => (Vector.at(site) + corner).nearest_spot())
  })
}

// Looks along a spiral from `wish` for a spot that's `wanted` away from everything, and settles for
// the roomiest if there's none.
fn find_room(wish: Vector, wanted: u8, taken: [Spot]) -> Spot {
  var best = wish.nearest_spot(), most_room = -1
  crowd = taken.filter(spot => spot.is_within(4 * u16(wanted), best))
  for step in 0..50 {
    point = wish + Vector.polar(F64(wanted) / 4.0 * F64(step).sqrt(), F64(step) * tau * 0.382)
    x = point.x.clamp(30.0, F64(paper.width) - 30.0)
    spot = xy(x, point.y.clamp(paper.plain_top - 35.0, paper.river_top - 12.0 - F64(wanted)))
      .nearest_spot()
    room = crowd.map(other => other.squared_distance(spot)).min() else return spot
    if room >= Int(wanted) * wanted { return spot }
    if room > most_room {
      best = spot
      most_room = room
    }
  }

  best
}
