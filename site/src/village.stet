// How the people of a scroll live: where they stand, whom they face and where their homes are. It
// all follows from the people and their order, so it never has to be saved.
import math { tau }
import ./clan { Clan, Wearer }
import ./figure { Figure }
import ./kinship { Family, Kinship, Side }
import ./paper { Spot }
import ./scroll { Person }
import ./vector { Vector, xy }

const elbow_room = 36
const home_room = 58

// A family builds a cottage once it has this many people.
const builders = 3

// `spot` is the middle of the cottage, and `size` is how many people live in it.
pub data Home { household: Int, clan: Clan, spot: Spot, size: Int }

// The cottage and its tree both stand on this line.
pub fn Home.doorstep_y(self) -> Int { @spot.y + 24 }

// `origin` is the middle of their splash, and `clan` is none while they're alone.
pub data Villager {
  figure: Figure,
  origin: Vector,
  spot: Spot,
  side: Side,
  given_name: Text,
  clan: Clan? = none,
}

pub fn Villager.name(self) -> Text { clan.name_of(@given_name, @clan) }

pub fn Villager.feet(self) -> Vector { Vector.at(@spot) }

pub spec fn Villager.is_made_of(self, person: Person) -> Bool {
  identical(@figure, Figure.of_person(person))
    and identical(@origin, figure.middle(person.splash.drops))
}

pub type Village {
  pub readonly villagers: List<Villager>,
  pub readonly families: List<Family>,
  pub readonly homes: List<Home> = [],
  kinship: Kinship,
  clans: Map<Int, Clan> = Map(),        // These are found by household.
  given_names: Map<Int, Text> = Map(),  // What each person chose on joining a family.
}
  claim @villagers.size == @kinship.spots.size
  claim every number, villager in @villagers { villager.spot == @kinship.spots[number] }
  // The list of families is never out of date.
  claim kinship.are_separate(@families) and @kinship.has_families(@families)
  // Nor is the way that anyone faces.
  claim every number, villager in @villagers {
    villager.side == (@kinship.side_to_face(number) else first_side(villager.figure))
  }
  // Everyone has their family's clan, which gives them its surname and color.
  claim are_named(@kinship, @clans)
  claim every number, villager in @villagers {
    villager.clan == @clans.get(@kinship.households[number])
  }
  // Everyone who has a family goes by the name that they chose, which no relative has.
  claim have_chosen_names(@kinship, @given_names)
  claim every number, villager in @villagers {
    if @given_names.get(number) is some(name) { villager.given_name == name }
  }
  // Each family of three or more has one cottage, in its color and of its size.
  claim are_housed(@kinship, @clans, @homes)
  claim every home in @homes { home.size == @kinship.size(home.household) }

// Each family has a clan of its own, and no other household has one.
spec fn are_named(kin: Kinship, clans: Map<Int, Clan>) -> Bool {
  are_numbered(clans)
    and every household: Int { clans.has(household) == (kin.size(household) >= 2) }
}

spec fn are_numbered(clans: Map<Int, Clan>) -> Bool {
  every household, theirs in clans {
    theirs.number < clans.size
      and every other, others in clans { other == household or others.number != theirs.number }
  }
}

spec fn have_chosen_names(kin: Kinship, names: Map<Int, Text>) -> Bool {
  are_told_apart(kin.households, names) and every person, household in kin.households {
    names.has(person) == (kin.size(household) >= 2)
  }
}

spec fn are_told_apart(households: [Int], names: Map<Int, Text>) -> Bool {
  (every person, _ in names { 0 <= person < households.size }) and every person, name in names {
    every other, others in names {
      other == person or households[other] != households[person] or others != name
    }
  }
}

spec fn are_housed(kin: Kinship, clans: Map<Int, Clan>, homes: [Home]) -> Bool {
  (every home in homes { clans.get(home.household) == home.clan }) and every household: Int {
    homes_of(homes, household) == Int(kin.size(household) >= builders)
  }
}

spec fn homes_of(homes: [Home], household: Int) -> Int {
  homes.count(home => home.household == household)
}

pub fn Village.new() -> Village { Village { villagers: [], families: [], kinship: Kinship() } }

// Takes in those of a scroll's people who aren't in the village yet.
pub fn Village.catch_up(edit self, people: [Person]) {
  require @villagers.size <= people.size
  claim @villagers.size == people.size
  claim every number in old @villagers.size..people.size {
    @villagers[number].is_made_of(people[number])
  }

  // Nobody who's here already moves or changes shape, and nobody who has a family changes their
  // name or color.
  claim every number, was in old @villagers {
    now = @villagers[number]
    identical(Villager { ..now, side: was.side, given_name: was.given_name, clan: was.clan }, was)
      and (was.clan is none or (now.clan == was.clan and now.given_name == was.given_name))
  }

  for person in people[@villagers.size..] {
    invariant are_named(@kinship, @clans)
    invariant are_housed(@kinship, @clans, @homes)
    invariant have_chosen_names(@kinship, @given_names)
    invariant every number, name in old @given_names { @given_names.get(number) == name }
    invariant every number, was in old @villagers {
      was.clan is none or @clans.get(@kinship.households[number]) == was.clan
    }

    newcomer = Villager.of_person(person, @villagers.size, taken_spots(@kinship.spots, @homes))
    @kinship.welcome(newcomer.spot)
    @villagers.push(newcomer)

    household = @kinship.households[@villagers.size - 1]

    // Only the newcomer's family can be short of a home.
    prove every other: Int {
      other == household or homes_of(@homes, other) == Int(@kinship.size(other) >= builders)
    }

    prove homes_of(@homes, household) <= Int(@kinship.size(household) >= builders)
    name_family(edit @clans, household, @kinship, newcomer.spot)
    name_joiners(edit @given_names, household, @kinship)
    build_home(edit @homes, household, @kinship, @clans)
  }

  @families = @kinship.families()
  count_residents(edit @homes, @kinship)
  join_families(edit @villagers, @kinship, @clans, @given_names)
}

fn Villager.of_person(person: Person, number: Int, taken: [Spot]) -> Villager {
  claim result.is_made_of(person)

  origin = figure.middle(person.splash.drops)
  looks = Figure.of_person(person)
  Villager {
    figure: looks,
    origin,
    spot: find_room(origin, elbow_room, taken),
    side: first_side(looks),
    given_name: clan.given_name(number, []),
  }
}

// A family that has just formed takes the next surname, and the color farthest from its founder.
fn name_family(edit clans: Map<Int, Clan>, household: Int, kin: Kinship, founder: Spot) {
  proved require are_numbered(clans)
  claim are_numbered(clans)

  if kin.size(household) < 2 or clans.has(household) { return }
  clans[household] = Clan {
    number: clans.size,
    wears: clan.farthest_dye(founder, wearers(kin, clans)),
  }
}

fn wearers(kin: Kinship, clans: Map<Int, Clan>) -> List<Wearer> {
  var found = List<Wearer>()
  for person, spot in kin.spots {
    if clans.get(kin.households[person]) is some(theirs) {
      found.push(Wearer { dye: theirs.wears, spot })
    }
  }

  found
}

// Those who are new to a family choose names that it doesn't have, the oldest first.
fn name_joiners(edit names: Map<Int, Text>, household: Int, kin: Kinship) {
  proved require are_told_apart(kin.households, names)
  claim are_told_apart(kin.households, names)
  claim every person, name in old names { names.get(person) == name }
  claim every person, theirs in kin.households {
    names.has(person)
      == ((old names).has(person) or (theirs == household and kin.size(household) >= 2))
  }

  members = kin.members(household)
  if members.size < 2 { return }
  for member in members {
    if names.has(member) { continue }
    names[member] = clan.given_name(member, members.filter_map(other => names.get(other)))
  }
}

fn build_home(edit homes: List<Home>, household: Int, kin: Kinship, clans: Map<Int, Clan>) {
  spec is_needed = kin.size(household) >= builders and homes_of(old homes, household) == 0
  claim every other: Int {
    homes_of(homes, other) == homes_of(old homes, other) + Int(is_needed and other == household)
  }

  claim every home in homes {
    (old homes).has(home) or clans.get(home.household) == home.clan
  }

  size = kin.size(household)
  if size < builders or homes.any(home => home.household == household) { return }
  eldest = Vector.at(kin.spots[kin.members(household)[0]])
  site = find_room(eldest - xy(0.0, 60.0), home_room, taken_spots(kin.spots, homes))
  homes.push(Home { household, clan: clans[household], spot: site, size })
}

fn count_residents(edit homes: List<Home>, kin: Kinship) {
  claim homes == old homes.map(home => Home { ..home, size: kin.size(home.household) })

  for edit home in homes { home.size = kin.size(home.household) }
}

// Whoever has a family turns to it, and takes its name and color.
fn join_families(
  edit villagers: List<Villager>,
  kin: Kinship,
  clans: Map<Int, Clan>,
  names: Map<Int, Text>,
) {
  proved require villagers.size == kin.spots.size
  claim villagers.size == old villagers.size
  claim every number, was in old villagers {
    identical(villagers[number], Villager {
      ..was,
      side: kin.side_to_face(number) else first_side(was.figure),
      given_name: names.get(number) else was.given_name,
      clan: clans.get(kin.households[number]),
    })
  }

  for number in 0..villagers.size {
    edit villager = villagers[number]
    villager.side = kin.side_to_face(number) else first_side(villager.figure)
    if names.get(number) is some(name) { villager.given_name = name }
    villager.clan = clans.get(kin.households[number])
  }
}

// Until they have a family, people face the way that they lean.
pub fn first_side(looks: Figure) -> Side {
  if looks.lean < 0.0 { :left } else { :right }
}

// A cottage is as much in the way as a person at each of its corners.
fn taken_spots(people: [Spot], homes: [Home]) -> List<Spot> {
  corners = [xy(-22, -12), xy(22, -12), xy(-22, 12), xy(22, 12)]
  people + homes.flat_map(home => {
    corners.map(corner => (Vector.at(home.spot) + corner).nearest_spot())
  })
}

pub fn Village.family_of(self, number: Int) -> Family? {
  claim if result is some(family) { @families.has(family) and family.members.has(number) }
  claim every family in @families {
    if family.members.has(number) { result == family }
  }

  @families.first_where(family => family.members.has(number))
}

// Finds whoever is painted at a point, or near enough for a finger.
pub fn Village.person_at(self, point: Vector) -> Int? {
  var found: Int? = none, nearest = 12.0
  for number, villager in @villagers {
    half = villager.figure.height * (if villager.figure.pose == :sitting { 0.33 } else { 0.5 })
    miss = (point - villager.feet() + xy(0.0, half)).length() - half * 0.7
    if miss < nearest {
      found = number
      nearest = miss
    }
  }

  found
}

pub fn Village.clan_of(self, family: Family) -> Clan {
  claim if @families.has(family) {
    every number, villager in @villagers { (villager.clan == result) == family.members.has(number) }
  }

  @clans.get(family.household) else panic("every family is given a clan when it forms")
}

// Looks along a spiral from `wish` for a spot that's `wanted` away from everything, and settles for
// the roomiest if there's none.
fn find_room(wish: Vector, wanted: u8, taken: [Spot]) -> Spot {
  var best = wish.nearest_spot(), most_room = -1
  crowd = taken.filter(spot => spot.is_within(4 * u16(wanted), best))
  for step in 0..50 {
    point = wish + Vector.polar(F64(wanted) / 4.0 * F64(step).sqrt(), F64(step) * tau * 0.382)
    x = point.x.clamp(30.0, F64(paper.width) - 30.0)
    spot = xy(x, point.y.clamp(paper.plain_top - 35.0, paper.river_top - 12.0 - F64(wanted)))
      .nearest_spot()
    room = crowd.map(other => other.squared_distance(spot)).min() else return spot
    if room >= Int(wanted) * wanted { return spot }
    if room > most_room {
      best = spot
      most_room = room
    }
  }

  best
}

// The lemmas below give the rules as a player sees them, by the villagers and their families alone.

pub proof fn just_relatives_share_a_clan(village: Village, number: Int, other: Int) {
  require 0 <= number < village.villagers.size and 0 <= other < village.villagers.size

  spec theirs = village.villagers[number].clan
  claim (theirs is none) == (village.family_of(number) is none)
  claim if village.family_of(number) is some(family) {
    family.members.has(other) == (village.villagers[other].clan == theirs)
  }
}

pub proof fn no_relatives_share_a_name(village: Village, number: Int, other: Int) {
  require 0 <= number < village.villagers.size and 0 <= other < village.villagers.size

  claim if number != other
      and village.family_of(number) is some(family)
      and family.members.has(other) {
    village.villagers[number].name() != village.villagers[other].name()
  }
}

pub proof fn nobody_turns_their_back_on_their_family(village: Village, number: Int) {
  require 0 <= number < village.villagers.size

  spec villager = village.villagers[number]
  claim if village.family_of(number) is some(family) {
    any other, relative in village.villagers {
      other != number
        and family.members.has(other)
        and (relative.spot.x < villager.spot.x) == (villager.side == :left)
    }
  }

  // A family has a second member, so there's a side to face.
  if village.family_of(number) is some(family) {
    prove village.kinship.is_family(family)
    prove village.kinship.side_to_face(number) == villager.side
  }
}

pub proof fn only_full_families_leave_a_neighbor_alone(village: Village, alone: Int, other: Int) {
  require 0 <= alone < village.villagers.size and 0 <= other < village.villagers.size
  require alone != other and village.family_of(alone) is none

  spec across = village.villagers[alone].spot.x - village.villagers[other].spot.x
  spec down = village.villagers[alone].spot.y - village.villagers[other].spot.y
  claim if across * across + down * down <= 80 * 80 {
    village.family_of(other) is some(family) and family.members.size == 7
  }
}
