// A scroll's people as the page shows them: how they look, whom they face and where their homes
// are. It all follows from the people and their settlement.
import ./clan { Clan }
import ./figure { Figure }
import ./kinship { Family, Side }
import ./paper { Spot }
import ./scroll { Person, Scroll }
import ./settlement { Settlement, builders }
import ./vector { Vector, xy }

// `spot` is the middle of the cottage, and `size` is how many people live in it.
pub data Home { household: Int, clan: Clan, spot: Spot, size: Int }

// The cottage and its tree both stand on this line.
pub fn Home.doorstep_y(self) -> Int { @spot.y + 24 }

// `origin` is the middle of their splash, and `clan` is none while they're alone.
pub data Villager {
  figure: Figure,
  origin: Vector,
  spot: Spot,
  side: Side,
  given_name: Text,
  clan: Clan?,
}

pub fn Villager.name(self) -> Text { clan.before_given_name(@clan) + @given_name }

pub fn Villager.feet(self) -> Vector { Vector.at(@spot) }

fn Villager.half_height(self) -> F64 {
  @figure.height * (if @figure.pose == :sitting { 0.33 } else { 0.5 })
}

fn Villager.distance_from_middle(self, point: Vector) -> F64 {
  (point - @feet() + xy(0.0, @half_height())).length()
}

// Whether they're painted at a point, or near enough for a finger.
fn Villager.is_at(self, point: Vector) -> Bool {
  @distance_from_middle(point) - @half_height() * 0.7 < 12.0
}

pub spec fn Villager.is_made_of(self, person: Person) -> Bool {
  identical(@figure, Figure.of_person(person))
    and identical(@origin, figure.middle(person.splash.drops))
}

pub type Village {
  pub readonly settlement: Settlement,
  pub readonly villagers: List<Villager>,
  pub readonly families: List<Family>,
  pub readonly homes: List<Home>,
}
  claim @settlement.kinship.leaves_nobody_out()
  // Everyone has their place, their given name, and their family's surname and color.
  claim @villagers.size == @settlement.size()
  claim every number, villager in @villagers {
    villager.spot == @settlement.kinship.spots[number]
      and villager.given_name == @settlement.given_names[number]
      and villager.clan == @settlement.clan_of(number)
  }
  // The list of families is never out of date.
  claim kinship.are_separate(@families) and @settlement.kinship.has_families(@families)
  // Nor is the way that anyone faces.
  claim every number, villager in @villagers {
    villager.side == (@settlement.kinship.side_to_face(number) else first_side(villager.figure))
  }
  // Each family of three or more has one cottage, on its site, in its color and of its size.
  claim every household: Int {
    homes_of(@homes, household) == Int(@settlement.kinship.size(household) >= builders)
  }
  claim every home in @homes {
    @settlement.cottages.get(home.household) == home.spot
      and @settlement.clans.get(home.household) == home.clan
      and home.size == @settlement.kinship.size(home.household)
  }

spec fn homes_of(homes: [Home], household: Int) -> Int {
  homes.count(home => home.household == household)
}

pub fn Village.new() -> Village {
  Village { settlement: Settlement(), villagers: [], families: [], homes: [] }
}

pub fn Village.of_scroll(scroll: Scroll) -> Village {
  Village.of_people(scroll.people, scroll.last_edit else Settlement())
}

// What a settlement becomes once it has taken in everyone who's younger than its own people.
pub spec fn grown(settled: Settlement, people: [Person]) -> Settlement {
  if people.size <= settled.size() { return settled }
  last = people.size - 1
  with_newcomer(grown(settled, people[..last]), people[last])
}

fn with_newcomer(take settled: Settlement, person: Person) -> Settlement {
  settled.welcome(figure.middle(person.splash.drops))
  settled
}

// `settled` has the oldest of the people, and the rest join it as newcomers.
fn Village.of_people(people: [Person], take settled: Settlement) -> Village {
  proved require settled.kinship.leaves_nobody_out()
  require settled.size() <= people.size
  claim result.villagers.size == people.size
  claim every number, person in people { result.villagers[number].is_made_of(person) }
  claim settlement.has_only_grown(old settled, result.settlement)
  claim identical(result.settlement, grown(old settled, people))

  for number in settled.size()..people.size {
    invariant identical(settled, grown(old settled, people[..number])) and settled.size() == number

    settled = with_newcomer(settled, people[number])
  }

  Village {
    villagers: List.filled_by(people.size, it => Villager.of_person(people[it], it, settled)),
    families: settled.kinship.families(),
    homes: homes_in(settled),
    settlement: settled,
  }
}

// Takes in those of a scroll's people who aren't in the village yet.
pub fn Village.catch_up(edit self, people: [Person]) {
  require @villagers.size <= people.size
  claim @villagers.size == people.size
  claim every number, person in people { @villagers[number].is_made_of(person) }

  // Nobody who's here already moves, and nobody who has a family changes their name or color.
  claim every number, was in old @villagers {
    now = @villagers[number]
    now.spot == was.spot
      and (was.clan is none or (now.clan == was.clan and now.given_name == was.given_name))
  }

  claim identical(@settlement, grown(old @settlement, people))

  self = Village.of_people(people, @settlement)
}

fn Villager.of_person(person: Person, number: Int, settled: Settlement) -> Villager {
  claim result.is_made_of(person)

  looks = Figure.of_person(person)
  Villager {
    figure: looks,
    origin: figure.middle(person.splash.drops),
    spot: settled.kinship.spots[number],
    side: settled.kinship.side_to_face(number) else first_side(looks),
    given_name: settled.given_names[number],
    clan: settled.clan_of(number),
  }
}

fn homes_in(settled: Settlement) -> List<Home> {
  settled.cottages.map((household, spot) => Home {
    household,
    clan: settled.clans[household],
    spot,
    size: settled.kinship.size(household),
  })
}

// Until they have a family, people face the way that they lean.
pub fn first_side(looks: Figure) -> Side {
  if looks.lean < 0.0 { :left } else { :right }
}

pub fn Village.family_of(self, number: Int) -> Family? {
  claim if result is some(family) { @families.has(family) and family.members.has(number) }
  claim every family in @families {
    if family.members.has(number) { result == family }
  }

  @families.first_where(family => family.members.has(number))
}

// Of those who are at a point, finds the one whose middle is nearest. So nobody, however large, can
// put someone else out of reach.
pub fn Village.person_at(self, point: Vector) -> Int? {
  claim (result is none) == every villager in @villagers { not villager.is_at(point) }
  claim if result is some(number) {
    0 <= number < @villagers.size
      and @villagers[number].is_at(point)
      and every other in @villagers {
        if other.is_at(point) {
          @villagers[number].distance_from_middle(point) <= other.distance_from_middle(point)
        }
      }
  }

  var found: Int? = none
  for number, villager in @villagers {
    invariant if found is some(best) { 0 <= best < number and @villagers[best].is_at(point) }
    invariant every other in @villagers[..number] {
      if other.is_at(point) {
        found is some(best)
          and @villagers[best].distance_from_middle(point) <= other.distance_from_middle(point)
      }
    }

    if not villager.is_at(point) { continue }
    distance = villager.distance_from_middle(point)
    if found is some(best) and @villagers[best].distance_from_middle(point) <= distance { continue }
    found = number
  }

  found
}

pub fn Village.clan_of(self, family: Family) -> Clan {
  claim if @families.has(family) {
    every number, villager in @villagers { (villager.clan == result) == family.members.has(number) }
  }

  @settlement.clans.get(family.household) else panic("every family is given a clan when it forms")
}

// It makes no difference whether people are taken in all at once, or a few at a time.
pub proof fn grows_alike_in_steps(settled: Settlement, people: [Person], elders: Int) {
  require settled.size() <= elders <= people.size
  require grown(settled, people[..elders]).size() == elders
  claim identical(grown(grown(settled, people[..elders]), people), grown(settled, people))

  if elders < people.size {
    grows_alike_in_steps(settled, people[..people.size - 1], elders)
  }
}

// The lemmas below give the rules as a player sees them, by the villagers and their families alone.

pub proof fn just_relatives_share_a_clan(village: Village, number: Int, other: Int) {
  require 0 <= number < village.villagers.size and 0 <= other < village.villagers.size

  spec theirs = village.villagers[number].clan
  claim (theirs is none) == (village.family_of(number) is none)
  claim if village.family_of(number) is some(family) {
    family.members.has(other) == (village.villagers[other].clan == theirs)
  }
}

pub proof fn no_relatives_share_a_name(village: Village, number: Int, other: Int) {
  require 0 <= number < village.villagers.size and 0 <= other < village.villagers.size

  claim if number != other
      and village.family_of(number) is some(family)
      and family.members.has(other) {
    village.villagers[number].name() != village.villagers[other].name()
  }
}

pub proof fn nobody_turns_their_back_on_their_family(village: Village, number: Int) {
  require 0 <= number < village.villagers.size

  spec villager = village.villagers[number]
  claim if village.family_of(number) is some(family) {
    any other, relative in village.villagers {
      other != number
        and family.members.has(other)
        and (relative.spot.x < villager.spot.x) == (villager.side == :left)
    }
  }

  // A family has a second member, so there's a side to face.
  if village.family_of(number) is some(family) {
    prove village.settlement.kinship.is_family(family)
    prove village.settlement.kinship.side_to_face(number) == villager.side
  }
}

pub proof fn only_full_families_leave_a_neighbor_alone(village: Village, alone: Int, other: Int) {
  require 0 <= alone < village.villagers.size and 0 <= other < village.villagers.size
  require alone != other and village.family_of(alone) is none

  spec across = village.villagers[alone].spot.x - village.villagers[other].spot.x
  spec down = village.villagers[alone].spot.y - village.villagers[other].spot.y
  claim if across * across + down * down <= 80 * 80 {
    village.family_of(other) is some(family) and family.members.size == 7
  }
}
