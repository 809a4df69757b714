// How the people of a scroll live: where they stand, whom they face and who their families are. It
// all follows from the people and their order, so it never has to be saved.
import math { tau }
import ./clan { Clan }
import ./figure { Figure }
import ./kinship { Family, Kinship, Side }
import ./paper { Spot }
import ./scroll { Person }
import ./vector { Vector, xy }

const elbow_room = 30

// `origin` is the middle of their splash, and `clan` is none while they're alone.
pub data Villager { figure: Figure, origin: Vector, spot: Spot, side: Side, clan: Clan? = none }

pub fn Villager.feet(self) -> Vector { Vector.at(@spot) }

pub type Village {
  pub readonly villagers: List<Villager>,
  pub readonly families: List<Family>,
  kinship: Kinship,
  clans: Map<Int, Clan> = Map(),  // These are found by household.
}
  claim @villagers.size == @kinship.spots.size
  claim kinship.are_separate(@families)

pub fn Village.new() -> Village { Village { villagers: [], families: [], kinship: Kinship() } }

// Takes in those of a scroll's people who aren't in the village yet.
pub fn Village.catch_up(edit self, people: [Person]) {
  require @villagers.size <= people.size
  claim @villagers.size == people.size

  for person in people[@villagers.size..] {
    origin = figure.middle(person.splash.drops)
    spot = place_to_stand(origin, @kinship.spots)
    looks = Figure.of_person(person)
    side: Side = if looks.lean < 0.0 { :left } else { :right }
    @kinship.welcome(spot)
    household = @kinship.households[@villagers.size]
    if household != @villagers.size and not @clans.has(household) {
      @clans[household] = Clan { number: @clans.size }
    }

    @villagers.push(Villager { figure: looks, origin, spot, side })
  }

  @families = @kinship.families()
  for number in 0..@villagers.size {
    side = @kinship.side_to_face(number) else continue
    @villagers[number].side = side
    @villagers[number].clan = @clans.get(@kinship.households[number])
  }
}

pub fn Village.family_of(self, number: Int) -> Family? {
  @families.first_where(family => family.members.has(number))
}

pub fn Village.clan_of(self, family: Family) -> Clan {
  @clans.get(family.household) else panic("every family is given a clan when it forms")
}

// People stand on their own splash, unless someone is in the way. Then they look along a spiral for
// a free place, and settle for the roomiest if there's none.
fn place_to_stand(origin: Vector, taken: [Spot]) -> Spot {
  var best = origin.nearest_spot(), most_room = -1
  crowd = taken.filter(spot => spot.is_within(3 * elbow_room, best))
  for step in 0..40 {
    point = origin + Vector.polar(8.0 * F64(step).sqrt(), F64(step) * tau * 0.382)
    spot = xy(point.x, min(point.y, paper.plain_bottom + 15.0)).nearest_spot()
    room = crowd.map(other => other.squared_distance(spot)).min() else return spot
    if room >= elbow_room * elbow_room { return spot }
    if room > most_room {
      best = spot
      most_room = room
    }
  }

  best
}
