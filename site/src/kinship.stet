// Who is in which family. People are known by their numbers, in the order that they stood up.
import ./paper { Spot }

pub const neighbor_range = 80
pub const largest_family = 7

// Each person has one household, which at first has their own number. A household of two or more is
// a family.
pub type Kinship { pub readonly spots: List<Spot>, pub readonly households: List<Int> }
  claim @spots.size == @households.size
  claim every household in @households { 0 <= household < @households.size }
  claim every household in @households { size_of(@households, household) <= largest_family }

pub fn Kinship.new() -> Kinship { Kinship { spots: [], households: [] } }

pub fn size_of(households: [Int], household: Int) -> Int { households.count(it => it == household) }

pub fn Kinship.size(self, household: Int) -> Int { size_of(@households, household) }

fn is_alone(households: [Int], person: Int) -> Bool { size_of(households, households[person]) == 1 }

fn has_room(households: [Int], person: Int) -> Bool {
  size_of(households, households[person]) < largest_family
}

fn are_neighbors(a: Spot, b: Spot) -> Bool { a.is_within(neighbor_range, b) }

spec fn is_left_out(spots: [Spot], households: [Int], person: Int, other: Int) -> Bool {
  require spots.size == households.size and 0 <= person < spots.size and 0 <= other < spots.size

  person != other
    and are_neighbors(spots[person], spots[other])
    and is_alone(households, person)
    and has_room(households, other)
}

// Nobody is left alone beside someone whose household has room.
pub spec fn Kinship.leaves_nobody_out(self) -> Bool { has_nobody_left_out(@spots, @households) }

spec fn has_nobody_left_out(spots: [Spot], households: [Int]) -> Bool {
  spots.size == households.size and every person in 0..spots.size {
    every other in 0..spots.size { not is_left_out(spots, households, person, other) }
  }
}

pub spec fn Kinship.leaves_out(self, person: Int) -> Bool {
  require 0 <= person < @spots.size

  any other in 0..@spots.size { is_left_out(@spots, @households, person, other) }
}

pub spec fn is_sound(spots: [Spot], households: [Int]) -> Bool {
  has_nobody_left_out(spots, households) and every household in households {
    0 <= household < households.size and size_of(households, household) <= largest_family
  }
}

// This is none if what was saved breaks the rules of families.
pub fn Kinship.restore(spots: [Spot], households: [Int]) -> Kinship? {
  claim (result is not none) == is_sound(spots, households)
  claim if result is some(kin) { kin.spots == spots and kin.households == households }

  if spots.size != households.size { return none }
  for person, household in households {
    size = size_of(households, household)
    if not (0 <= household < households.size) or size > largest_family { return none }
    if size == 1 and has_host(spots, households, person) { return none }
  }

  Kinship { spots, households }
}

fn has_host(spots: [Spot], households: [Int], person: Int) -> Bool {
  for other, there in spots {
    if other != person and are_neighbors(spots[person], there) and has_room(households, other) {
      return true
    }
  }

  false
}

// Nobody is newly left out. Nor is the seeker still, or anyone who could join them.
pub spec fn has_settled(seeker: Int, was: Kinship, now: Kinship) -> Bool {
  now.spots == was.spots and every person in 0..now.spots.size {
    every other in 0..now.spots.size {
      if is_left_out(now.spots, now.households, person, other) {
        is_left_out(was.spots, was.households, person, other)
          and person != seeker
          and other != seeker
      }
    }
  }
}

spec fn Kinship.can_host(self, person: Int, seeker: Int) -> Bool {
  0 <= person < @spots.size
    and 0 <= seeker < @spots.size
    and person != seeker
    and are_neighbors(@spots[person], @spots[seeker])
    and has_room(@households, person)
}

// Of the first `among` people, the nearest who can host a seeker, or the oldest of those if it's
// a tie.
spec fn Kinship.is_best_host(self, host: Int, seeker: Int, among: Int) -> Bool {
  @can_host(host, seeker) and every other in 0..among {
    if @can_host(other, seeker) {
      spot = @spots[seeker]
      (near, far) = (@spots[host].squared_distance(spot), @spots[other].squared_distance(spot))
      near < far or (near == far and host <= other)
    }
  }
}

// A newcomer is alone until they've looked for a family.
pub fn Kinship.add(edit self, spot: Spot) {
  claim @spots == old @spots + [spot] and @households == old @households + [old @spots.size]
  claim @size(old @spots.size) == 1
  claim every person in 0..old @spots.size {
    every other in 0..old @spots.size {
      is_left_out(@spots, @households, person, other)
        == is_left_out(old @spots, old @households, person, other)
    }
  }

  @households.push(@spots.size)
  @spots.push(spot)
}

pub fn Kinship.has_kin_near(self, person: Int, spot: Spot) -> Bool {
  require 0 <= person < @spots.size
  claim result == any other, there in @spots {
    @are_kin(person, other) and there.squared_distance(spot) <= 80 * 80
  }

  @members(@households[person]).any(it => it != person and are_neighbors(@spots[it], spot))
}

// Someone who's moved stays in their family if they're near any of it, and otherwise is alone.
pub fn Kinship.move(edit self, mover: Int, spot: Spot) {
  require 0 <= mover < @spots.size
  claim @spots.size == old @spots.size and @spots[mover] == spot
  claim every person, was in old @spots {
    person == mover or (@spots[person] == was and @households[person] == old @households[person])
  }

  claim if old @has_kin_near(mover, spot) {
    @households == old @households
  } else {
    is_alone(@households, mover)
  }

  if not (is_alone(@households, mover) or @has_kin_near(mover, spot)) {
    @households[mover] = @empty_household()
  }

  @spots[mover] = spot
}

fn Kinship.empty_household(self) -> Int {
  claim 0 <= result < @households.size and @size(result) == 0

  for household in 0..@households.size {
    if not @households.has(household) { return household }
  }

  panic("while there's a family, there are more people than households")
}

// Someone who's alone joins the nearest neighbor whose household has room, and brings in any other
// neighbors who were alone.
pub fn Kinship.look_for_family(edit self, seeker: Int) {
  require 0 <= seeker < @spots.size and @size(@households[seeker]) == 1
  claim has_settled(seeker, old self, self)

  // Whoever has a family stays in it.
  claim every person, household in old @households {
    if size_of(old @households, household) > 1 { @households[person] == household }
  }

  // Only neighbors are ever brought together.
  spec joined = old @household_for(seeker)
  claim @households[seeker] == joined
  claim every person, household in old @households {
    @households[person] == household
      or (are_neighbors(@spots[person], @spots[seeker]) and @households[person] == joined)
  }

  // Whoever gains a family had been left out.
  claim every person, household in old @households {
    (@households[person] == household
        and is_alone(@households, person) == is_alone(old @households, person))
      or (is_alone(old @households, person)
        and if person == seeker {
          old @leaves_out(seeker)
        } else {
          is_left_out(@spots, old @households, person, seeker)
        })
  }

  // No family but the seeker's forms, grows or shrinks.
  claim @size(joined) > (old self).size(joined) or identical(self, old self)
  claim is_only_family_changed(joined, old @households, @households)

  household = @household_for(seeker)
  if household == @households[seeker] { return }
  @households[seeker] = household
  gather(edit @households, household, @spots, @spots[seeker])
}

// If no neighbor has room, this is the seeker's own household.
fn Kinship.household_for(self, seeker: Int) -> Int {
  proved require 0 <= seeker < @spots.size and is_alone(@households, seeker)
  claim 0 <= result < @spots.size and size_of(@households, result) < largest_family
  claim if result == @households[seeker] {
    every person in 0..@spots.size { not @can_host(person, seeker) }
  } else {
    any person, theirs in @households {
      theirs == result and @is_best_host(person, seeker, @spots.size)
    }
  }

  spot = @spots[seeker]
  var host: Int? = none, nearest = 0
  for person, there in @spots {
    invariant if host is some(found) {
      found < person
        and @is_best_host(found, seeker, person)
        and nearest == @spots[found].squared_distance(spot)
    } else {
      every other in 0..person { not @can_host(other, seeker) }
    }

    if person == seeker { continue }
    if not (are_neighbors(there, spot) and has_room(@households, person)) { continue }
    if host is none or there.squared_distance(spot) < nearest {
      host = person
      nearest = there.squared_distance(spot)
    }
  }

  @households[host else seeker]
}

pub spec fn is_only_family_changed(household: Int, was: [Int], now: [Int]) -> Bool {
  every other: Int {
    other == household
      or size_of(now, other) == size_of(was, other)
      or size_of(now, other) < size_of(was, other) == 1
  }
}

// Moves the lone people near a spot into a household, for as long as it has room.
fn gather(edit households: List<Int>, household: Int, spots: [Spot], spot: Spot) {
  proved require spots.size == households.size and size_of(households, household) <= largest_family
  claim is_gathered(old households, households, household, spots, spot, spots.size)
  claim is_only_family_changed(household, old households, households)

  for person, there in spots {
    invariant is_gathered(old households, households, household, spots, spot, person)

    if not are_neighbors(there, spot) or not is_alone(households, person) { continue }
    prove every other in 0..spots.size {
      other == person or households[other] != households[person]
    }

    if size_of(households, household) < largest_family { households[person] = household }
  }
}

// What `gather` has done once it has looked at the first `done` people.
spec fn is_gathered(
  was: [Int],
  now: [Int],
  household: Int,
  spots: [Spot],
  spot: Spot,
  done: Int,
) -> Bool {
  now.size == was.size
    and now.size == spots.size
    and size_of(was, household) <= size_of(now, household) <= largest_family
    and every person in 0..now.size {
      is_invited = are_neighbors(spots[person], spot) and is_alone(was, person)
      if now[person] == household {
        was[person] == household or is_invited
      } else {
        now[person] == was[person]
          and size_of(now, now[person]) == size_of(was, was[person])
          and (person >= done or not is_invited or size_of(now, household) == largest_family)
      }
    }
}

pub data Family { key household: Int, members: List<Int> }

// Nobody belongs to two families.
pub spec fn are_separate(families: [Family]) -> Bool {
  every i, one in families {
    every j, other in families {
      i == j or every person in one.members { not other.members.has(person) }
    }
  }
}

// A family lists each person in its household once, and nobody else.
pub spec fn Kinship.is_family(self, family: Family) -> Bool {
  2 <= family.members.size == @size(family.household)
    and (every person in family.members { @households.get(person) == family.household })
    and every person, theirs in @households {
      if theirs == family.household { family.members.has(person) }
    }
}

// These are all the families that there are.
pub spec fn Kinship.has_families(self, families: [Family]) -> Bool {
  (every family in families { @is_family(family) }) and every person in 0..@households.size {
    is_alone(@households, person) or any family in families { family.members.has(person) }
  }
}

pub fn Kinship.families(self) -> List<Family> {
  claim are_separate(result)
  claim @has_families(result)
  claim every family in result { 2 <= family.members.size <= largest_family }

  var families = List<Family>()
  for household in 0..@households.size {
    invariant every family in families { family.household < household and @is_family(family) }

    invariant every person, theirs in @households {
      theirs >= household
        or is_alone(@households, person)
        or any family in families { family.members.has(person) }
    }

    members = @members(household)
    if members.size > 1 { families.push(Family { household, members }) }
  }

  families
}

pub fn Kinship.members(self, household: Int) -> List<Int> {
  claim result.size == size_of(@households, household)
  claim every person, theirs in @households {
    if theirs == household { result.has(person) }
  }

  claim every person in result {
    0 <= person < @households.size and @households[person] == household
  }

  var members = List<Int>()
  for person, theirs in @households {
    if theirs == household { members.push(person) }
  }

  members
}

pub type Side = left | right

// A person turns to the side where more of their family is. It's none for someone who's alone.
pub fn Kinship.side_to_face(self, person: Int) -> Side? {
  require 0 <= person < @spots.size
  claim (result is none) == every other in 0..@spots.size { not @are_kin(person, other) }
  claim (result is none) == is_alone(@households, person)
  claim (result == :left)
    == (@kin_on(:left, person, @spots.size) > @kin_on(:right, person, @spots.size))

  // Nobody turns their back on their whole family.
  claim if result is some(side) {
    any other in 0..@spots.size {
      @are_kin(person, other) and side_of(@spots[other], @spots[person]) == side
    }
  }

  var on_left = 0, on_right = 0
  for other, there in @spots {
    invariant on_left == @kin_on(:left, person, other)
      and on_right == @kin_on(:right, person, other)

    if not @are_kin(person, other) { continue }
    if there.x < @spots[person].x { on_left += 1 } else { on_right += 1 }
  }

  if on_left > on_right { :left } else if on_right > 0 { :right } else { none }
}

pub fn Kinship.are_kin(self, person: Int, other: Int) -> Bool {
  person != other and @households[person] == @households[other]
}

// How many relatives someone has on one side, of the first `among` people.
spec fn Kinship.kin_on(self, side: Side, person: Int, among: Int) -> Int {
  require 0 <= person < @spots.size and 0 <= among <= @spots.size

  range_list(0, among)
    .count(other => @are_kin(person, other) and side_of(@spots[other], @spots[person]) == side)
}

spec fn side_of(spot: Spot, from: Spot) -> Side {
  if spot.x < from.x { :left } else { :right }
}
