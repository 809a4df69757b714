import random
import ./helpers { drop_at, scroll_of }
import ./introduction { introduce }

fn people_at(places: [(Int, Int)]) -> List<Person> {
  places.map(((x, y)) => scroll_of([drop_at(x, y, 50)]).people[0])
}

fn village_of(people: [Person]) -> Village {
  var village = Village()
  village.catch_up(people)
  village
}

fn village_at(places: [(Int, Int)]) -> Village { village_of(people_at(places)) }

fn village_along(xs: [Int]) -> Village { village_at(xs.map(x => (x, 300))) }

test "neighbors turn toward one another" {
  expect village_along([300, 250]).villagers.map(it => it.side) == [:left, :right]
  expect village_along([100, 140, 180, 220]).villagers.map(it => it.side)
    == [:right, :right, :left, :left]
}

test "relatives above and below count by their side, and one straight above as on the right" {
  expect village_at([(300, 400), (290, 340), (295, 460), (360, 400)]).villagers.map(it => it.side)
    == [:left, :right, :right, :left]
  expect village_at([(300, 400), (300, 340)]).villagers.map(it => it.side) == [:right, :right]
}

test "only those with neighbors have a family" {
  village = village_along([100, 900, 150])
  expect village.villagers.map(it => it.clan?.number) == [some(0), none, some(0)]
  expect village.family_of(1) is none and village.family_of(2)?.household == 0
}

test "families are named in the order that they form" {
  village = village_along([100, 900, 950, 150])
  expect village.families.map(family => village.clan_of(family).title())
    == ["Jiang family", "Feng family"]
}

test "someone who was alone takes the name and color of the family that brings them in" {
  people = people_at([(300, 300), (300, 440), (300, 480), (900, 300), (900, 350), (290, 375)])
  var village = Village()
  village.catch_up(people[..5])
  expect village.villagers[0].name() == "An"
  village.catch_up(people)
  expect village.villagers[0].name() == "Feng An"
  expect village.villagers.map(it => clan.dye_of(it.clan))
    == ["#c4452f", "#c4452f", "#c4452f", "#37729e", "#37729e", "#c4452f"]
}

test "people stand on their splash, or step aside if it's taken" {
  [first, second] = village_along([300, 300]).villagers else panic("there should be two")
  expect first.spot == Spot { x: 300, y: 300 }
  expect not second.spot.is_within(35, first.spot) and second.spot.is_within(40, first.spot)
}

test "a family of three builds one cottage, clear of its people, and keeps it as it grows" {
  expect village_along([100, 150]).homes.is_empty()
  (three, four) = (village_along([100, 150, 200]), village_along([100, 150, 200, 250]))
  expect three.villagers.all(it => not it.spot.is_within(57, three.homes[0].spot))
  expect four.homes == [Home { ..three.homes[0], size: 4 }]
}

data Place { x: Int where 0 <= it <= 600, y: Int where 0 <= it <= 800 }

test "a village is the same whether people came one by one or all at once" (drawn: List<Place>) {
  is_level = each(true, false)
  places = drawn.map(it => (Int(it.x), if is_level { 300 } else { Int(it.y) }))
  people = people_at(places)
  var village = Village()
  for count in 0..=people.size { village.catch_up(people[..count]) }

  expect village == village_at(places)
}

test "wherever their splash fell, nobody stands on the mountains or in the river" (
  drawn: List<Place>,
) {
  village = village_at(drawn.map(it => (Int(it.x), Int(it.y))))
  expect village.villagers.all(it => 230 <= it.spot.y < 716 and it.spot.x >= 30)
}

// Enough people to go through the names three times. They're on a grid, so that there are ties.
fn scattered(seed: u8) -> List<Person> {
  var rng = random.new(seed)
  people_at(List.filled_by(130, _ => (40 + 40 * rng.below(30), 280 + 40 * rng.below(10))))
}

// What each person's card calls them.
fn names_of(village: Village, people: [Person]) -> List<Text> {
  List.filled_by(village.villagers.size, number => introduce(village, number, people[number]).name)
}

const name_list = """
  An Bao Chun Dan En Fei Guang Hua Jing Kang Lan Mei Ning Ping Qing Rong Shan Ting Wen Xin Yun Zhen
  Bo Cong Dai Fen Hai Jun Kai Lian Ming Nian Pei Quan Rui Shu Tong Xiu Ying Zhi Hong
  """

test "wherever people stand, they're named as in a plain model, and no relatives share a name" (
  seed: u8,
) {
  set_time_limit(120s)
  (people, list) = (scattered(seed), name_list.words().list())
  var village = Village(), modeled = List<Text>()
  for newcomer in 0..people.size {
    village.catch_up(people[..newcomer + 1])
    modeled.push(list[newcomer % 41])
    if village.family_of(newcomer) is some(family) {
      surname = village.clan_of(family).surname()
      for joiner in family.members.sorted().filter(it => not modeled[it].has(' ')) {
        var at = joiner
        while family.members.any(it => modeled[it] == "{surname} {list[at % 41]}") { at += 1 }

        modeled[joiner] = "{surname} {list[at % 41]}"
      }
    }
  }

  names = names_of(village, people)
  for family in village.families {
    expect Set.of(family.members.map(it => names[it])).size == family.members.size
  }

  expect names == modeled and names_of(village_of(people), people) == names
}

test "after the last name in the list comes the first" {
  strangers = List.filled_by(80, i => (300 + 100 * (i / 2), 400 + 200 * (i % 2)))
  people = people_at(strangers[..40] + [(100, 400)] + strangers[40..] + [(100, 460)])
  names = names_of(village_of(people), people)
  expect names[40] == "Feng Hong" and names[81] == "Feng An"
}

const dye_list = "#c4452f #37729e #dba336 #3f8f72 #8c4f80 #dd7f3e #6fa9b0 #d98088 #7f913f"

test "wherever a family forms, it takes the color that's worn farthest off, and keeps it" (
  seed: u8,
) {
  set_time_limit(120s)
  people = scattered(seed)
  var village = Village()
  for newcomer in 0..people.size {
    elders = copy village.villagers
    village.catch_up(people[..newcomer + 1])
    for number, was in elders {
      expect was.clan is none or village.villagers[number].clan == was.clan
    }

    family = village.family_of(newcomer) else continue
    if family.members.any(it => it < newcomer and elders[it].clan is not none) { continue }

    // Walk outward from the newcomer, and cross off each color that's met, until none would be
    // left.
    spot = village.villagers[newcomer].spot
    var left = dye_list.words().map(word => Text(word))
    for reach in elders.map(it => it.spot.squared_distance(spot)).sorted() {
      met = elders
        .filter(it => it.spot.squared_distance(spot) == reach)
        .map(it => clan.dye_of(it.clan))
      if left.all(dye => met.has(dye)) { break }
      left.retain(dye => not met.has(dye))
    }

    for member in family.members {
      expect clan.dye_of(village.villagers[member].clan) == left[0]
    }
  }

  expect village.families.size > 9 and village == village_of(people)
}

// A save has only splashes, so a change to these answers would rearrange the scrolls that are
// saved.
test "the same splashes always give the same places, families and surnames" {
  village = village_at(List.filled_by(50, i => (100 + i * 373 % 700, 300 + i * i * 59 % 350)))
  listed = village.families.map(family => {
    spots = family.members.map(it => village.villagers[it].spot).map(it => "{it.x},{it.y}")
    "{village.clan_of(family).surname()}: {spots.join(" ")}"
  })

  expect listed == [
    "Li: 473,359 422,314 464,319",
    "Feng: 146,536 192,544 135,572 187,599 111,526 163,631 220,582",
    "Wang: 519,481 507,522 560,450 482,485 564,487 451,462",
    "Jiang: 565,375 611,391 652,334",
    "Liu: 238,324 233,419 279,361 228,464 274,446",
    "Yao: 284,576 330,600 371,611 417,569 329,562 458,544",
    "Zhang: 657,529 606,506 601,571",
    "Ji: 703,439 749,471 647,439 682,408 807,463",
    "Chen: 376,396 325,425 375,438 412,424",
    "Yang: 795,625 790,550 761,579",
  ]
}

// Halfway up their figure, which is a third lower if they're sitting.
fn middle_of(villager: Villager) -> Vector {
  share = if villager.figure.pose == :sitting { 0.66 } else { 1.0 }
  villager.feet() - xy(0.0, share * villager.figure.height / 2.0)
}

test "on a full scroll, everyone's middle finds them, unless it's someone else's too" {
  set_time_limit(120s)
  var world = helpers.world_after(each(40, 0))

  // The rest of the flicks are all in one view, as wide as a desk's screen or a phone's.
  if world.scroll.people.is_empty() { world.show(world.shown.resized(each(1400.0, 460.0), 800.0)) }
  while world.can_flick() {
    world.flick()
    _ = world.advance(6.0)
  }

  villagers = world.village.villagers
  expect villagers.size > 1000
  for villager in villagers {
    found = world.village.person_at(middle_of(villager)) else panic("someone should be there")
    expect (middle_of(villagers[found]) - middle_of(villager)).length() < 0.001
  }
}

test "someone who stands clear can be hit from 12 units beyond their body, and no farther" {
  (mud, reach) = each((24, 20.4), (100, 24.9), (200, 27.8))
  village = village_of(scroll_of([drop_at(300, 400, mud)]).people)
  for turn in 0..8 {
    at = [reach - 0.2, reach + 0.2].map(
      it => middle_of(village.villagers[0]) + Vector.polar(it, F64(turn))
    )
    expect at.map(it => village.person_at(it)) == [some(0), none]
  }
}
