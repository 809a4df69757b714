import ./helpers { drop_at, scroll_of }

fn people_along(xs: [Int]) -> List<Person> {
  xs.map(x => scroll_of([drop_at(x, 300, 50)]).people[0])
}

fn village_along(xs: [Int]) -> Village {
  var village = Village()
  village.catch_up(people_along(xs))
  village
}

test "neighbors turn toward one another" {
  expect village_along([300, 250]).villagers.map(it => it.side) == [:left, :right]
  expect village_along([100, 140, 180, 220]).villagers.map(it => it.side)
    == [:right, :right, :left, :left]
}

test "only those with neighbors have a family" {
  village = village_along([100, 900, 150])
  expect village.villagers.map(it => it.clan?.number) == [some(0), none, some(0)]
  expect village.family_of(1) is none and village.family_of(2)?.household == 0
}

test "families are named in the order that they form" {
  village = village_along([100, 900, 950, 150])
  expect village.families.map(family => village.clan_of(family).title())
    == ["Jiang family", "Feng family"]
}

test "people stand on their splash, or step aside if it's taken" {
  [first, second] = village_along([300, 300]).villagers else panic("there should be two")
  expect first.spot == Spot { x: 300, y: 300 }
  expect not second.spot.is_within(35, first.spot) and second.spot.is_within(40, first.spot)
}

test "a family of three builds one cottage, clear of its people, and keeps it as it grows" {
  expect village_along([100, 150]).homes.is_empty()
  (three, four) = (village_along([100, 150, 200]), village_along([100, 150, 200, 250]))
  expect three.villagers.all(it => not it.spot.is_within(57, three.homes[0].spot))
  expect four.homes == [Home { ..three.homes[0], size: 4 }]
}

type Along = Int where 0 <= it <= 600

test "a village is the same whether people came one by one or all at once" (places: List<Along>) {
  people = people_along(places.map(x => Int(x)))
  var village = Village()
  for count in 0..=people.size { village.catch_up(people[..count]) }

  expect village == village_along(places.map(x => Int(x)))
}
