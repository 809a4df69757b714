import ./helpers { drop_at, scroll_of }

fn people_at(places: [(Int, Int)]) -> List<Person> {
  places.map(((x, y)) => scroll_of([drop_at(x, y, 50)]).people[0])
}

fn village_at(places: [(Int, Int)]) -> Village {
  var village = Village()
  village.catch_up(people_at(places))
  village
}

fn village_along(xs: [Int]) -> Village { village_at(xs.map(x => (x, 300))) }

test "neighbors turn toward one another" {
  expect village_along([300, 250]).villagers.map(it => it.side) == [:left, :right]
  expect village_along([100, 140, 180, 220]).villagers.map(it => it.side)
    == [:right, :right, :left, :left]
}

test "relatives above and below count by their side, and one straight above as on the right" {
  expect village_at([(300, 400), (290, 340), (295, 460), (360, 400)]).villagers.map(it => it.side)
    == [:left, :right, :right, :left]
  expect village_at([(300, 400), (300, 340)]).villagers.map(it => it.side) == [:right, :right]
}

test "only those with neighbors have a family" {
  village = village_along([100, 900, 150])
  expect village.villagers.map(it => it.clan?.number) == [some(0), none, some(0)]
  expect village.family_of(1) is none and village.family_of(2)?.household == 0
}

test "families are named in the order that they form" {
  village = village_along([100, 900, 950, 150])
  expect village.families.map(family => village.clan_of(family).title())
    == ["Jiang family", "Feng family"]
}

test "someone who was alone takes the name and color of the family that brings them in" {
  people = people_at([(300, 300), (300, 440), (300, 480), (900, 300), (900, 350), (290, 375)])
  var village = Village()
  village.catch_up(people[..5])
  expect clan.name_of(0, village.villagers[0].clan) == "An"
  village.catch_up(people)
  expect clan.name_of(0, village.villagers[0].clan) == "Feng An"
  expect village.villagers.map(it => clan.dye_of(it.clan))
    == ["#c4452f", "#c4452f", "#c4452f", "#37729e", "#37729e", "#c4452f"]
}

test "people stand on their splash, or step aside if it's taken" {
  [first, second] = village_along([300, 300]).villagers else panic("there should be two")
  expect first.spot == Spot { x: 300, y: 300 }
  expect not second.spot.is_within(35, first.spot) and second.spot.is_within(40, first.spot)
}

test "a family of three builds one cottage, clear of its people, and keeps it as it grows" {
  expect village_along([100, 150]).homes.is_empty()
  (three, four) = (village_along([100, 150, 200]), village_along([100, 150, 200, 250]))
  expect three.villagers.all(it => not it.spot.is_within(57, three.homes[0].spot))
  expect four.homes == [Home { ..three.homes[0], size: 4 }]
}

data Place { x: Int where 0 <= it <= 600, y: Int where 0 <= it <= 800 }

test "a village is the same whether people came one by one or all at once" (drawn: List<Place>) {
  is_level = each(true, false)
  places = drawn.map(it => (Int(it.x), if is_level { 300 } else { Int(it.y) }))
  people = people_at(places)
  var village = Village()
  for count in 0..=people.size { village.catch_up(people[..count]) }

  expect village == village_at(places)
}

test "wherever their splash fell, nobody stands on the mountains or in the river" (
  drawn: List<Place>,
) {
  village = village_at(drawn.map(it => (Int(it.x), Int(it.y))))
  expect village.villagers.all(it => 230 <= it.spot.y < 716 and it.spot.x >= 30)
}
