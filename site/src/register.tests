import test_tabs { BrowserTab, css, role, wait }
import ./helpers { save_of }
import ./playing {
  card, census, names_listed, open_hamlet, open_page, open_with_people, point_at_person,
  press_in_list, stage,
}

with test_tabs

test "the register lists everyone once, and finds someone who's far down the scroll" {
  tab = open_hamlet()
  tab.click("6 people, 2 families")
  for title in ["On their own", "Jiang family", "Feng family"] {
    tab.click(css("[role=treeitem]", showing: title))
  }

  expect tab.texts(role(:treeitem)) == [
    "Feng family 3 people",
    "Feng An A stout elder, bowing",
    "Feng Bao A sturdy villager, sitting",
    "Feng Chun A child, sitting",
    "Jiang family 2 people",
    "Jiang En A sturdy villager, sitting",
    "Jiang Fei A sturdy villager, sitting",
    "On their own 1 person",
    "Dan A slender villager, sitting",
  ]
  tab.click(css("[role=treeitem]", showing: "Jiang Fei"))
  expect card(tab) == ["Jiang Fei"]

  // The scroll has rolled to put them in the middle.
  wait(200ms)
  box = tab.bounding_box(stage)
  expect tab.color_at(stage, box.width / 2.0, box.height * 485.0 / 800.0).a == 255
}

test "an empty register says what to do" {
  tab = open_page()
  tab.click("0 people, 0 families")
  expect tab.is_visible("Nobody lives here yet. Dip the rope and swing it.")
}

// The list has these Fengs and no others, and each is on the card at their place.
fn expect_fengs(tab: BrowserTab, places: [(F64, F64)], names: [Text]) {
  expect names_listed(tab, "Feng family") == names
  for i, (x, y) in places {
    point_at_person(tab, x, y)
    expect card(tab) == [names[i]]
  }
}

test "relatives who would share a name take the next ones, the oldest first, and keep them" {
  set_time_limit(120s)
  places = List.filled_by(41, i => (100 + 100 * i, 400)) + [(100, 460)]
  tab = open_with_people(places)
  expect census(tab) == "42 people, 1 family"
  expect_fengs(tab, [(100, 400), (100, 460)], ["Feng An", "Feng Bao"])
  point_at_person(tab, 200, 400)
  expect card(tab) == ["Bao"]

  tab.store(:local, "scroll", save_of(helpers.scroll_at(places + [(150, 430)])))
  if each(false, true) { tab.reload() }
  wait(300ms)
  expect_fengs(
    tab,
    [(100, 400), (200, 400), (100, 460), (150, 430)],
    ["Feng An", "Feng Chun", "Feng Bao", "Feng Dan"],
  )
}

test "the eighty-first family has the first surname again, and a number" {
  set_time_limit(120s)
  tab = open_with_people(List.filled_by(162, i => {
    couple = i / 2
    (100 + 200 * (couple % 21) + 50 * (i % 2), 300 + 100 * (couple / 21))
  }))

  expect census(tab) == "162 people, 81 families"
  press_in_list(tab, ["Feng family no. 2"])
  rows = tab.texts(role(:treeitem))
  expect rows[rows.size - 4..] == [
    "Shao family 2 people",
    "Feng family no. 2 2 people",
    "Feng Xiu A sturdy villager, sitting",
    "Feng Ying A sturdy villager, sitting",
  ]
  tab.click(css("[role=treeitem]", showing: "Feng Ying"))
  expect card(tab) == ["Feng Ying"] and tab.is_visible("One of 2 in the Feng family no. 2")
}
