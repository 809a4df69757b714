import test_tabs { BrowserTab, css, role, wait }
import ./helpers { save_of }
import ./playing { census, open_hamlet, open_page, open_with_people, point_at_person, stage }

with test_tabs

test "the register lists everyone once, and finds someone who's far down the scroll" {
  tab = open_hamlet()
  tab.click("6 people, 2 families")
  for title in ["On their own", "Jiang family", "Feng family"] {
    tab.click(css("[role=treeitem]", showing: title))
  }

  expect tab.texts(role(:treeitem)) == [
    "Feng family 3 people",
    "Feng An A stout elder, bowing",
    "Feng Bao A sturdy villager, sitting",
    "Feng Chun A child, sitting",
    "Jiang family 2 people",
    "Jiang En A sturdy villager, sitting",
    "Jiang Fei A sturdy villager, sitting",
    "On their own 1 person",
    "Dan A slender villager, sitting",
  ]
  tab.click(css("[role=treeitem]", showing: "Jiang Fei"))
  expect tab.texts(css("aside h2")) == ["Jiang Fei"]

  // The scroll has rolled to put them in the middle.
  wait(200ms)
  box = tab.bounding_box(stage)
  expect tab.color_at(stage, box.width / 2.0, box.height * 485.0 / 800.0).a == 255
}

test "an empty register says what to do" {
  tab = open_page()
  tab.click("0 people, 0 families")
  expect tab.is_visible("Nobody lives here yet. Dip the rope and swing it.")
}

// The names that the register gives a family's people, each of which has to be on their card too.
fn names_in(tab: BrowserTab, title: Str, places: [(Int, Int)]) -> List<Text> {
  tab.click(css("#census"))
  tab.click(css("[role=treeitem]", showing: title))
  names = tab.texts(role(:treeitem))
    .filter_map(row => row.strip_suffix(" A sturdy villager, sitting").map(name => Text(name)))
  tab.click("Close")
  for i, (x, y) in places {
    point_at_person(tab, F64(x), F64(y))
    expect tab.texts(css("aside h2")) == [names[i]]
  }

  names
}

test "relatives who would share a name take the next ones, the oldest first, and keep them" {
  set_time_limit(120s)
  places = List.filled_by(41, i => (100 + 100 * i, 400)) + [(100, 460)]
  tab = open_with_people(places)
  expect census(tab) == "42 people, 1 family"
  expect names_in(tab, "Feng family", [(100, 400), (100, 460)]) == ["Feng An", "Feng Bao"]
  point_at_person(tab, 200, 400)
  expect tab.texts(css("aside h2")) == ["Bao"]

  tab.store(:local, "scroll", save_of(helpers.scroll_at(places + [(150, 430)])))
  if each(false, true) { tab.reload() }
  wait(300ms)
  expect names_in(tab, "Feng family", [(100, 400), (200, 400), (100, 460), (150, 430)])
    == ["Feng An", "Feng Chun", "Feng Bao", "Feng Dan"]
}
