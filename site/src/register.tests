import test_tabs { css, role, wait }
import ./playing { open_hamlet, open_page }

with test_tabs

test "the register lists everyone once, and finds someone who's far down the scroll" {
  tab = open_hamlet()
  tab.click("6 people, 2 families")
  for title in ["On their own", "Jiang family", "Feng family"] {
    tab.click(css("[role=treeitem]", showing: title))
  }

  expect tab.texts(role(:treeitem)) == [
    "Feng family 3 people",
    "Feng An A stout elder, bowing",
    "Feng Bao A sturdy villager, sitting",
    "Feng Chun A child, sitting",
    "Jiang family 2 people",
    "Jiang En A sturdy villager, sitting",
    "Jiang Fei A sturdy villager, sitting",
    "On their own 1 person",
    "Dan A slender villager, sitting",
  ]
  tab.click(css("[role=treeitem]", showing: "Jiang Fei"))
  expect tab.texts(css("aside h2")) == ["Jiang Fei"]

  // The scroll has rolled to put them in the middle.
  wait(200ms)
  box = tab.bounding_box(playing.stage)
  expect tab.color_at(playing.stage, box.width / 2.0, box.height * 485.0 / 800.0).a == 255
}

test "an empty register says what to do" {
  tab = open_page()
  tab.click("0 people, 0 families")
  expect tab.is_visible("Nobody lives here yet. Dip the rope and swing it.")
}
