import test_tabs { css, wait }
import ./playing {
  card, census, color, dip, make_people, mud_shown, open_hamlet, open_page, paint_along,
  people_shown, point, press_in_list, stage, swing, touch,
}

with test_tabs

test "a muddy river runs below a pale, empty plain" {
  tab = open_page()
  expect color(tab, "#ground", 300, 400).b > 150 and color(tab, "#ground", 300, 780).b < 110
  expect census(tab) == "0 people, 0 families" and mud_shown(tab) == [0, 0, 0]
}

test "the README's first village is made as it says" {
  set_time_limit(120s)
  tab = open_page()
  tab.click("Flick for me")
  wait(5s)
  expect tab.texts(css("#mud")) == ["0 on the rope + 2,400 on the page = 2,400 grains dipped"]
  expect 20 <= people_shown(tab) <= 40
  press_in_list(tab, ["Feng family"])
  tab.click(css("[role=treeitem][aria-level='2'][aria-posinset='1']"))
  expect card(tab)[0].starts_with("Feng ") and tab.is_enabled("Rename") and tab.is_enabled("Move")
}

test "dipping loads the rope, and swinging it makes people" {
  tab = open_page()
  dip(tab)
  expect tab.texts(css("#mud")) == ["2,400 on the rope + 0 on the page = 2,400 grains dipped"]
  swing(tab)
  mud = mud_shown(tab)
  expect mud[1] > 0 and mud[0] + mud[1] == 2400 and mud[2] == 2400
  expect people_shown(tab) == 0
  wait(3s)
  expect people_shown(tab) >= 5
}

test "a pointer that has let go doesn't swing the rope" {
  tab = open_page()
  dip(tab)
  tab.pointer_up()
  swing(tab)
  expect mud_shown(tab) == [2400, 0, 2400]
}

test "after an interrupted touch, Nuwa floats up with her muddy rope" {
  tab = open_page()
  touch(tab, 500, 690)
  wait(1s)
  expect color(tab, "#life", 500, 290).a == 0
  tab.cancel_touch()
  wait(5s)

  // The breeze moves the muddy tip a little to either side.
  expect [494.0, 500.0, 506.0].any(x => color(tab, "#life", x, 290).r == 0x5b)
    and mud_shown(tab) == [2400, 0, 2400]
}

test "people are painted on the plain once they've stood up" {
  set_time_limit(120s)
  tab = open_page()
  expect paint_along(tab, 430) == 0
  make_people(tab)
  wait(2s)
  expect paint_along(tab, 430) > 0
}

test "the advice follows the mud from the river to the people" {
  tab = open_page()
  expect tab.is_visible("Drag Nuwa down, and dip her rope in this muddy river.")
  dip(tab)
  expect tab.is_visible("The rope is muddy. Drag Nuwa to and fro, and swing it hard!")
  point(tab, 300, 330)
  wait(300ms)
  expect tab.is_visible("Keep swinging, or pause to let the mud stand up.")
}

test "the keyboard can ask for a flick, and asking twice doesn't dip twice" {
  tab = open_page()
  tab.press_in("Flick for me", "enter")
  wait(2s)
  tab.press("enter")
  wait(3s)
  expect mud_shown(tab) == [0, 2400, 2400] and people_shown(tab) >= 12
  expect tab.is_focused("Flick for me")
  expect tab.is_visible("Point at anyone to meet them, or dip the rope again.")
}

test "sound is off at first, and people are still made with it on" {
  tab = open_page()
  expect tab.attribute("Sound", "aria-pressed") == "false"
  tab.click("Sound")
  make_people(tab)
  expect tab.attribute("Sound", "aria-pressed") == "true" and people_shown(tab) > 0
}

test "each shortcut that the story lists does what it says" {
  tab = open_page()
  tab.press("?")
  expect tab.has_text(css("dl.shortcuts"), "Flick for me")
  tab.click("Back to the river")
  tab.press("f")
  wait(2s)
  expect mud_shown(tab)[1] > 0
  tab.press("ctrl+z")
  expect mud_shown(tab) == [2400, 0, 2400]
  tab.press("ctrl+shift+z")
  expect mud_shown(tab)[1] > 0
  tab.press("right")
  expect tab.value("Roll the scroll") != "0"
  tab.press("left")
  expect tab.value("Roll the scroll") == "0"
}

test "the page and a card fit a phone" {
  tab = open_hamlet()
  tab.resize(360, 700)
  wait(300ms)
  point(tab, 370, 485)
  card = tab.bounding_box(css("aside"))
  expect card.x >= 0.0 and card.x + card.width <= 360.0
  expect not tab.overflows_horizontally(css("html")) and tab.bounding_box(stage).height > 450.0
}

test "on any screen, the buttons fit in one row, with Redo beside Undo" {
  set_time_limit(120s)
  tab = test_tabs.open_blank_tab()
  if each(false, true) { tab.add_touch_screen() }
  tab.visit("/")
  for width in [320, 360, 390, 740, 1000, 1280] {
    tab.resize(width, 700)
    (undo, redo) = (tab.bounding_box("Undo"), tab.bounding_box("Redo"))
    expect 0.0 <= redo.x - (undo.x + undo.width) < 8.0
    for box in tab.bounding_boxes(css(".tools button")) {
      expect box.x >= 0.0 and box.x + box.width <= F64(width) and box.width >= 30.0
      expect box.y == undo.y and box.height == undo.height
    }
  }
}

test "leaving the tab in the middle of a drag lets go of the rope" {
  tab = open_page()
  dip(tab)
  tab.hide()
  tab.show()
  swing(tab)
  expect mud_shown(tab) == [2400, 0, 2400]
}

test "the mud still adds up after random use" {
  set_time_limit(180s)
  tab = open_hamlet()
  tab.set_frame_rate(2)
  tab.run_random_steps(40)
  mud = mud_shown(tab)
  expect mud[0] + mud[1] == mud[2]
}

test "in any window, the river runs from one end of the stage to the other" {
  set_time_limit(120s)
  tab = open_page()
  for width in [360, 1280, 1920, 2560] {
    for height in [200, 330, 520, 900] {
      tab.resize(width, height)
      wait(200ms)
      box = tab.bounding_box(stage)
      expect box.height > 200.0 and box.width > min(F64(width) - 70.0, 5.9 * box.height)
      for x in [1.0, box.width - 2.0] {
        water = tab.color_at(css("#ground"), x, 0.98 * box.height)
        expect water.a == 255 and water.b < 110
      }
    }
  }
}
