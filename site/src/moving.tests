// Moving someone, as a player meets it.
import test_tabs { BoundingBox, BrowserTab, css, wait }
import ./helpers { drop_at, save_of }
import ./playing {
  card, census, click_at, click_person, color, dip, line, met_at, mud_shown, open_couples,
  open_hamlet, open_page, open_with_people, people_shown, phone, pick_up, point, points_on,
  press_in_list, rows_listed, save_a_newcomer, scale_of, slide, stage, tap_at, tap_person, touch,
  wash_away,
}

with test_tabs

// A cottage's thatch has less blue in it than the bare plain. It's built above the eldest.
fn has_cottage_above(tab: BrowserTab, x: F64, y: F64) -> Bool {
  wait(1s)
  color(tab, "#ground", x + 2.0, y - 76.0).b < 160
}

fn expect_bao_with_the_jiangs(tab: BrowserTab) {
  expect census(tab) == "4 people, 1 family" and mud_shown(tab) == [100, 400, 500]
  expect met_at(tab, 1000, 400) == "Jiang Bao in blue" and met_at(tab, 300, 400) == "An in hemp"
  expect met_at(tab, 350, 400) == "nobody" and has_cottage_above(tab, 1000, 400)
}

test "Bao is moved to the Jiangs, which can be undone and redone, and a second window follows" {
  set_time_limit(180s)
  (tab, second) = (open_couples(), open_page())
  pick_up(tab, 350, 400)
  point(tab, 1000, 400)
  expect line(tab) == "Feng Bao would join the Jiang family." and card(tab).is_empty()
  click_at(tab, 1000, 400)
  expect card(tab) == ["Jiang Bao"] and not tab.is_visible("Cancel")
  for it in [tab, second] { expect_bao_with_the_jiangs(it) }

  tab.click("Undo")
  for it in [tab, second] {
    expect met_at(it, 350, 400) == "Feng Bao in red" and met_at(it, 1000, 400) == "nobody"
    expect census(it) == "4 people, 2 families" and not has_cottage_above(it, 1000, 400)
  }

  tab.click("Redo")
  for it in [tab, second] { expect_bao_with_the_jiangs(it) }
}

test "after a move and a newcomer, a reload has the same families, places and colors" {
  set_time_limit(120s)
  tab = open_couples()
  pick_up(tab, 350, 400)
  click_at(tab, 1000, 400)
  save_a_newcomer(tab, 300, 460)
  tab.reload()

  expect met_at(tab, 300, 400) == "Yao An in red" and met_at(tab, 300, 460) == "Yao En in red"
  expect met_at(tab, 1000, 400) == "Jiang Bao in blue"
  rows = rows_listed(tab, ["Yao family", "Jiang family"])
  expect rows.map(row => row.replace(" A sturdy villager, sitting", "")) == [
    "Jiang family 3 people", "Jiang Bao", "Jiang Chun", "Jiang Dan",
    "Yao family 2 people", "Yao An", "Yao En",
  ]
}

test "the scroll rolls in all the usual ways during a move, and the strip follows it" {
  set_time_limit(180s)
  tab = open_with_people(List.filled_by(8, i => (300 + 50 * i, 500)))
  pick_up(tab, 300, 500)
  for _ in 0..2 { tab.press("right") }

  expect tab.value("Roll the scroll") != "0"
  tab.type("Roll the scroll", "0")
  point(tab, 500, 560)
  expect line(tab) == "Feng An would stay in the Feng family."
  tab.scroll_by(stage, 0, 2500.0 * scale_of(tab))
  wait(200ms)
  expect line(tab) == "Feng An would be alone."
  click_at(tab, 500, 500)
  expect met_at(tab, 500, 500) == "An in hemp" and census(tab) == "8 people, 1 family"

  strip = tab.bounding_box(css("#overview"))
  marks = [300.0, 3000.0].map(x => {
    tab.color_at(css("#overview"), strip.width * x / 4800.0, strip.height * 500.0 / 800.0)
  })

  expect marks[0].a == 0 and marks[1].r == 0xb3
}

test "the line names a new partner, and a name that was taken is still theirs after a reload" {
  set_time_limit(120s)
  tab = open_with_people(List.filled_by(41, i => (100 + 100 * i, 400)) + [(100, 460)])
  pick_up(tab, 100, 460)
  point(tab, 200, 460)
  expect line(tab) == "Feng Bao would start a family with Bao."
  click_at(tab, 200, 460)
  expect met_at(tab, 200, 400) == "Jiang Bao in red"
    and met_at(tab, 200, 460) == "Jiang Chun in red"

  pick_up(tab, 200, 460)
  click_at(tab, 1000, 600)
  tab.reload()
  expect met_at(tab, 1000, 600) == "Chun in hemp" and census(tab) == "42 people, 0 families"
}

test "someone can be set down in the river, under the line, or on someone else" {
  set_time_limit(120s)
  tab = open_with_people([(600, 560), (650, 570), (550, 570)])
  pick_up(tab, 550, 570)
  click_at(tab, 1000, 780)
  expect met_at(tab, 1000, 668) == "Chun in hemp" and not has_cottage_above(tab, 600, 560)
  pick_up(tab, 1000, 668)
  click_at(tab, 600, 560)
  expect card(tab) == ["Feng Chun"] and met_at(tab, 600, 560) == "Feng An in red"
  expect has_cottage_above(tab, 600, 560) and mud_shown(tab) == [100, 300, 400]
}

test "a drag doesn't call Nuwa during a move, and one that ends off the paper sets nobody down" {
  tab = open_couples()
  pick_up(tab, 350, 400)
  point(tab, 700, 500)
  tab.pointer_down()
  point(tab, 700, 690)
  wait(1s)
  point(tab, 700, 830)
  tab.pointer_up()
  expect mud_shown(tab) == [100, 400, 500] and tab.is_disabled("Undo")
  expect line(tab) == "Click or touch the paper to set Feng Bao down."
}

test "Escape or Cancel calls a move off with nothing changed, and brings back the card" {
  tab = open_couples()
  save = tab.stored(:local, "scroll")
  pick_up(tab, 350, 400)
  point(tab, 1000, 400)
  if each(true, false) { tab.press("escape") } else { tab.click("Cancel") }
  expect card(tab) == ["Feng Bao"] and not tab.is_visible("Cancel")
  click_at(tab, 600, 300)
  expect tab.stored(:local, "scroll") == save and tab.is_disabled("Undo")
}

test "once the scroll has been rolled, even back again, calling a move off brings back no card" {
  tab = open_couples()
  pick_up(tab, 350, 400)
  for key in ["right", "left"] { tab.press(key) }

  point(tab, 600, 600)
  expect line(tab) == "Feng Bao would be alone."
  tab.press("escape")
  expect not tab.is_visible("Cancel") and card(tab).is_empty()
  expect census(tab) == "4 people, 2 families" and tab.is_disabled("Undo")
}

test "the right button sets nobody down" {
  tab = open_couples()
  pick_up(tab, 350, 400)
  point(tab, 600, 600)
  tab.right_click(stage)
  expect tab.is_visible("Cancel")
  expect census(tab) == "4 people, 2 families" and tab.is_disabled("Undo")
}

test "the keys for Undo and Redo leave a move on while those are disabled" {
  tab = open_couples()
  pick_up(tab, 350, 400)
  expect tab.is_disabled("Undo") and tab.is_disabled("Redo")
  for key in ["ctrl+z", "ctrl+shift+z"] { tab.press(key) }

  expect tab.is_visible("Cancel")
  click_at(tab, 1000, 400)
  expect card(tab) == ["Jiang Bao"]
}

type Interruption = flick | undo | redo | new_scroll | other_tab

test "a flick, Undo, Redo, a new scroll or a move in another window calls a move off" {
  set_time_limit(300s)
  tab = open_couples()
  for y in [500.0, 600.0] {
    pick_up(tab, 300, y - 100.0)
    click_at(tab, 300, y)
  }

  tab.click("Undo")
  pick_up(tab, 350, 400)
  expect tab.is_visible("Cancel")
  match Interruption.all[each(0..5)] {
    :flick => tab.press("f")
    :undo => tab.click("Undo")
    :redo => tab.click("Redo")
    :new_scroll => wash_away(tab)
    :other_tab => {
      second = open_page()
      pick_up(second, 950, 400)
      click_at(second, 900, 600)
      wait(200ms)
      expect not tab.is_visible("Cancel") and met_at(tab, 900, 600) == "Dan in hemp"
    }
  }

  expect not tab.is_visible("Cancel")
  save = tab.stored(:local, "scroll")
  click_at(tab, 600, 300)
  expect tab.stored(:local, "scroll") == save and card(tab).is_empty()
}

test "mud that leaves a rope that's still swinging calls a move off" {
  tab = open_couples()
  dip(tab)
  point(tab, 100, 200)
  tab.pointer_up()
  pick_up(tab, 350, 400)
  expect tab.is_visible("Cancel") and mud_shown(tab)[1] == 400
  wait(500ms)
  expect not tab.is_visible("Cancel") and mud_shown(tab)[1] > 400
}

test "Move is disabled while Nuwa flicks, and until the mud has stood up" {
  set_time_limit(120s)
  tab = open_couples()
  tab.press("f")
  click_person(tab, 350, 400)
  for _ in 0..4 {
    expect tab.is_disabled("Move") and people_shown(tab) == 4
    wait(800ms)
  }

  wait(2s)
  expect tab.is_enabled("Move") and people_shown(tab) > 4
}

test "a move ends Redo" {
  tab = open_couples()
  pick_up(tab, 350, 400)
  click_at(tab, 1000, 400)
  tab.click("Undo")
  pick_up(tab, 350, 400)
  expect tab.is_enabled("Redo")
  click_at(tab, 600, 600)
  expect tab.is_disabled("Redo")
}

// Whether a faint red robe shows at a spot.
fn has_copy_at(tab: BrowserTab, x: F64, y: F64) -> Bool {
  wait(200ms)
  points_on(0, -10).any(((dx, dy)) => {
    it = color(tab, "#life", x + F64(dx), y + F64(dy))

    // Faint red over the halo is halfway to white.
    it.a > 200 and it.r > 200 and 130 < it.g < 165 and 110 < it.b < 150
  })
}

test "a faint copy shows where they'd stand, even once they're out of view" {
  set_time_limit(120s)
  tab = open_couples()
  pick_up(tab, 350, 400)
  point(tab, 600, 600)
  expect has_copy_at(tab, 600, 600)
  point(tab, 500, 780)
  expect has_copy_at(tab, 500, 668) and not has_copy_at(tab, 600, 600)
  tab.scroll_by(stage, 0, 2000.0 * scale_of(tab))
  point(tab, 500, 780)
  expect has_copy_at(tab, 500, 668)
  tab.press("escape")
  expect not has_copy_at(tab, 500, 668)
}

test "picking someone from the list of families rolls to them, and the move goes on" {
  tab = open_hamlet()
  pick_up(tab, 800, 600)
  press_in_list(tab, ["Jiang family", "Jiang Fei"])
  middle = tab.bounding_box(stage).width / scale_of(tab) / 2.0
  click_at(tab, middle + 50.0, 500)
  expect card(tab) == ["Jiang Dan"]
}

test "a double click on Move sets nobody down" {
  tab = open_couples()
  click_person(tab, 350, 400)
  tab.double_click("Move")
  expect tab.is_visible("Cancel") and tab.is_disabled("Undo")
}

test "on a phone, two fingers roll during a move, and one aims and sets them down" {
  set_time_limit(120s)
  tab = open_with_people([(100, 400), (150, 400), (500, 400), (550, 400)], touch_screen: (360, 700))
  tap_person(tab, 150, 400)
  tab.tap("Move")

  for finger in [1, 2] { touch(tab, 400, 200.0 * F64(finger), finger: finger) }

  for finger in [1, 2] { slide(tab, 100, 200.0 * F64(finger), finger: finger) }

  for finger in [1, 2] { tab.finger_up(finger: finger) }

  touch(tab, 100, 690)
  tab.cancel_touch()
  expect tab.is_visible("Cancel") and tab.is_disabled("Undo")

  touch(tab, 100, 690)
  expect has_copy_at(tab, 100, 668) and tab.is_visible("Feng Bao would be alone.")
  slide(tab, 300, 400)
  expect has_copy_at(tab, 300, 400) and tab.is_visible("Feng Bao would join the Jiang family.")
  tab.finger_up(finger: 1)
  expect card(tab) == ["Jiang Bao"] and mud_shown(tab) == [100, 400, 500]
}

test "a second finger that comes late takes away the aim, and neither sets them down" {
  tab = open_couples(touch_screen: phone)
  tap_person(tab, 300, 400)
  tab.tap("Move")
  wait(1s)
  touch(tab, 150, 600)
  wait(500ms)
  expect line(tab) == "Feng An would be alone."
  touch(tab, 250, 600, finger: 2)
  expect line(tab) == "Click or touch the paper to set Feng An down."
  for finger in [1, 2] { tab.finger_up(finger: finger) }

  expect tab.is_visible("Cancel") and tab.is_disabled("Undo")
  tap_at(tab, 150, 600)
  expect card(tab) == ["An"] and census(tab) == "4 people, 1 family"
}

test "on a small phone, a tap doesn't go on to press the button that appears under it" {
  tab = open_with_people([(100, 400)], touch_screen: (360, 520))
  tap_person(tab, 100, 400)
  (button, paper) = (tab.bounding_box("Move"), tab.bounding_box(stage))
  tab.tap("Move")
  (x, y) = (button.x + button.width / 2.0 - paper.x, button.y + button.height / 2.0 - paper.y)
  expect y / scale_of(tab) < 440.0  // So their card is at the bottom again.
  wait(1s)
  tab.finger_down(stage, x, y)
  tab.finger_up()
  wait(500ms)
  expect card(tab) == ["An"] and tab.is_enabled("Undo")
}

// Taps a point of the window, whatever is there.
fn tap_window(tab: BrowserTab, x: F64, y: F64) {
  tab.finger_down(css("body"), x, y)
  tab.finger_up()
}

fn middle_of(box: BoundingBox) -> (F64, F64) { (box.x + box.width / 2.0, box.y + box.height / 2.0) }

test "a double tap on Move sets nobody down, and a later tap there does" {
  tab = open_couples(touch_screen: phone)
  tap_person(tab, 300, 400)
  (x, y) = middle_of(tab.bounding_box("Move"))
  tap_window(tab, x, y)
  wait(100ms)
  tap_window(tab, x, y)
  expect tab.is_visible("Cancel") and tab.is_disabled("Undo")
  expect census(tab) == "4 people, 2 families"
  wait(1s)
  tap_window(tab, x, y)
  expect card(tab) == ["An"] and census(tab) == "4 people, 1 family"
}

// The card is at the bottom for the first person, and at the top for the second, where Cancel
// appears over part of Move.
test "whatever appears under Move, pressing it twice is the same as pressing it once" {
  set_time_limit(300s)
  feet = each(400, 600)
  tab = open_with_people([(300, feet), (350, feet)], touch_screen: (360, each(800, 520)))
  tap_person(tab, 300, F64(feet))
  button = tab.bounding_box("Move")
  for (share, apart, slip) in [(0.1, 0ms, 0.0), (0.5, 250ms, -12.0), (0.9, 500ms, 8.0)] {
    (x, y) = (button.x + share * button.width, button.y + button.height / 2.0)
    for is_finger in [true, false] {
      if is_finger {
        tap_window(tab, x, y)
        wait(apart)
        tap_window(tab, x + slip, y + slip)
      } else {
        tab.point_at("Move", x - button.x, y - button.y)
        tab.double_click("Move")
      }

      wait(300ms)
      expect tab.is_visible("Cancel") and tab.is_disabled("Undo")
      tab.press_in("Cancel", "enter")
      expect card(tab) == ["Feng An"]
      wait(1s)
    }
  }
}

test "the keyboard can press Move and then Cancel at once" {
  tab = open_couples()
  click_person(tab, 350, 400)
  tab.press_in("Move", "enter")
  tab.press_in("Cancel", "enter")
  expect card(tab) == ["Feng Bao"]
}

test "straight after Move, a tap elsewhere or a drag from that spot sets them down" {
  tab = open_couples(touch_screen: phone)
  tap_person(tab, 300, 400)
  (x, y) = middle_of(tab.bounding_box("Move"))
  tap_window(tab, x, y)
  wait(100ms)
  tab.finger_down(css("body"), if each(true, false) { x } else { x - 60.0 }, y)
  tab.finger_move(css("body"), x - 60.0, y)
  tab.finger_up()
  expect card(tab) == ["An"] and census(tab) == "4 people, 1 family"
}

test "the story explains moving" {
  tab = open_page()
  tab.click("The story")
  expect tab.has_text(css("dialog"), "Choose someone, press Move, and click or lift your finger")
}

// Colors all over the left of the plain, on both layers.
fn picture_of(tab: BrowserTab) -> List<test_tabs.TestColor> {
  tab.press("escape")
  point(tab, 1200, 300)
  wait(300ms)
  ["#ground", "#life"].flat_map(canvas => {
    List.filled_by(90, i => color(tab, canvas, F64(230 + 9 * i), F64([330, 385, 415, 485][i % 4])))
  })
}

test "the pictures that are kept across a move or another tab's scroll are those of a reload" {
  set_time_limit(180s)
  trios = [(300, 400), (350, 400), (400, 400), (800, 500), (850, 500), (900, 500)]
  tab = open_with_people(trios)
  tab.set_reduced_motion(true)
  tab.reload()
  before = picture_of(tab)
  if each(true, false) {
    pick_up(tab, 400, 400)
    click_at(tab, 950, 500)
  } else {
    stouter = helpers.scroll_of(trios.reversed().map(((x, y)) => drop_at(x, y, 200)))
    tab.store(:local, "scroll", save_of(stouter))
  }

  after = picture_of(tab)
  tab.reload()
  expect after != before and after == picture_of(tab)
}

test "someone on a full scroll can be moved, and is still there after a reload" {
  set_time_limit(180s)
  full = helpers.world_after(40)
  tab = open_page(saved: save_of(full.scroll))
  feet = full.village.villagers[0].feet()
  pick_up(tab, feet.x, feet.y)
  click_at(tab, 200, 100)
  (name, people) = (card(tab), census(tab))
  tab.reload()
  wait(300ms)
  point(tab, 200, 215)
  expect name.size == 1 and card(tab) == name and census(tab) == people
  expect mud_shown(tab) == [0, 96_000, 96_000]
}
