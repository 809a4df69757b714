// Telling two fingers, which roll the scroll, from one, which leads Nuwa.
import test_tabs { BrowserTab, css, wait }
import ./playing { card, mud_shown, open_couples_on_phone, people_shown, scale_of, stage, tap_at }

with test_tabs

// Across the stage these go by pixels, and down it by the paper's units.
fn land(tab: BrowserTab, finger: Int, x: F64, y: F64) {
  tab.finger_down(stage, x, y * scale_of(tab), finger: finger)
}

fn slide(tab: BrowserTab, finger: Int, x: F64, y: F64) {
  tab.finger_move(stage, x, y * scale_of(tab), finger: finger)
}

// Slides two fingers 150 pixels to the left, and leaves them down.
fn roll(tab: BrowserTab, y: F64, apart: Duration) {
  land(tab, 1, 250, y)
  wait(apart)
  land(tab, 2, 320, y)
  for step in 1..=3 {
    slide(tab, 1, 250.0 - 50.0 * F64(step), y)
    slide(tab, 2, 320.0 - 50.0 * F64(step), y)
    wait(50ms)
  }
}

fn lift_both(tab: BrowserTab) {
  for finger in [1, 2] { tab.finger_up(finger: finger) }
}

fn has_rolled(tab: BrowserTab) -> Bool { tab.value("Roll the scroll") != "0" }

// The two couples, with a muddy rope and a flick to redo.
fn undo_a_flick() -> BrowserTab {
  tab = open_couples_on_phone()
  tab.tap("Flick for me")
  wait(5s)
  tab.tap("Undo")
  expect mud_shown(tab) == [2400, 400, 2800]
  tab
}

// The two couples, with a clean rope and a renaming to redo.
fn undo_a_renaming() -> BrowserTab {
  tab = open_couples_on_phone()
  tap_at(tab, 300, 382)
  tab.tap("Rename")
  tab.type("Given name", "Tom")
  tab.tap("Save")
  tab.tap("Undo")
  tab
}

test "two fingers low on the plain roll the scroll, and dip nothing" {
  set_time_limit(180s)
  tab = undo_a_renaming()
  roll(tab, each(560.0, 620.0, 700.0), each(100ms, 0ms))
  lift_both(tab)
  wait(2s)
  expect has_rolled(tab) and mud_shown(tab) == [0, 400, 400]
  tab.tap("Redo")
  tab.type("Roll the scroll", "0")
  tap_at(tab, 300, 382)
  expect card(tab) == ["Feng Tom"]
}

test "one finger that's held by the river dips the rope" {
  tab = open_couples_on_phone()
  land(tab, 1, 250, 690)
  wait(2s)
  expect mud_shown(tab) == [2400, 400, 2800]
}

test "the last finger of a roll throws no mud" {
  set_time_limit(120s)
  tab = undo_a_flick()
  roll(tab, 330, 0ms)
  tab.finger_up(finger: 2)
  for x in [90.0, 34.0] {
    slide(tab, 1, x, 330)
    wait(100ms)
  }

  tab.finger_up(finger: 1)
  wait(4s)
  expect mud_shown(tab) == [2400, 400, 2800] and people_shown(tab) == 4
  tab.tap("Redo")
  expect mud_shown(tab) == [0, 2800, 2800] and people_shown(tab) > 4
}

test "Nuwa finishes her own flick while two fingers roll" {
  tab = open_couples_on_phone()
  tab.tap("Flick for me")
  wait(1500ms)
  roll(tab, 330, 100ms)
  lift_both(tab)
  wait(4s)
  expect has_rolled(tab) and mud_shown(tab) == [0, 2800, 2800]
}
