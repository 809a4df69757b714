// Telling two fingers, which roll the scroll, from one, which leads Nuwa.
import random { Rng }
import test_tabs { BrowserTab, wait }
import ./playing {
  card, line, middle_above, mud_shown, open_couples, people_shown, phone, slide, tap_person, touch,
}

with test_tabs

// Slides two fingers 195 units to the left, which is 150 pixels on the phone, and leaves them down.
fn roll(tab: BrowserTab, y: F64, apart: Duration) {
  touch(tab, 325, y)
  wait(apart)
  touch(tab, 415, y, finger: 2)
  for step in 1..=3 {
    slide(tab, 325.0 - 65.0 * F64(step), y)
    slide(tab, 415.0 - 65.0 * F64(step), y, finger: 2)
    wait(50ms)
  }
}

fn lift_both(tab: BrowserTab) {
  for finger in [1, 2] { tab.finger_up(finger: finger) }
}

fn has_rolled(tab: BrowserTab) -> Bool { tab.value("Roll the scroll") != "0" }

// The two couples, with a muddy rope and a flick to redo.
fn undo_a_flick() -> BrowserTab {
  tab = open_couples(touch_screen: phone)
  tab.tap("Flick for me")
  wait(5s)
  tab.tap("Undo")
  expect mud_shown(tab) == [2400, 400, 2800]
  tab
}

// The two couples, with a renaming to redo.
fn undo_a_renaming() -> BrowserTab {
  tab = open_couples(touch_screen: phone)
  tap_person(tab, 300, 400)
  tab.tap("Rename")
  tab.type("Given name", "Tom")
  tab.tap("Save")
  tab.tap("Undo")
  tab
}

test "two fingers low on the plain roll the scroll, and dip nothing" {
  set_time_limit(180s)
  tab = undo_a_renaming()
  roll(tab, each(560.0, 620.0, 700.0), each(100ms, 0ms))
  lift_both(tab)
  wait(2s)
  expect has_rolled(tab) and mud_shown(tab) == [100, 400, 500]
  tab.tap("Redo")
  tab.type("Roll the scroll", "0")
  tap_person(tab, 300, 400)
  expect card(tab) == ["Feng Tom"]
}

test "one finger that's held by the river dips the rope" {
  tab = open_couples(touch_screen: phone)
  touch(tab, 325, 690)
  wait(2s)
  expect mud_shown(tab) == [2400, 400, 2800]
}

test "the last finger of a roll throws no mud" {
  set_time_limit(120s)
  tab = undo_a_flick()
  roll(tab, 330, 0ms)
  tab.finger_up(finger: 2)
  for x in [115.0, 45.0] {
    slide(tab, x, 330)
    wait(100ms)
  }

  tab.finger_up(finger: 1)
  wait(4s)
  expect mud_shown(tab) == [2400, 400, 2800] and people_shown(tab) == 4
  tab.tap("Redo")
  expect mud_shown(tab) == [0, 2800, 2800] and people_shown(tab) > 4
}

test "Nuwa finishes her own flick while two fingers roll" {
  tab = open_couples(touch_screen: phone)
  tab.tap("Flick for me")
  wait(1500ms)
  roll(tab, 330, 100ms)
  lift_both(tab)
  wait(4s)
  expect has_rolled(tab) and mud_shown(tab) == [0, 2800, 2800]
}

// A point on the phone's stage, below Cancel.
fn anywhere(edit rng: Rng) -> (F64, F64) { (F64(13 + rng.below(430)), F64(150 + rng.below(640))) }

// Fingers 1 and 2 are down. These and a third slide, lift and land anywhere, until none is left.
fn fumble(tab: BrowserTab, edit rng: Rng, check: fn()) {
  var down: List<Int> = [1, 2]
  while not down.is_empty() {
    finger = 1 + rng.below(3)
    (x, y) = anywhere(edit rng)
    if not down.has(finger) {
      if rng.below(3) > 0 { continue }
      touch(tab, x, y, finger: finger)
      down.push(finger)
    } else if rng.below(2) == 0 {
      slide(tab, x, y, finger: finger)
    } else {
      tab.finger_up(finger: finger)
      down.retain(it => it != finger)
    }

    wait(100ms * rng.below(3))
    check()
  }

  wait(1s)
  check()
}

// All that the wheel leaves alone, when no card is open.
fn state_of(tab: BrowserTab) -> (List<Int>, List<Text>, Text, Bool, Text?) {
  (mud_shown(tab), card(tab), line(tab), tab.is_enabled("Redo"), tab.stored(:local, "scroll"))
}

test "whatever two fingers do after landing together, they only roll" {
  set_time_limit(300s)
  seed = each(0..3)
  var rng = random.new(seed)
  tab = if seed == 0 { undo_a_flick() } else { undo_a_renaming() }
  if seed == 2 {
    tap_person(tab, 300, 400)
    tab.tap("Move")
  }

  before = state_of(tab)
  for apart in [0ms, 50ms, 100ms, 150ms] {
    // The first lands on someone, or else anywhere.
    for (x, y) in [(300.0, middle_above(400)), anywhere(edit rng)] {
      tab.type("Roll the scroll", "0")
      touch(tab, x, y)
      if rng.below(2) == 0 { slide(tab, F64(rng.below(430)), F64(rng.below(800))) }
      wait(apart)
      expect state_of(tab) == before
      second = anywhere(edit rng)
      touch(tab, second.0, second.1, finger: 2)
      fumble(tab, edit rng, () => { expect state_of(tab) == before })
    }
  }
}

test "once a second finger has come late, neither leads Nuwa until both have lifted" {
  set_time_limit(180s)
  var rng = random.new(1)
  tab = undo_a_flick()
  before = state_of(tab)
  for apart in [200ms, 500ms, 1s] {
    touch(tab, 325, 200)
    wait(apart)
    touch(tab, 130, 690, finger: 2)
    fumble(tab, edit rng, () => { expect state_of(tab) == before })
  }

  touch(tab, 325, 330)
  wait(500ms)
  slide(tab, 65, 330)
  wait(500ms)
  expect mud_shown(tab)[1] > 400
}

test "two fingers only roll, even if one of them lands on a button" {
  set_time_limit(120s)
  tab = undo_a_renaming()
  tap_person(tab, 300, 400)
  for finger in each([1, 2], [2, 1]) {
    if finger == 1 { touch(tab, 130, 690) } else { tab.finger_down("Move", 9, 9, finger: 2) }
    wait(100ms)
  }

  slide(tab, 25, 690)
  wait(1s)
  lift_both(tab)
  expect has_rolled(tab) and mud_shown(tab) == [100, 400, 500] and tab.is_enabled("Redo")
}

test "one finger throws mud with a quick swipe, and spills none with a gentle lift" {
  set_time_limit(120s)
  tab = undo_a_flick()
  touch(tab, 325, 420)
  for step in 1..=8 {
    wait(50ms)
    slide(tab, 325, 420.0 - 12.0 * F64(step))
  }

  tab.finger_up()
  wait(1s)
  expect mud_shown(tab) == [2400, 400, 2800]

  touch(tab, 325, 330)
  wait(50ms)
  slide(tab, 65, 330)
  if each(true, false) { tab.finger_up() }
  wait(1s)
  expect mud_shown(tab)[1] > 400
}
