// The commands on the whole scroll, such as New scroll and Undo, and their keys. Moving, renaming
// and Redo have files of their own, and any test of the save itself belongs in saving.tests.
import test_tabs { BrowserTab, wait }
import ./helpers { save_of }
import ./playing {
  census, flick_and_wait, make_people, mud_shown, open_hamlet, open_page, people_shown, wash_away,
}

with test_tabs

test "a new scroll has to be confirmed, and then stays empty" {
  tab = open_hamlet()
  tab.click("New scroll")
  tab.click("Cancel")
  expect people_shown(tab) == 6
  wash_away(tab)
  tab.reload()
  expect people_shown(tab) == 0 and tab.is_disabled("New scroll")
}

test "Undo takes back the last flick for good, and leaves the rest" {
  set_time_limit(120s)
  tab = open_hamlet()
  expect tab.is_disabled("Undo")
  make_people(tab)
  expect people_shown(tab) > 6
  tab.click("Undo")
  wait(300ms)
  expect tab.is_disabled("Undo")
  tab.reload()
  expect census(tab) == "6 people, 2 families" and mud_shown(tab) == [2400, 730, 3130]
}

test "Undo can't reach back past a new scroll, from this tab or another" {
  set_time_limit(120s)
  (first, second) = (open_hamlet(), open_page())
  make_people(first)
  expect first.is_enabled("Undo") and census(second) == census(first)
  washer = if each(true, false) { first } else { second }
  wash_away(washer)
  wait(300ms)
  expect first.is_disabled("Undo")
}

test "a scroll of a thousand people takes its last flick, and then says that it's full" {
  set_time_limit(180s)
  tab = open_page(saved: save_of(helpers.world_after(39).scroll))
  tab.click("Flick for me")
  wait(5s)
  expect people_shown(tab) > 1000 and mud_shown(tab) == [0, 96_000, 96_000]
  expect tab.is_visible("This scroll is full. Save a picture of it, or begin a new one.")
  expect tab.attribute("Flick for me", "aria-disabled") == "true"

  // It has all the mud that a save may have, and still opens.
  people = census(tab)
  tab.reload()
  expect census(tab) == people and mud_shown(tab) == [0, 96_000, 96_000]
}

// Holds a shortcut until its key has repeated twice.
fn hold(tab: BrowserTab, shortcut: Str) {
  keys = shortcut.split('+').list()
  for key in keys { tab.key_down(key) }

  for _ in 0..2 { tab.key_repeat(keys[keys.size - 1]) }

  for key in reverse keys { tab.key_up(key) }
}

test "however long a key is held, it takes one flick off the page if it's Undo's, and else none" {
  set_time_limit(180s)
  tab = open_page()
  var flicks = 4
  for _ in 0..flicks { flick_and_wait(tab) }

  tab.focus("Undo")
  for shortcut in ["left", "right", "?", "escape", "ctrl+shift+z", "f"] {
    hold(tab, shortcut)
    expect mud_shown(tab)[1] == 2400 * flicks
  }

  for shortcut in ["enter", "space", "ctrl+z"] {
    hold(tab, shortcut)
    flicks -= 1
    expect mud_shown(tab)[1] == 2400 * flicks
  }

  // Redo's keys each put one back.
  tab.focus("Redo")
  for shortcut in ["enter", "space", "ctrl+shift+z"] {
    hold(tab, shortcut)
    flicks += 1
    expect mud_shown(tab)[1] == 2400 * flicks
  }
}

test "an arrow key that's held goes on rolling" {
  tab = open_page()
  hold(tab, "right")
  for _ in 0..2 { tab.press("left") }

  expect tab.value("Roll the scroll") != "0"
}
