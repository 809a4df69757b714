// Redo, as a player meets it.
import test_tabs { BrowserTab, css, wait }
import ./playing { flick_and_wait, mud_shown, open_page, people_shown, rows_listed, wash_away }

with test_tabs

// The list of families with the Fengs' names, and the colors along the strip below the scroll.
fn village_shown(tab: BrowserTab) -> List<Text> {
  wait(200ms)
  strip = tab.bounding_box(css("#overview"))
  colors =
    List.filled_by(30, i => "{tab.color_at(css("#overview"), 4.0 * F64(i), strip.height / 2.0).r}")
  rows_listed(tab, ["Feng family"]) + colors
}

test "each Redo brings back one flick, which is saved and can be undone again" {
  set_time_limit(180s)
  tab = open_page()
  flick_and_wait(tab)
  first = village_shown(tab)
  flick_and_wait(tab)
  (both, save) = (village_shown(tab), tab.stored(:local, "scroll"))
  expect tab.is_disabled("Redo")
  for _ in 0..2 { tab.click("Undo") }

  expect people_shown(tab) == 0 and mud_shown(tab) == [2400, 0, 2400]
  tab.click("Redo")
  expect village_shown(tab) == first and mud_shown(tab) == [2400, 2400, 4800]
  tab.click("Redo")
  expect village_shown(tab) == both and mud_shown(tab) == [0, 4800, 4800]
  expect tab.is_disabled("Redo") and tab.stored(:local, "scroll") == save

  tab.click("Undo")
  expect village_shown(tab) == first
  tab.click("Redo")
  tab.reload()
  expect village_shown(tab) == both and mud_shown(tab) == [0, 4800, 4800]
}

type Ending = throw | reload | new_scroll | other_tab

test "there's nothing to redo after a throw, a reload, a new scroll or a change in another tab" {
  set_time_limit(300s)
  tab = open_page()
  for _ in 0..2 { flick_and_wait(tab) }

  tab.click("Undo")
  expect tab.is_enabled("Redo")
  mud = match Ending.all[each(0..4)] {
    :throw => {
      flick_and_wait(tab)
      [0, 4800, 4800]
    }
    :reload => {
      tab.reload()
      [2400, 2400, 4800]
    }
    :new_scroll => {
      wash_away(tab)
      [0, 0, 0]
    }
    :other_tab => {
      flick_and_wait(open_page())
      [0, 4800, 4800]
    }
  }

  expect tab.is_disabled("Redo")
  save = tab.stored(:local, "scroll")
  tab.press("ctrl+shift+z")
  expect mud_shown(tab) == mud and tab.stored(:local, "scroll") == save
}

test "a flick that's undone in the air and redone stands up, and the rest stays on the rope" {
  set_time_limit(120s)
  tab = open_page()
  tab.press("f")
  wait(1700ms)
  mud = mud_shown(tab)
  expect mud[0] > 0 and mud[1] > 0
  tab.click("Undo")
  wait(each(0s, 2s))
  tab.click("Redo")
  expect mud_shown(tab) == mud and people_shown(tab) == 0
  wait(3s)
  people = people_shown(tab)
  expect mud_shown(tab) == mud and people > 0
  tab.reload()
  expect mud_shown(tab) == mud and people_shown(tab) == people
}
