import test_tabs { wait }
import ./helpers { save_of }
import ./playing {
  census, dip, make_people, mud_shown, open_hamlet, open_page, people_shown, swing, wash_away,
}

with test_tabs

test "a saved scroll opens with its people and its mud" {
  tab = open_hamlet()
  expect census(tab) == "6 people, 2 families" and mud_shown(tab) == [184, 730, 914]
}

test "new people are still there after a reload" {
  set_time_limit(120s)
  tab = open_page()
  make_people(tab)
  (people, mud) = (census(tab), mud_shown(tab))
  tab.reload()
  expect people_shown(tab) > 0 and census(tab) == people and mud_shown(tab) == mud
}

test "two tabs share one scroll, even if one is in the middle of a swing" {
  set_time_limit(120s)
  (first, second) = (open_hamlet(), open_page())
  dip(first)
  swing(first)
  wash_away(second)
  wait(2s)
  for tab in [first, second] {
    expect people_shown(tab) == 0 and mud_shown(tab) == [0, 0, 0]
  }
}

test "a new scroll has to be confirmed, and then stays empty" {
  tab = open_hamlet()
  tab.click("New scroll")
  tab.click("Cancel")
  expect people_shown(tab) == 6
  wash_away(tab)
  tab.reload()
  expect people_shown(tab) == 0 and tab.is_disabled("New scroll")
}

test "a save that can't be read gives an empty scroll" {
  expect people_shown(open_page(saved: "mud")) == 0
}

test "Undo takes back the last flick for good, and leaves the rest" {
  set_time_limit(120s)
  tab = open_hamlet()
  expect tab.is_disabled("Undo")
  make_people(tab)
  expect people_shown(tab) > 6
  tab.click("Undo")
  wait(300ms)
  expect tab.is_disabled("Undo")
  tab.reload()
  expect census(tab) == "6 people, 2 families" and mud_shown(tab) == [2400, 730, 3130]
}

test "Undo can't reach back past a new scroll, from this tab or another" {
  set_time_limit(120s)
  (first, second) = (open_hamlet(), open_page())
  make_people(first)
  expect first.is_enabled("Undo") and census(second) == census(first)
  washer = if each(true, false) { first } else { second }
  wash_away(washer)
  wait(300ms)
  expect first.is_disabled("Undo")
}

test "mud that's wet at a reload stands up afterward" {
  set_time_limit(120s)
  tab = open_hamlet()
  dip(tab)
  swing(tab)
  mud = mud_shown(tab)
  expect people_shown(tab) == 6 and mud[1] > 730
  tab.reload()
  expect people_shown(tab) > 6 and mud_shown(tab) == mud
}

test "the saved picture spans everyone, and not just those in view" {
  tab = open_hamlet()
  tab.click("Save picture")
  expect test_tabs.becomes_true(10s, () => tab.downloads().size == 1)
  png = tab.downloads()[0]

  // They stand from 308 to 4060, with a margin of 220 on each side, at 1.5 pixels a unit.
  expect png.name == "nuwa-scroll.png" and png.body.be32(16) == 6288 and png.body.be32(20) == 1200
}

test "a scroll of a thousand people takes its last flick, and then says that it's full" {
  set_time_limit(180s)
  tab = open_page(saved: save_of(helpers.world_after(39).scroll))
  tab.click("Flick for me")
  wait(5s)
  expect people_shown(tab) > 1000 and mud_shown(tab) == [0, 96_000, 96_000]
  expect tab.is_visible("This scroll is full. Save a picture of it, or begin a new one.")
  expect tab.attribute("Flick for me", "aria-disabled") == "true"

  // It has all the mud that a save may have, and still opens.
  people = census(tab)
  tab.reload()
  expect census(tab) == people and mud_shown(tab) == [0, 96_000, 96_000]
}
